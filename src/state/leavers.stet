// Taking members who have deleted their accounts out of their games. `DELETE /me` only notes when
// they left, since a game may first have arrivals to run from before then.
part of state

data Leaver { player: Text, left_at: Moment }

spec fn State.has_no_leaver_before(self, game: Game, time: Moment) -> Bool {
  every player in game.players() {
    if @leavers.row(player) is some(left_at) { time <= left_at }
  }
}

// Of a game's players who have deleted their accounts, the one who did so first.
fn State.first_leaver(self, game: Game) -> Leaver? {
  claim if result is some(first) { @leavers.row(first.player) == some(first.left_at) }
  claim if result is some(first) {
    @has_no_leaver_before(game, first.left_at)
  } else {
    every player in game.players() { not @leavers.has(player) }
  }

  leavers =
    game.players().filter_map(player => Leaver { player, left_at: try @leavers.get(player) })
  leavers.min_by(leaver => leaver.left_at)
}

// Takes each leaver out of `game`, earliest first, and deletes their logs. It stops at one who left
// after an arrival that hasn't been run. Returns the time up to which the game may then be run.
fn State.remove_leavers(edit self, id: Str, edit game: Game, now: Moment) -> Moment {
  claim game.takes_only_from_leavers(@leavers, old game) and identical(game.setup, old game.setup)
  claim @has_no_leaver_before(game, result)

  while @first_leaver(game) is some(leaver) {
    invariant game.takes_only_from_leavers(@leavers, old game)
      and identical(game.setup, old game.setup)

    left_at = min(leaver.left_at, now)
    if game.is_behind(left_at) { return left_at }
    game.remove_player(leaver.player, left_at)
    _ = @trips.remove_range(:under((id, leaver.player)))
  }

  now
}

// Ends one game that a removed member hosted, or works on taking them out of one that they played
// in. Returns false once there are none. The library calls it as that member.
pub fn State.remove_member(edit self, edit tx: Tx, _member_id: Str) -> Bool {
  // A new table won't compile until it's listed here.
  State { games: _, trips: _, leavers: _, arrivals_last_run_at: _, standstill: _ } = self
  member = tx.user_id
  if @games.all_with_key(it => it.host, member).keys().first() is some(id) {
    @end_game(id)
    return true
  }

  if @games.all_with_key(it => it.player, member).keys().first() is some(id) {
    // An older build may have removed them without noting when.
    if not @leavers.has(member) { @leavers.insert(member, tx.now) }

    // What was due before they left has to happen first, which after an outage takes several calls.
    @remove_leavers_and_run_arrivals(id, tx.now)
    return true
  }

  was_listed = @leavers.has(member)
  @leavers.remove(member)
  was_listed
}
