// The stored data, and the rules that it follows. Rows are kept in memory, and each change is
// synced to a log on disk before its response is sent.
import error
import server/private_rows { Private }
import server/saved_state { Tx }
import server/store
import ./game { Game, Trip }

const max_hosted_games = 20
const max_joined_games = 100
const trips_kept = 100  // for each merchant

// A request runs its own game's arrivals, so long as none on the server is this late.
pub const max_lateness = 5s

pub data GameIndexes { host: store.Index<Text>, player: store.Index<Text>, arrivals: store.Due }

pub GameIndexes is store.Indexes<Text, Game> {
  fn add_keys(edit self, _id: Text, game: Game) {
    claim every key: Text {
      @host.has(key) == ((old @host).has(key) or key == game.setup.host)
    }

    @host.add(game.setup.host)
    for player in game.players() { @player.add(player) }
    @arrivals.add(game.next_arrival_at())
  }
}

pub type State {
  pub games: store.Table<Text, Game, store.InMemory, GameIndexes> = store.Table(),

  // By game, owner and position.
  pub trips: store.Table<(Text, Text, Int), Private<Trip>> = store.Table(),

  // When each member deleted their account, until they've been taken out of all their games.
  pub leavers: store.Table<Text, Moment> = store.Table(),

  // When arrivals were last run, in any game.
  pub time_reached: Moment = Moment.epoch(),

  // The time at which the clock is standing still, if it is.
  pub standstill: Moment? = none,
}

pub State is store.Tables

pub const database = saved_state.Database<State>.new()

data Leaver { player: Text, left_at: Moment }

spec fn State.has_no_leaver_before(self, game: Game, time: Moment) -> Bool {
  every player in game.players() {
    if @leavers.row(player) is some(left_at) { time <= left_at }
  }
}

// Of a game's players who have deleted their accounts, the one who did so first.
fn State.first_leaver(self, game: Game) -> Leaver? {
  claim if result is some(first) { @leavers.row(first.player) == some(first.left_at) }
  claim if result is some(first) {
    @has_no_leaver_before(game, first.left_at)
  } else {
    every player in game.players() { not @leavers.has(player) }
  }

  leavers =
    game.players().filter_map(player => Leaver { player, left_at: try @leavers.get(player) })
  leavers.min_by(leaver => leaver.left_at)
}

// Whether no other game has changed since `was`, and nobody in this one but a leaver has lost
// anything.
spec fn State.has_only_run(self, id: Str, was: State) -> Bool {
  identical(@leavers, was.leavers)
    and @games.differs_only_at(was.games, id)
    and if was.games.row(id) is some(earlier) {
      @games.row(id) is some(game)
        and identical(game.setup, earlier.setup)
        and game.takes_only_from_leavers(was.leavers, earlier)
    } else {
      not @games.has(id)
    }
}

// Runs the earliest of a game's arrivals that are due, if there are any. A leaver is taken out
// after those that were due when they left, and before any others.
pub fn State.run_arrivals(edit self, id: Str, now: Moment) {
  claim @has_only_run(id, old self)

  // No day passes after a member has left while they're still in the game.
  claim before Game.run_arrivals(run, time) { (old self).has_no_leaver_before(run, time) }
  claim before Game.remove_player(run, player, time) {
    (old self).has_no_leaver_before(run, time)
      and (old @leavers).row(player) is some(left_at)
      and time == min(left_at, now)
  }

  var game = @games.get(id) else panic("a game that's due is there")
  spec earlier = game
  var until = now
  while @first_leaver(game) is some(leaver) {
    invariant game.takes_only_from_leavers(@leavers, earlier)
      and identical(game.setup, earlier.setup)

    left_at = min(leaver.left_at, now)
    if game.is_behind(left_at) {
      until = left_at
      break
    }

    game.remove_player(leaver.player, left_at)
    _ = @trips.remove_range(:under((id, leaver.player)))
  }

  for trip in game.run_arrivals(until) {
    owner = trip.caravan.plan.owner
    @trips.insert((id, owner, trip.position), Private(owner, trip))
    @trips.remove((id, owner, trip.position - trips_kept))
  }

  @games.put(id, game)
  @time_reached = now
}

// This asks about every game, since whether one game is behind tells where its caravans are.
fn State.is_far_behind(self, now: Moment) -> Bool {
  @games.all_by(it => it.arrivals.index).through(now - max_lateness).count() > 0
}

pub spec fn State.has_caught_up(self, id: Str, now: Moment) -> Bool {
  @games.get(id) is some(game) and not game.is_behind(now)
}

// A game is over as soon as its host has left, though it takes a moment to remove.
fn State.is_running(self, id: Str) -> Bool {
  @games.read(id, game => game.setup.host) is some(host) and not @leavers.has(host)
}

// Fails with 404 or 503 if the game's players can't be answered.
pub fn State.check_answerable(self, id: Str, now: Moment) {
  claim succeeds == (@is_running(id) and not @is_far_behind(now))

  if not @is_running(id) { fail error.not_found() }
  if @is_far_behind(now) { fail catching_up() }
}

// Runs all of a game's arrivals that are due, so that a player can be answered. It fails with 404
// or 503.
pub fn State.catch_up(edit self, id: Str, now: Moment) {
  claim if succeeds { @has_caught_up(id, now) }
  claim @has_only_run(id, old self)

  // At any moment, either every game is refused or none is.
  claim succeeds == ((old self).is_running(id) and not (old self).is_far_behind(now))
  claim if fails { identical(self, old self) }

  @check_answerable(id, now)
  while @games.read(id, game => game.is_behind(now)) == some(true) {
    invariant @has_only_run(id, old self)

    @run_arrivals(id, now)
  }
}

// The same on a copy, for a read, which has to work on a full disk. The job saves those arrivals.
pub fn State.caught_up(self, id: Str, now: Moment) -> State {
  claim if succeeds { result.has_caught_up(id, now) }

  var current = copy self
  current.catch_up(id, now)
  current
}

pub fn catching_up() -> error.Error {
  refusal = error.with_retry_after(error.unavailable(code: "catching_up"), 1s)
  error.with_client_message(refusal, "the server is catching up, so try again in a moment")
}

// `rules` keeps this quota too, but only after a join that has otherwise worked.
pub fn State.may_join_another(self, member: Str) -> Bool {
  @games.count_by(it => it.player, member) < max_joined_games
}

pub fn State.end_game(edit self, id: Str) {
  @games.remove(id)
  _ = @trips.remove_range(:under(id))
}

// Ends one game that a removed member hosted, or works on taking them out of one that they played
// in. Returns false once there are none. The library calls it as that member.
pub fn State.remove_member(edit self, edit tx: Tx, _member_id: Str) -> Bool {
  // A new table won't compile until it's listed here.
  State { games: _, trips: _, leavers: _, time_reached: _, standstill: _ } = self
  member = tx.user_id
  if @games.all_with_key(it => it.host, member).keys().first() is some(id) {
    @end_game(id)
    return true
  }

  if @games.all_with_key(it => it.player, member).keys().first() is some(id) {
    // An older build may have removed them without noting when.
    if not @leavers.has(member) { @leavers.insert(member, tx.now) }

    // What was due before they left has to happen first, which after an outage takes several calls.
    @run_arrivals(id, tx.now)
    return true
  }

  was_listed = @leavers.has(member)
  @leavers.remove(member)
  was_listed
}

pub State is saved_state.Stored {
  keeps_members = true

  // This runs after every change, whichever route or job made it. If a rule is broken, nothing is
  // saved. Test each one in state.tests.
  fn rules(before: State, after: State, edit tx: Tx) {
    // A new table won't compile until it's listed here.
    State { games, trips, leavers, time_reached: _, standstill: _ } = after

    by_host = games.all_changes(before.games, (_, was, now) => match (was, now) {
      (none, some(game)) | (some(game), none) => game.setup.host == tx.user_id
      else => was?.setup == now?.setup
    })

    kept_by_host =
      tx.keeps_rule("only its host opens or ends a game, and its set-up never changes", by_host)
    proved require kept_by_host

    coins_balance = games.all_changes(before.games, (_, _, now) => now?.coins_balance() else true)
    tx.guard_rule("no coins are lost, or paid twice", coins_balance)

    goods_balance =
      games.all_changes(before.games, (_, was, now) => now?.goods_balance(was) else true)
    tx.guard_rule("no goods are lost, or delivered twice", goods_balance)

    leaves_self = leavers.all_changes(before.leavers, (member, _, _) => member == tx.user_id)
    kept_leaves_self = tx.keeps_rule("only a member makes themselves a leaver", leaves_self)
    proved require kept_leaves_self

    // Whoever runs a game past the time when a member left takes them out of it.
    spends_own = games.all_changes(before.games, (_, was, now) => match (was, now) {
      (some(earlier), some(game)) => game.takes_only_from(tx.user_id, before.leavers, earlier)
      else => true
    })

    kept_spends_own = tx.keeps_rule("only a merchant spends their own coins and goods", spends_own)
    proved require kept_spends_own

    stops_kept = games.all_changes(before.games, (_, was, now) => match (was, now) {
      (some(earlier), some(game)) => game.keeps_stops(earlier)
      else => true
    })

    tx.guard_rule("a caravan that's stopped never sets out again", stops_kept)

    invited = games.all_changes(before.games, (_, was, now) => match (was, now) {
      (some(earlier), some(game)) => game.invitations_balance(earlier)
      else => true
    })

    tx.guard_rule("an invitation admits one merchant, once", invited)

    // A trip's owner decides who can read it.
    filed_once = trips.all_changes(before.trips, ((_, owner, _), was, now) => {
      now is none or (was is none and now?.owner == owner)
    })

    tx.guard_rule("a trip is filed under its owner, and never edited", filed_once)

    // A request may break a quota. The message makes that a 409, and not a 500.
    tx.guard_rule(
      "a member hosts at most 20 games",
      games.count_by(it => it.host, tx.user_id) <= max_hosted_games,
      message: "You host too many games.",
    )

    tx.guard_rule(
      "a member plays in at most 100 games",
      games.count_by(it => it.player, tx.user_id) <= max_joined_games,
      message: "You play in too many games.",
    )
  }
}
