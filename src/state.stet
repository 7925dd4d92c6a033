// The stored data, and the rules that it follows. Rows are kept in memory, and each change is
// synced to a log on disk before its response is sent.
import error
import server/private_rows { Private }
import server/saved_state { Tx }
import server/store
import ./game { Game, Trip }

const max_hosted_games = 20
const max_joined_games = 100
const trips_kept = 100  // for each merchant

// A request runs its own game's arrivals, so long as none on the server is this late. That's fewer
// of the shortest days than a game runs at one go.
pub const max_lateness = 5s

pub data GameIndexes { host: store.Index<Text>, player: store.Index<Text>, arrivals: store.Due }

pub GameIndexes is store.Indexes<Text, Game> {
  fn add_keys(edit self, _id: Text, game: Game) {
    claim every key: Text {
      @host.has(key) == ((old @host).has(key) or key == game.setup.host)
    }

    @host.add(game.setup.host)
    for player in game.players() { @player.add(player) }
    @arrivals.add(game.next_arrival_at())
  }
}

pub type State {
  pub games: store.Table<Text, Game, store.InMemory, GameIndexes> = store.Table(),

  // By game, owner and position.
  pub trips: store.Table<(Text, Text, Int), Private<Trip>> = store.Table(),

  // When arrivals were last run, in any game.
  pub time_reached: Moment = Moment.epoch(),

  // The time at which the clock is standing still, if it is.
  pub standstill: Moment? = none,
}

pub State is store.Tables

pub const database = saved_state.Database<State>.new()

// Runs the earliest of a game's arrivals that are due, if there are any.
pub fn State.run_arrivals(edit self, id: Str, now: Moment) {
  var game = @games.get(id) else panic("a game that's due is there")
  for trip in game.run_arrivals(now) {
    owner = trip.caravan.plan.owner
    @trips.insert((id, owner, trip.position), Private(owner, trip))
    @trips.remove((id, owner, trip.position - trips_kept))
  }

  @games.put(id, game)
  @time_reached = now
}

// This asks about every game, since whether one game is behind tells where its caravans are.
fn State.is_far_behind(self, now: Moment) -> Bool {
  @games.all_by(it => it.arrivals.index).through(now - max_lateness).count() > 0
}

pub spec fn State.has_caught_up(self, id: Str, now: Moment) -> Bool {
  @games.get(id) is some(game) and not game.is_behind(now)
}

// Fails with 404 or 503 if the game's players can't be answered.
pub fn State.check_answerable(self, id: Str, now: Moment) {
  claim succeeds == (@games.has(id) and not @is_far_behind(now))

  if not @games.has(id) { fail error.not_found() }
  if @is_far_behind(now) { fail catching_up() }
}

// Runs all of a game's arrivals that are due, so that a player can be answered. It fails with 404
// or 503.
pub fn State.catch_up(edit self, id: Str, now: Moment) {
  claim if succeeds { @has_caught_up(id, now) }

  // At any moment, either every game is refused or none is.
  claim succeeds == ((old @games).has(id) and not (old self).is_far_behind(now))
  claim if fails { identical(self, old self) }

  @check_answerable(id, now)
  if @games.read(id, game => game.is_behind(now)) == some(false) { return }
  @run_arrivals(id, now)
  if @games.read(id, game => game.is_behind(now)) == some(true) {
    panic("one run covers max_lateness")
  }
}

// The same on a copy, for a read, which has to work on a full disk. The job saves those arrivals.
pub fn State.caught_up(self, id: Str, now: Moment) -> State {
  claim if succeeds { result.has_caught_up(id, now) }

  var current = copy self
  current.catch_up(id, now)
  current
}

pub fn catching_up() -> error.Error {
  refusal = error.with_retry_after(error.unavailable(code: "catching_up"), 1s)
  error.with_client_message(refusal, "the server is catching up, so try again in a moment")
}

// `rules` keeps this quota too, but only after a join that has otherwise worked.
pub fn State.may_join_another(self, member: Str) -> Bool {
  @games.count_by(it => it.player, member) < max_joined_games
}

pub fn State.end_game(edit self, id: Str) {
  @games.remove(id)
  _ = @trips.remove_range(:under(id))
}

// Ends one game that a removed member hosted, or works on taking them out of one that they played
// in. Returns false once there are none. The library calls it as that member.
pub fn State.remove_member(edit self, edit tx: Tx, _member_id: Str) -> Bool {
  // A new table won't compile until it's listed here.
  State { games: _, trips: _, time_reached: _, standstill: _ } = self
  member = tx.user_id
  if @games.all_with_key(it => it.host, member).keys().first() is some(id) {
    @end_game(id)
    return true
  }

  id = @games.all_with_key(it => it.player, member).keys().first() else return false

  // What was due before they left has to happen first, which after an outage takes several calls.
  @run_arrivals(id, tx.now)
  var game = @games.get(id) else panic("it's in an index")
  if game.is_behind(tx.now) { return true }
  game.remove_player(member, tx.now)
  @games.put(id, game)
  _ = @trips.remove_range(:under((id, member)))
  true
}

pub State is saved_state.Stored {
  keeps_members = true

  // This runs after every change, whichever route or job made it. If a rule is broken, nothing is
  // saved. Test each one in state.tests.
  fn rules(before: State, after: State, edit tx: Tx) {
    // A new table won't compile until it's listed here.
    State { games, trips, time_reached: _, standstill: _ } = after

    by_host = games.all_changes(before.games, (_, was, now) => match (was, now) {
      (none, some(game)) | (some(game), none) => game.setup.host == tx.user_id
      else => was?.setup == now?.setup
    })

    kept_by_host =
      tx.keeps_rule("only its host opens or ends a game, and its set-up never changes", by_host)
    proved require kept_by_host

    coins_balance = games.all_changes(before.games, (_, _, now) => now?.coins_balance() else true)
    tx.guard_rule("no coins are lost, or paid twice", coins_balance)

    goods_balance =
      games.all_changes(before.games, (_, was, now) => now?.goods_balance(was) else true)
    tx.guard_rule("no goods are lost, or delivered twice", goods_balance)

    spends_own = games.all_changes(before.games, (_, was, now) => match (was, now) {
      (some(earlier), some(game)) => game.takes_only_from(tx.user_id, earlier)
      else => true
    })

    kept_spends_own = tx.keeps_rule("only a merchant spends their own coins and goods", spends_own)
    proved require kept_spends_own

    stops_kept = games.all_changes(before.games, (_, was, now) => match (was, now) {
      (some(earlier), some(game)) => game.keeps_stops(earlier)
      else => true
    })

    tx.guard_rule("a caravan that's stopped never sets out again", stops_kept)

    invited = games.all_changes(before.games, (_, was, now) => match (was, now) {
      (some(earlier), some(game)) => game.invitations_balance(earlier)
      else => true
    })

    tx.guard_rule("an invitation admits one merchant, once", invited)

    // A trip's owner decides who can read it.
    filed_once = trips.all_changes(before.trips, ((_, owner, _), was, now) => {
      now is none or (was is none and now?.owner == owner)
    })

    tx.guard_rule("a trip is filed under its owner, and never edited", filed_once)

    // A request may break a quota. The message makes that a 409, and not a 500.
    tx.guard_rule(
      "a member hosts at most 20 games",
      games.count_by(it => it.host, tx.user_id) <= max_hosted_games,
      message: "You host too many games.",
    )

    tx.guard_rule(
      "a member plays in at most 100 games",
      games.count_by(it => it.player, tx.user_id) <= max_joined_games,
      message: "You play in too many games.",
    )
  }
}
