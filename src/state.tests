// These tests break each rule in `State.rules` on purpose. The routes never do, so nothing else
// would notice if a rule were weakened or removed.
import ./samples { hosted_by, salt_to_ford }

// Returns whether the rules let `user_id` make this edit, starting from a State in which Ann hosts
// the game "g", and Bo has made one trip in it.
fn is_allowed(user_id: Str, make_edit: fn(edit State)) -> Bool {
  var before = State {}
  before.games.insert("g", hosted_by("ann"))
  before.make_trip("bo")
  var after = copy before, tx = saved_state.fake_tx(user_id, Moment.epoch())
  make_edit(edit after)
  saved_state.run_rules(before, after, edit tx)
  tx.broken_rule is none
}

test "only its host opens or ends a game, and its set-up never changes" {
  expect is_allowed("ann", state => state.games.remove("g"))
  expect not is_allowed("bo", state => state.games.remove("g"))
  expect not is_allowed("bo", state => state.games.insert("h", hosted_by("ann")))
  expect not is_allowed("bo", state => state.games.put("g", hosted_by("bo")))
}

// Has the player send a caravan in the game "g", and runs the game until it's back.
fn State.make_trip(edit self, player: Str) {
  _ = @games.update("g", game => {
    if not game.players().has(player) { game.join(player, 0) }
    _ = game.dispatch(player, salt_to_ford(), Moment.epoch())
  })

  @remove_leavers_and_run_arrivals("g", Moment.from_seconds(1_000_000))
}

fn one_trip() -> Trip {
  var game = hosted_by("ann")
  game.join("bo", 0)
  _ = game.dispatch("bo", salt_to_ford(), Moment.epoch())
  game.run_arrivals(Moment.from_seconds(300))[0]
}

test "only a merchant spends their own coins and goods" {
  spender = each("bo", "ann", "")
  may_spend = is_allowed(spender, state => {
    _ = state.games.update("g", game => { _ = game.dispatch("bo", salt_to_ford(), Moment.epoch()) })
  })

  may_remove = is_allowed(spender, state => {
    _ = state.games.update("g", game => game.remove_player("bo", Moment.epoch()))
  })

  expect may_spend == (spender == "bo") and may_remove == (spender == "bo")
}

test "only a member makes themselves a leaver, and then anyone may take them out" {
  user = each("bo", "ann", "")
  expect is_allowed(user, state => state.leavers.insert("bo", Moment.epoch())) == (user == "bo")

  var before = State {}, tx = saved_state.fake_tx(user, Moment.epoch())
  before.games.insert("g", hosted_by("ann"))
  before.make_trip("bo")
  before.leavers.insert("bo", Moment.epoch())
  var after = copy before
  after.remove_leavers_and_run_arrivals("g", Moment.epoch())
  saved_state.run_rules(before, after, edit tx)
  expect tx.broken_rule is none and after.games.get("g")?.players().is_empty() == some(true)
}

test "a trip is filed under its owner, and never edited" {
  trip = one_trip()
  expect is_allowed("", state => state.trips.insert(("g", "bo", 2), Private("bo", trip)))
  expect not is_allowed("", state => state.trips.insert(("g", "bo", 2), Private("ann", trip)))
  edited = Private("bo", Trip { ..trip, returned_on: 9 })
  expect not is_allowed("", state => state.trips.put(("g", "bo", 1), edited))
}

test "each merchant's last 100 trips are kept" {
  var state = State {}
  state.games.insert("g", hosted_by("ann"))
  state.make_trip("ann")
  for _ in 0..102 { state.make_trip("bo") }
  expect state.trips.count_under(("g", "ann")) == 1
  expect state.trips.all().under(("g", "bo")).keys().map(key => key.2)
    == List.filled_by(100, i => i + 3)
}

test "every game is refused once an arrival in any of them is five seconds late" {
  var state = State {}, busy = hosted_by("ann")
  busy.join("bo", 0)
  _ = busy.dispatch("bo", salt_to_ford(), Moment.epoch())
  state.games.insert("busy", busy)
  state.games.insert("quiet", hosted_by("ann"))
  (id, late) = (each("busy", "quiet"), Moment.from_seconds(60 + 5))
  expect state.catch_up(id, late) fails error.Error { status: 503, .. }
  expect state.catch_up("other", late) fails error.Error { status: 404, .. }
  state.catch_up(id, late - 1ms)
}

test "a member hosts at most 20 games" {
  count = each(20, 21)
  allowed =
    is_allowed("bo", state => for i in 0..count { state.games.insert("{i}", hosted_by("bo")) })

  expect allowed == (count == 20)
}

test "a member plays in at most 100 games" {
  var before = State {}, game = hosted_by("ann")
  count = each(100, 101)
  for i in 0..count { before.games.insert("{i}", game) }
  var after = copy before, tx = saved_state.fake_tx("bo", Moment.epoch())
  game.join("bo", 0)
  for i in 0..count { after.games.put("{i}", game) }
  saved_state.run_rules(before, after, edit tx)
  expect (tx.broken_rule is none) == (count == 100)
}

test "a removed member's games and trips are deleted, and nobody else's are" {
  var state = State {}, tx = saved_state.fake_tx("ann", Moment.epoch())
  state.games.insert("g", hosted_by("bo"))
  state.games.insert("h", hosted_by("ann"))
  for player in ["ann", "bo"] { state.make_trip(player) }
  while state.remove_member(edit tx, "ann") {}
  expect state.games.all().keys() == ["g"] and state.games.get("g")?.players() == some(["bo"])
  expect state.trips.all().keys() == [("g", "bo", 1)] and state.leavers.size() == 0
}

test "a game answers nobody once its host has left" {
  var state = State {}
  state.games.insert("g", hosted_by("ann"))
  state.leavers.insert("ann", Moment.epoch())
  expect state.catch_up("g", Moment.epoch()) fails error.Error { status: 404, .. }
}
