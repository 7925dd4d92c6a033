import ./samples { hosted_by, salt_to_ford, state_with }

// Has the player send a caravan in the game "g", and runs the game until it's back.
fn State.make_trip(edit self, player: Str) {
  _ = @games.update("g", game => {
    if not game.players().has(player) { game.join(player, 0) }
    _ = game.dispatch(player, salt_to_ford(), Moment.epoch())
  })

  @remove_leavers_and_run_arrivals("g", Moment.from_seconds(1_000_000))
}

test "each merchant's last 100 trips are kept" {
  var state = state_with(hosted_by("ann"))
  state.make_trip("ann")
  for _ in 0..102 { state.make_trip("bo") }
  expect state.trips.count_under(("g", "ann")) == 1
  expect state.trips.all().under(("g", "bo")).keys().map(key => key.2)
    == List.filled_by(100, i => i + 3)
}

test "every game is refused once an arrival in any of them is five seconds late" {
  var state = State {}, busy = hosted_by("ann")
  busy.join("bo", 0)
  _ = busy.dispatch("bo", salt_to_ford(), Moment.epoch())
  state.games.insert("busy", busy)
  state.games.insert("quiet", hosted_by("ann"))
  (id, late) = (each("busy", "quiet"), Moment.from_seconds(60 + 5))
  expect state.catch_up(id, late) fails error.Error { status: 503, .. }
  expect state.catch_up("other", late) fails error.Error { status: 404, .. }
  state.catch_up(id, late - 1ms)
}

test "a removed member's games and trips are deleted, and nobody else's are" {
  var state = State {}, tx = saved_state.fake_tx("ann", Moment.epoch())
  state.games.insert("g", hosted_by("bo"))
  state.games.insert("h", hosted_by("ann"))
  for player in ["ann", "bo"] { state.make_trip(player) }
  while state.remove_member(edit tx, "ann") {}
  expect state.games.all().keys() == ["g"] and state.games.get("g")?.players() == some(["bo"])
  expect state.trips.all().keys() == [("g", "bo", 1)] and state.leavers.size() == 0
}

test "a game answers nobody once its host has left" {
  var state = state_with(hosted_by("ann"))
  state.leavers.insert("ann", Moment.epoch())
  expect state.catch_up("g", Moment.epoch()) fails error.Error { status: 404, .. }
}
