// These tests break each rule in `State.rules` on purpose. The routes never do, so nothing else
// would notice if a rule were weakened or removed.
import ./samples { hosted_by }

// Returns whether the rules let `user_id` make this edit, starting from a State in which Ann hosts
// the game "g".
fn is_allowed(user_id: Str, make_edit: fn(edit State)) -> Bool {
  var before = State {}
  before.games.insert("g", hosted_by("ann"))
  var after = copy before, tx = saved_state.fake_tx(user_id, Moment.epoch())
  make_edit(edit after)
  saved_state.run_rules(before, after, edit tx)
  tx.broken_rule is none
}

test "only its host opens or ends a game, and its set-up never changes" {
  expect is_allowed("ann", state => state.games.remove("g"))
  expect not is_allowed("bo", state => state.games.remove("g"))
  expect not is_allowed("bo", state => state.games.insert("h", hosted_by("ann")))
  expect not is_allowed("bo", state => state.games.put("g", hosted_by("bo")))
}

test "a member hosts at most 20 games" {
  count = each(20, 21)
  allowed =
    is_allowed("bo", state => for i in 0..count { state.games.insert("{i}", hosted_by("bo")) })

  expect allowed == (count == 20)
}

test "a member plays in at most 100 games" {
  var before = State {}, game = hosted_by("ann")
  count = each(100, 101)
  for i in 0..count { before.games.insert("{i}", game) }
  var after = copy before, tx = saved_state.fake_tx("bo", Moment.epoch())
  game.join("bo", 0)
  for i in 0..count { after.games.put("{i}", game) }
  saved_state.run_rules(before, after, edit tx)
  expect (tx.broken_rule is none) == (count == 100)
}

test "a removed member's games are deleted, and nobody else's are" {
  var state = State {}, tx = saved_state.fake_tx("ann", Moment.epoch())
  for host in ["ann", "bo"] { state.games.insert(host, hosted_by(host)) }
  state.remove_member(edit tx, "ann")
  expect state.games.all().keys() == ["bo"]
}
