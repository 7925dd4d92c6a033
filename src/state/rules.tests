// These tests break rules in `State.rules` on purpose. The routes never do, so nothing else would
// notice if a rule were weakened or removed.
//
// Four rules are broken in books.tests instead, since that takes a Game's private fields: those on
// coins, goods, stops and invitations.
import ../samples { hosted_by, rule_broken_by, salt_to_ford, state_with }

// Ann hosts the game "g", and Bo has made one trip in it.
fn after_one_trip() -> State {
  var state = state_with(hosted_by("ann"))
  state.make_trip("bo")
  state
}

test "only its host opens or ends a game, and its set-up never changes" {
  (rule, before) =
    ("only its host opens or ends a game, and its set-up never changes", after_one_trip())
  expect rule_broken_by("ann", before, state => state.games.remove("g")) is none
  expect rule_broken_by("bo", before, state => state.games.remove("g")) == rule
  expect rule_broken_by("bo", before, state => state.games.insert("h", hosted_by("ann"))) == rule
  expect rule_broken_by("bo", before, state => state.games.put("g", hosted_by("bo"))) == rule
}

test "only a merchant spends their own coins and goods" {
  (user, before) = (each("bo", "ann", ""), after_one_trip())
  by_spending = rule_broken_by(user, before, state => {
    _ = state.games.update("g", game => { _ = game.dispatch("bo", salt_to_ford(), Moment.epoch()) })
  })

  by_removing = rule_broken_by(user, before, state => {
    _ = state.games.update("g", game => game.remove_player("bo", Moment.epoch()))
  })

  for broken in [by_spending, by_removing] {
    expect broken
      == if user == "bo" { none } else { "only a merchant spends their own coins and goods" }
  }
}

test "only a member makes themselves a leaver, and then anyone may take them out" {
  user = each("bo", "ann", "")
  var before = after_one_trip()
  expect rule_broken_by(user, before, state => state.leavers.insert("bo", Moment.epoch()))
    == if user == "bo" { none } else { "only a member makes themselves a leaver" }

  before.leavers.insert("bo", Moment.epoch())
  by_taking_out = rule_broken_by(user, before, state => {
    state.remove_leavers_and_run_arrivals("g", Moment.epoch())
    expect state.games.get("g")?.players().is_empty() == some(true)
  })

  expect by_taking_out is none
}

fn one_trip() -> Trip {
  var game = hosted_by("ann")
  game.join("bo", 0)
  _ = game.dispatch("bo", salt_to_ford(), Moment.epoch())
  game.run_arrivals(Moment.from_seconds(300))[0]
}

test "a trip is filed under its owner, and never edited" {
  (rule, before) = ("a trip is filed under its owner, and never edited", after_one_trip())
  (filed, misfiled) = (Private("bo", one_trip()), Private("ann", one_trip()))
  edited = Private("bo", Trip { ..one_trip(), returned_on: 9 })
  expect rule_broken_by("", before, state => state.trips.insert(("g", "bo", 2), filed)) is none
  expect rule_broken_by("", before, state => state.trips.insert(("g", "bo", 2), misfiled)) == rule
  expect rule_broken_by("", before, state => state.trips.put(("g", "bo", 1), edited)) == rule
}

test "a member hosts at most 20 games" {
  count = each(20, 21)
  broken = rule_broken_by("bo", after_one_trip(), state => {
    for i in 0..count { state.games.insert("{i}", hosted_by("bo")) }
  })

  expect broken == if count == 20 { none } else { "You host too many games." }
}

test "a member plays in at most 100 games" {
  count = each(100, 101)
  var before = State {}, game = hosted_by("ann")
  for i in 0..count { before.games.insert("{i}", game) }
  game.join("bo", 0)
  broken = rule_broken_by("bo", before, state => for i in 0..count { state.games.put("{i}", game) })
  expect broken == if count == 100 { none } else { "You play in too many games." }
}
