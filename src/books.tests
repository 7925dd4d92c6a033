// These tests break the four rules in `State.rules` that take a Game's private fields to break.
// state/rules.tests has the others.
import ./market { Units }
import ./samples { hosted_by, rule_broken_by, salt_to_ford, state_with }
import ./state { State }

// Returns the rule that Ann would break by saving `game` in place of `was`.
fn rule_broken_by_saving(was: Game, game: Game) -> Text? {
  rule_broken_by("ann", state_with(was), state => state.games.put("g", game))
}

type Slip = nothing | lost_caravan | paid_twice | gift

test "no coins are lost, or paid twice" {
  var game = game_with_ann()
  _ = game.dispatch("ann", salt_to_ford(), dawn(0))
  trip = game.run_arrivals(dawn(5))[0]
  _ = game.dispatch("ann", salt_to_ford(), dawn(5))
  slip = each(Slip.all)
  match slip {
    :nothing => {}
    :lost_caravan => game.world.disband("ann")
    :paid_twice => game.merchants["ann"].unload(trip.caravan, none)
    :gift => game.merchants["bo"] = Merchant(0, 101)
  }

  expect rule_broken_by("host", State {}, state => state.games.insert("g", game))
    == if slip is :nothing { none } else { "no coins are lost, or paid twice" }
}

// Ann has 3 salt at home, and has sent 2 more toward Ford. No coins go with them.
fn game_with_salt_out() -> Game {
  var game = game_with_ann(), buy = salt_to_ford(), sell = salt_to_ford(0)
  buy.orders.truncate(1)
  _ = game.dispatch("ann", buy, dawn(0))
  _ = game.run_arrivals(dawn(1))
  sell.cargo[0] = 2
  _ = game.dispatch("ann", sell, dawn(1))
  game
}

// Sends that caravan again, with another cargo, and without going to the warehouse.
fn Game.change_cargo(edit self, good: Int, units: Units) {
  var plan = copy @world.plans_of("ann")[0], cargo = plan.cargo
  cargo[good] = units
  @world.disband("ann")
  @world.dispatch(Plan { ..plan, cargo })
}

test "no goods are lost, or delivered twice" {
  was = game_with_salt_out()
  (good, units) = each((0, 2), (0, 1), (0, 3), (11, 1))
  var game = copy was
  game.change_cargo(good, units)
  expect rule_broken_by_saving(was, game)
    == if (good, units) == (0, 2) { none } else { "no goods are lost, or delivered twice" }
}

test "a game that's older than the count of goods goes on" {
  var was = game_with_salt_out()
  was.change_cargo(0, 4)  // so that Ann has goods that no counted trade brought her
  var game = copy was
  expect game.run_arrivals(dawn(9)).size == 1 and rule_broken_by_saving(was, game) is none
}

type Relapse = nothing | trip_ends | stop_forgotten | next_trip | back_from_the_end

test "a caravan that's stopped never sets out again" {
  var running = game_with_repeat()
  _ = running.run_arrivals(dawn(1))
  var was = copy running
  _ = was.stop("ann", 1, dawn(1))
  var game = copy was
  relapse = each(Relapse.all)
  match relapse {
    :nothing => {}
    :trip_ends => _ = game.run_arrivals(dawn(5))
    :stop_forgotten => game = running
    :next_trip => {
      game = running
      _ = game.run_arrivals(dawn(6))
      _ = game.stop("ann", 1, dawn(6))
    }
    :back_from_the_end => _ = was.run_arrivals(dawn(5))
  }

  expect rule_broken_by_saving(was, game)
    == if relapse is :nothing | :trip_ends {
      none
    } else {
      "a caravan that's stopped never sets out again"
    }
}

type Admission = invited | uninvited | two_on_one | code_lost | code_back | swapped | thrown_open

test "an invitation admits one merchant, once" {
  var was = hosted_by("host", Set.of([Text("a"), "b"]))
  was.join("ann", 0, "a")
  var game = copy was
  admission = each(Admission.all)
  if admission is :invited | :two_on_one { game.join("bo", 0, "b") }
  match admission {
    :invited => {}
    :uninvited | :two_on_one => game.merchants["cy"] = Merchant(0, 100)
    :code_lost => game.invitations = Set<Text>()
    :code_back => game.invitations = Set.of([Text("a"), "b"])
    :swapped => game.invitations = Set.of([Text("a")])
    :thrown_open => game.invitations = none
  }

  expect rule_broken_by_saving(was, game)
    == if admission is :invited { none } else { "an invitation admits one merchant, once" }
}
