import server/saved_state
import ./market { Units }
import ./repeating { Repeat }
import ./samples { hosted_by, salt_to_ford }
import ./state { State }

test "a game has room for 40 merchants" {
  var game = hosted_by("ann")
  for i in 0..40 { game.join("{i}", 0) }
  expect game.join("late", 0) fails error.Error { status: 409, .. }
}

test "a game that's full says so before it asks for an invitation" {
  var game = hosted_by("ann", Set.of(List.filled_by(40, i => "code {i}")))
  for i in 0..40 { game.join("{i}", 0, "code {i}") }
  expect game.join("late", 0) fails error.Error { status: 409, .. }
}

fn dawn(day: Day) -> Moment { Moment.from_seconds(60 * day) }

fn game_with_ann() -> Game {
  var game = hosted_by("host")
  game.join("ann", 0)
  game
}

test "a merchant has five caravans, and can send one again once it's back" {
  var game = game_with_ann()
  for _ in 0..5 { _ = game.dispatch("ann", salt_to_ford(20), dawn(0)) }
  expect game.dispatch("ann", salt_to_ford(0), dawn(0)) fails error.Error { status: 409, .. }
  _ = game.run_arrivals(dawn(5))
  expect game.dispatch("ann", salt_to_ford(0), dawn(5)).number == 6
}

test "setting the clock back undoes nothing, and sends no caravan into the past" {
  var game = game_with_ann()
  _ = game.dispatch("ann", salt_to_ford(), dawn(0))
  _ = game.run_arrivals(dawn(5))
  expect game.home_of("ann", dawn(1)).today == 5
    and game.dispatch("ann", salt_to_ford(), dawn(1)).leaves_on == 6
}

// Its trips leave on days 1, 6 and 11, and take four days.
fn game_with_repeat() -> Game {
  var game = game_with_ann()
  _ = game.dispatch("ann", Dispatch { ..salt_to_ford(), repeat: Repeat { trips: 3 } }, dawn(0))
  game
}

test "setting the clock back doesn't let a stop refund a caravan that has set out" {
  var game = game_with_repeat()
  _ = game.run_arrivals(dawn(6))
  coins = game.merchants["ann"].coins
  expect game.stop("ann", 1, dawn(0)) == 2 and game.merchants["ann"].coins == coins
}

test "a stopped caravan finishes its trip, even if it passes through home on the way" {
  var game = game_with_ann(), twice = Dispatch { ..salt_to_ford(), repeat: Repeat { trips: 3 } }
  twice.orders += salt_to_ford().orders
  _ = game.dispatch("ann", twice, dawn(0))
  today = dawn(each(1..9))
  _ = game.run_arrivals(today)
  var left_alone = copy game
  expect game.stop("ann", 1, today) == 1

  [trip] = game.run_arrivals(dawn(99)) else panic("it makes one trip")
  expect trip.returned_on == 9 and trip.ended == :stopped and game.next_arrival_at() is none
  expect trip.caravan.log == left_alone.run_arrivals(dawn(9))[0].caravan.log
}

type Slip = nothing | lost_caravan | paid_twice | gift

// This tests one of the rules in state.stet, which takes a Game's private fields to break.
test "no coins are lost, or paid twice" {
  var game = game_with_ann()
  _ = game.dispatch("ann", salt_to_ford(), dawn(0))
  trip = game.run_arrivals(dawn(5))[0]
  _ = game.dispatch("ann", salt_to_ford(), dawn(5))
  slip = each(Slip.all)
  match slip {
    :nothing => {}
    :lost_caravan => game.world.disband("ann")
    :paid_twice => game.merchants["ann"].unload(trip.caravan, none)
    :gift => game.merchants["bo"] = Merchant(0, 101)
  }

  var after = State {}, tx = saved_state.fake_tx("host", dawn(5))
  after.games.insert("g", game)
  saved_state.run_rules(State {}, after, edit tx)
  expect (tx.broken_rule is none) == (slip is :nothing)
}

// Ann has 3 salt at home, and has sent 2 more toward Ford. No coins go with them.
fn game_with_salt_out() -> Game {
  var game = game_with_ann(), buy = salt_to_ford(), sell = salt_to_ford(0)
  buy.orders.truncate(1)
  _ = game.dispatch("ann", buy, dawn(0))
  _ = game.run_arrivals(dawn(1))
  sell.cargo[0] = 2
  _ = game.dispatch("ann", sell, dawn(1))
  game
}

// Sends that caravan again, with another cargo, and without going to the warehouse.
fn Game.change_cargo(edit self, good: Int, units: Units) {
  var plan = copy @world.plans_of("ann")[0], cargo = plan.cargo
  cargo[good] = units
  @world.disband("ann")
  @world.dispatch(Plan { ..plan, cargo })
}

// Returns the rule that Ann would break by saving `game` in place of `was`.
fn rule_broken_by(was: Game, game: Game) -> Text? {
  var before = State {}, after = State {}, tx = saved_state.fake_tx("ann", dawn(9))
  before.games.insert("g", was)
  after = copy before
  after.games.put("g", game)
  saved_state.run_rules(before, after, edit tx)
  tx.broken_rule.map(broken => "{broken}")
}

test "no goods are lost, or delivered twice" {
  was = game_with_salt_out()
  (good, units) = each((0, 2), (0, 1), (0, 3), (11, 1))
  var game = copy was
  game.change_cargo(good, units)
  expect rule_broken_by(was, game)
    == if (good, units) == (0, 2) { none } else { "no goods are lost, or delivered twice" }
}

test "a game that's older than the count of goods goes on" {
  var was = game_with_salt_out()
  was.change_cargo(0, 4)  // so that Ann has goods that no counted trade brought her
  var game = copy was
  expect game.run_arrivals(dawn(9)).size == 1 and rule_broken_by(was, game) is none
}

type Relapse = nothing | trip_ends | stop_forgotten | next_trip | back_from_the_end

test "a caravan that's stopped never sets out again" {
  var running = game_with_repeat()
  _ = running.run_arrivals(dawn(1))
  var was = copy running
  _ = was.stop("ann", 1, dawn(1))
  var game = copy was
  relapse = each(Relapse.all)
  match relapse {
    :nothing => {}
    :trip_ends => _ = game.run_arrivals(dawn(5))
    :stop_forgotten => game = running
    :next_trip => {
      game = running
      _ = game.run_arrivals(dawn(6))
      _ = game.stop("ann", 1, dawn(6))
    }
    :back_from_the_end => _ = was.run_arrivals(dawn(5))
  }

  expect rule_broken_by(was, game)
    == if relapse is :nothing | :trip_ends {
      none
    } else {
      "a caravan that's stopped never sets out again"
    }
}

type Admission = invited | uninvited | two_on_one | code_lost | code_back | swapped | thrown_open

test "an invitation admits one merchant, once" {
  var was = hosted_by("host", Set.of([Text("a"), "b"]))
  was.join("ann", 0, "a")
  var game = copy was
  admission = each(Admission.all)
  if admission is :invited | :two_on_one { game.join("bo", 0, "b") }
  match admission {
    :invited => {}
    :uninvited | :two_on_one => game.merchants["cy"] = Merchant(0, 100)
    :code_lost => game.invitations = Set<Text>()
    :code_back => game.invitations = Set.of([Text("a"), "b"])
    :swapped => game.invitations = Set.of([Text("a")])
    :thrown_open => game.invitations = none
  }

  expect rule_broken_by(was, game)
    == if admission is :invited { none } else { "an invitation admits one merchant, once" }
}
