import ./repeating { Repeat }
import ./samples { hosted_by, salt_to_ford }

test "a game has room for 40 merchants" {
  var game = hosted_by("ann")
  for i in 0..40 { game.join("{i}", 0) }
  expect game.join("late", 0) fails error.Error { status: 409, .. }
}

test "a game that's full says so before it asks for an invitation" {
  var game = hosted_by("ann", Set.of(List.filled_by(40, i => "code {i}")))
  for i in 0..40 { game.join("{i}", 0, "code {i}") }
  expect game.join("late", 0) fails error.Error { status: 409, .. }
}

fn dawn(day: Day) -> Moment { Moment.from_seconds(60 * day) }

fn game_with_ann() -> Game {
  var game = hosted_by("host")
  game.join("ann", 0)
  game
}

test "a merchant has five caravans, and can send one again once it's back" {
  var game = game_with_ann()
  for _ in 0..5 { _ = game.dispatch("ann", salt_to_ford(20), dawn(0)) }
  expect game.dispatch("ann", salt_to_ford(0), dawn(0)) fails error.Error { status: 409, .. }
  _ = game.run_arrivals(dawn(5))
  expect game.dispatch("ann", salt_to_ford(0), dawn(5)).number == 6
}

test "setting the clock back undoes nothing, and sends no caravan into the past" {
  var game = game_with_ann()
  _ = game.dispatch("ann", salt_to_ford(), dawn(0))
  _ = game.run_arrivals(dawn(5))
  expect game.home_of("ann", dawn(1)).today == 5
    and game.dispatch("ann", salt_to_ford(), dawn(1)).leaves_on == 6
}

// Its trips leave on days 1, 6 and 11, and take four days.
fn game_with_repeat() -> Game {
  var game = game_with_ann()
  _ = game.dispatch("ann", Dispatch { ..salt_to_ford(), repeat: Repeat { trips: 3 } }, dawn(0))
  game
}

test "setting the clock back doesn't let a stop refund a caravan that has set out" {
  var game = game_with_repeat()
  _ = game.run_arrivals(dawn(6))
  coins = game.merchants["ann"].coins
  expect game.stop("ann", 1, dawn(0)) == 2 and game.merchants["ann"].coins == coins
}

test "a stopped caravan finishes its trip, even if it passes through home on the way" {
  var game = game_with_ann(), twice = Dispatch { ..salt_to_ford(), repeat: Repeat { trips: 3 } }
  twice.orders += salt_to_ford().orders
  _ = game.dispatch("ann", twice, dawn(0))
  today = dawn(each(1..9))
  _ = game.run_arrivals(today)
  var left_alone = copy game
  expect game.stop("ann", 1, today) == 1

  [trip] = game.run_arrivals(dawn(99)) else panic("it makes one trip")
  expect trip.returned_on == 9 and trip.ended == :stopped and game.next_arrival_at() is none
  expect trip.caravan.log == left_alone.run_arrivals(dawn(9))[0].caravan.log
}
