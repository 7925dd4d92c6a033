import ./atlas { GoodId, Road }
import ./market { Terms }
import ./orders { Order }
import ./samples { brine, buy, ford, hill, moor, plan_with, salt, sell, visit }

// Brine --2-- Ford --3-- Hill, and Ford --1-- Moor. Salt costs 10, 20, 30 and 25.
fn salt_road() -> World {
  roads = [(brine, ford, 2), (ford, hill, 3), (ford, moor, 1)].map(((from, to, days)) => Road {
    from,
    to,
    days,
  })

  markets = [10, 20, 30, 25].map(price => {
    Market(Map.of_pairs([(GoodId(salt), Terms { stock: 50, price, step: 1, recovery: 0 })]))
  })

  World(Atlas(["Brine", "Ford", "Hill", "Moor"], ["salt"], roads), markets)
}

fn World.send(edit self, owner: Str, home: TownId, leaves_on: Day, orders: [Order]) {
  @dispatch(Plan { ..plan_with(orders, purse: 200), owner, home, leaves_on })
}

// Returns each caravan that came home, and the day that it did, by its owner.
fn World.run_through(edit self, last: Day) -> Map<Text, (Day, Caravan)> {
  var back_home = Map<Text, (Day, Caravan)>()
  while @next_arrival() is some(day) and day <= last {
    for caravan in @run_next_arrivals() { back_home[caravan.plan.owner] = (day, caravan) }
  }

  back_home
}

fn World.report_day(self, reader: TownId, source: TownId, today: Day) -> Day? {
  @news_in(reader, today).reports.get(source)?.day
}

test "a caravan buys, travels, sells, and brings home its profit and its news" {
  var world = salt_road()
  world.send("ann", brine, 1, [buy(salt, 5, 99, [brine]), sell(salt, 1, [hill])])
  expect world.run_through(10).is_empty()
  expect world.news_in(brine, 10).reports.keys() == [brine]

  (day, caravan) = world.run_through(11)["ann"]
  expect day == 11 and caravan.coins == 200 - (10 + 11 + 12 + 13 + 14) + (29 + 28 + 27 + 26 + 25)
  news = world.news_in(brine, 50)
  expect [brine, ford, hill].map(town => news.reports[town].day) == [50, 9, 6]
  expect news.reports[hill].quotes[salt].sell_at == 24 and not news.reports.has(moor)
}

test "the first to arrive gets the better price, and on a tie the first to be dispatched" {
  for (bo_leaves_on, first) in [(1, "bo"), (2, "ann"), (3, "ann")] {
    var world = salt_road()
    world.send("ann", hill, 1, [buy(salt, 5, 24, [ford])])
    world.send("bo", brine, bo_leaves_on, [buy(salt, 5, 24, [ford])])
    back_home = world.run_through(99)
    expect back_home.size == 2
    for owner, (_, caravan) in back_home {
      expect caravan.hold[salt] == if owner == first { 5 } else { 0 }
    }
  }
}

// Bo leaves Hill on day 1, with the news that it pays only 29. He's in Ford on day 4, and if he
// goes on, in Brine on day 6. Ann goes from Brine to sell at Hill for 30, with Moor as her
// fallback.
test "a caravan turns to its fallback only if the bad news has reached it" {
  for (bo_goes_to, ann_leaves_on, is_warned) in [
    (brine, 3, true),   // They pass on the road.
    (ford, 2, true),    // They're in Ford on the same day.
    (brine, 6, true),   // They're in Brine on the same day.
    (brine, 20, true),  // Her home town remembers what he said.
    (ford, 3, false),   // Ford has heard, but she's a stranger there.
    (brine, 1, false),  // They pass when she's already on the last road to Hill.
  ] {
    var world = salt_road()
    world.send("ann", brine, ann_leaves_on, [
      buy(salt, 5, 99, [brine]),
      sell(salt, 30, [hill, moor]),
    ])
    world.send("bo", hill, 1, [visit([bo_goes_to])])
    (day, caravan) = world.run_through(99)["ann"]
    expect (caravan.log[1].event == :skipped(1)) == is_warned
    if is_warned { expect day == ann_leaves_on + 6 }
  }
}

test "news is passed from one caravan to the next, and takes as long as they do" {
  var world = salt_road()
  world.send("ann", hill, 1, [visit([ford])])
  world.send("bo", brine, 2, [visit([ford])])
  _ = world.run_through(5)
  expect world.report_day(ford, hill, 5) == 1 and world.report_day(brine, hill, 5) is none
  _ = world.run_through(6)
  expect world.report_day(brine, hill, 6) == 1
}

test "a caravan with business only at home is back the same day" {
  var world = salt_road()
  world.send("ann", brine, 4, [buy(salt, 5, 99, [brine])])
  expect world.run_through(99)["ann"].0 == 4 and world.next_arrival() is none
}

fn World.carried_by(self, owner: Str) -> News {
  (@travelers.first_where(it => it.caravan.plan.owner == owner) else panic("it's still out")).news
}

test "caravans that pass on a road swap news, when they pass and no sooner" {
  var world = salt_road()
  world.send("ann", ford, 1, [visit([hill])])
  world.send("bo", hill, 2, [visit([ford])])

  // These only make the world stop on each day. Ann and Bo pass each other on day 3.
  for day in [2, 3] { world.send("cy", brine, day, []) }
  _ = world.run_through(2)
  expect world.carried_by("ann").reports.keys() == [ford]
  _ = world.run_through(3)
  expect world.carried_by("ann").reports[hill].day == 2
  expect world.carried_by("bo").reports[ford].day == 1
}

// Bo passes Ann, and half a day later Cy, who is behind her. Only Cy has news of Moor, which Dee
// brought to Ford after Ann had left. Nobody arrives anywhere between the two meetings.
test "what's heard at one meeting can't be told at an earlier one" {
  var world = salt_road()
  world.send("cy", ford, 3, [visit([hill])])
  world.send("ann", ford, 2, [visit([hill])])
  world.send("dee", moor, 2, [visit([ford])])
  world.send("bo", hill, 2, [visit([ford])])
  _ = world.run_through(4)
  expect world.carried_by("bo").reports.has(moor) and not world.carried_by("ann").reports.has(moor)
}

// Ann and Bo pass each other on day 3, and nobody arrives anywhere between day 2 and day 4.
test "what a caravan heard on the road isn't lost when the teller vanishes" {
  var world = salt_road()
  world.send("ann", ford, 1, [visit([hill])])
  world.send("bo", hill, 2, [visit([ford])])
  _ = world.run_through(3)
  vanishes_on = each(2, 3, 99)
  world.travel_until(vanishes_on)
  world.disband("bo")
  expect world.day == min(vanishes_on, 3)
  expect world.carried_by("ann").reports.has(hill) == (vanishes_on >= 3)
}
