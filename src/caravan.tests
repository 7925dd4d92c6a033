import ./market { Terms }
import ./news { Report }
import ./samples { brine, buy, ford, hill, plan_with, salt, sell, visit, wool }

// It has 50 units each of salt and wool, and each unit moves the price by a coin.
fn market_at(price: Int) -> Market {
  terms = Terms { stock: 50, price, step: 1, recovery: 0 }
  Market(Map.of_pairs([(GoodId(salt), terms), (GoodId(wool), terms)]))
}

// Its home is Brine, and it can carry 10 units.
fn caravan_with(orders: [Order], purse: Coins = 1000, trust_days: Day? = none) -> Caravan {
  Caravan(Plan { ..plan_with(orders, purse), trust_days })
}

fn Caravan.call_at(edit self, town: TownId, price: Int, news: News = News()) -> TownId? {
  var market = market_at(price)
  @do_business(town, 9, edit market, news)
}

fn news_of(town: TownId, price: Int, day: Day) -> News {
  var news = News()
  news.hear(town, Report { day, quotes: Frozen.of(market_at(price).quotes()) })
  news
}

test "what the limit leaves unbought is bought at the fallback" {
  var caravan = caravan_with([buy(salt, 5, 11, [ford, hill, brine])])
  expect caravan.call_at(brine, 1) == ford and caravan.log.is_empty()
  expect caravan.call_at(ford, 10) == hill and caravan.hold[salt] == 2
  expect caravan.call_at(hill, 5) is none and caravan.hold[salt] == 5
  expect caravan.coins == 1000 - (10 + 11) - (5 + 6 + 7)
}

test "two goods share the load, and selling one makes room" {
  var caravan = caravan_with([
    buy(salt, 7, 99, [brine]),
    buy(wool, 7, 99, [brine]),
    buy(wool, 7, 99, [hill]),
    sell(salt, 28, [ford]),
    buy(wool, 7, 99, [ford]),
  ])

  expect caravan.call_at(brine, 10) == ford and caravan.hold[..2] == [7, 3]
  expect caravan.call_at(ford, 30) is none and caravan.hold[..2] == [5, 5]
}

test "a town is skipped if its report is outside the limit, or beyond the purse" {
  for (price, purse, goal) in [(11, 11, ford), (12, 99, hill), (11, 10, hill)] {
    var caravan = caravan_with([buy(salt, 5, 11, [ford, hill])], purse)
    expect caravan.call_at(brine, 1, news_of(ford, price, 4)) == goal
    expect caravan.log.map(entry => entry.event) == if goal == hill { [:skipped(4)] } else { [] }
  }

  for (price, goal) in [(21, ford), (20, hill)] {
    var caravan = caravan_with([buy(salt, 5, 99, [brine]), sell(salt, 20, [ford, hill])])
    expect caravan.call_at(brine, 1, news_of(ford, price, 4)) == goal
  }
}

test "a report that's older than the owner trusts is ignored" {
  for (trust_days, goal) in [(5, hill), (4, ford)] {
    var caravan = caravan_with([buy(salt, 5, 11, [ford, hill])], trust_days: trust_days)
    expect caravan.call_at(brine, 1, news_of(ford, 50, 4)) == goal
  }
}

test "a caravan believes its own eyes over a report" {
  var caravan = caravan_with([buy(salt, 5, 11, [ford])])
  expect caravan.call_at(ford, 5, news_of(ford, 50, 4)) is none and caravan.hold[salt] == 5
}

test "it makes no trip to sell what it hasn't got, or to buy with no coins" {
  var caravan = caravan_with([sell(salt, 1, [ford]), buy(salt, 1, 9, [ford])], purse: 0)
  expect caravan.call_at(brine, 1) is none and caravan.log.is_empty()
}

test "a visit goes to each of its towns" {
  var caravan = caravan_with([visit([ford, hill])])
  expect caravan.call_at(ford, 1) == hill and caravan.call_at(hill, 1) is none
  expect caravan.log.map(entry => entry.event) == [:visited, :visited]
}
