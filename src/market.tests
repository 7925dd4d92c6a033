const salt = 0
const wool = 1

fn salt_market() -> Market {
  Market(Map.of_pairs([(GoodId(salt), Terms { stock: 5, price: 10, step: 2, recovery: 2 })]))
}

test "each unit costs more than the last, up to the limit, the purse or the stock" {
  var market = salt_market()
  expect market.buy(salt, 9, 14, 999) == Deal { units: 3, coins: 10 + 12 + 14, last_price: 14 }
  expect market.quotes()[salt] == Quote { stock: 2, buy_at: 16, sell_at: 14 }
  expect market.buy(salt, 9, 99, 33) == Deal { units: 1, coins: 16, last_price: 16 }
  expect market.buy(salt, 9, 99, 999) == Deal { units: 1, coins: 18, last_price: 18 }
  expect market.quotes()[salt] == Quote { stock: 0, buy_at: none, sell_at: 18 }
}

test "each unit sells for less than the last, until the stall would pay nothing" {
  var market = salt_market()
  expect market.sell(salt, 9, 6) == Deal { units: 2, coins: 8 + 6, last_price: 6 }
  expect market.sell(salt, 9, 1) == Deal { units: 2, coins: 4 + 2, last_price: 2 }
  expect market.quotes()[salt] == Quote { stock: 9, buy_at: 2, sell_at: none }
}

test "a good that has no stall isn't traded" {
  var market = salt_market()
  expect market.buy(wool, 9, 99, 999) == Deal {} and market.sell(wool, 9, 1) == Deal {}
}

test "a stock returns to its usual size from either side, and stays there" {
  var market = salt_market()
  _ = market.buy(salt, 5, 99, 999)
  market.catch_up(2)
  expect market.quotes()[salt].stock == 4
  _ = market.sell(salt, 5, 1)
  market.catch_up(3)
  expect market.quotes()[salt].stock == 7
  market.catch_up(1 << 42)
  expect market.quotes()[salt].stock == 5
}

test "no terms lead to a price or a stock that doesn't fit" {
  terms = Terms {
    stock: each(0, 10_000),
    price: each(1, 1_000_000),
    step: each(1, 10_000),
    recovery: 0,
  }

  var emptied = Stall(terms), flooded = Stall(terms)
  while emptied.buy(1000, 1_000_000_000, Int.max_value()).units > 0 {}
  while flooded.sell(1000, 1).units > 0 {}
  expect emptied.quote().buy_at is none and flooded.quote().sell_at is none
}
