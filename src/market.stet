// A town's market, with a stall for each good that it trades. Prices follow the stalls' stocks.
import server/store
import ./atlas { GoodId }
import ./calendar { Day }

pub type UsualStock = Int where 0 <= it <= 10_000
pub type UsualPrice = Int where 1 <= it <= 1_000_000
pub type Step = Int where 1 <= it <= 10_000
pub type Recovery = Int where 0 <= it <= 10_000

// What the host sets for a stall. A unit costs `price` while there are `stock` of them, and `step`
// more for each one that's missing. Each day the stock moves `recovery` units back toward `stock`.
pub data Terms { stock: UsualStock, price: UsualPrice, step: Step, recovery: Recovery }

// These cover all that any Terms can lead to.
pub type Stock = Int where 0 <= it <= 2_000_000
pub type Price = Int where 1 <= it <= 1_000_000_000

pub type Units = Int where 0 <= it <= 1000  // as many as the largest caravan can carry
pub type Coins = Int where it >= 0

// The price of the unit that takes the stock from `stock` to one less, or back again. It's the same
// both ways, so nobody gains by buying and selling in one market.
fn Terms.price_of_unit(self, stock: Stock) -> Int { @price + @step * (@stock - stock) }

// What was bought or sold at one go. Each unit has a worse price for the caravan than the one
// before, so `last_price` is the worst. It's 0 if there were no units.
pub data Deal { units: Units = 0, coins: Coins = 0, last_price: Coins = 0 }

// A stall's prices. It has none to buy at if it's sold out, and none to sell at if it's so full
// that it would pay nothing.
pub data Quote { stock: Stock, buy_at: Price?, sell_at: Price? }

pub type Stall { terms: Terms, stock: Stock }
  // Nothing is ever free.
  claim @terms.price_of_unit(@stock) >= 1

pub Stall is store.Row

pub fn Stall.new(terms: Terms) -> Stall { Stall { terms, stock: terms.stock } }

// What the next unit would cost a buyer, and what it would bring a seller.
spec fn Stall.asks(self) -> Int { @terms.price + @terms.step * (@terms.stock - @stock) }
spec fn Stall.pays(self) -> Int { @asks() - @terms.step }

// The stock once `days` have passed with no trade.
spec fn Stall.stock_after(self, days: Int) -> Int {
  if @stock < @terms.stock {
    min(@stock + days * @terms.recovery, @terms.stock)
  } else {
    max(@stock - days * @terms.recovery, @terms.stock)
  }
}

// Whether `quote` has the prices that go with its stock.
spec fn Terms.agree_with(self, quote: Quote) -> Bool {
  asks = @price + @step * (@stock - quote.stock)
  (if quote.buy_at is some(price) { quote.stock > 0 and price == asks } else { quote.stock == 0 })
    and if quote.sell_at is some(price) { price == asks - @step } else { asks - @step < 1 }
}

fn Stall.quote(self) -> Quote {
  claim result.stock == @stock and @terms.agree_with(result)

  Quote {
    stock: @stock,
    buy_at: if @stock > 0 { Price(@terms.price_of_unit(@stock)) } else { none },
    sell_at: Price.of(@terms.price_of_unit(@stock + 1)),
  }
}

// A caravan buys one unit at a time, for as long as it wants one, can pay and is within its limit.
fn Stall.buy(edit self, wanted: Units, limit: Price, purse: Coins) -> Deal {
  claim result.units <= wanted and result.coins <= purse
  claim result.last_price <= limit and result.coins <= result.units * limit

  // Every unit leaves the stock and raises the price, and each is paid for at its own price.
  claim @terms == old @terms and @stock == old @stock - result.units
  claim @asks() == (old self).asks() + result.units * @terms.step
  claim result.units == 0 or result.last_price == @pays()
  claim 2 * result.coins == result.units * ((old self).asks() + result.last_price)

  // It doesn't stop without a reason.
  claim result.units == wanted or @stock == 0 or @asks() > limit or @asks() > purse - result.coins

  spec first = @asks()
  var deal = Deal {}
  while deal.units < wanted and @stock > 0 {
    invariant @terms == old @terms and @stock == old @stock - deal.units
    invariant deal.units <= wanted and deal.coins <= purse
    invariant deal.last_price <= limit and deal.coins <= deal.units * limit
    invariant deal.units == 0 or deal.last_price == @pays()
    invariant 2 * deal.coins == deal.units * (first + deal.last_price)

    price = @terms.price_of_unit(@stock)
    if price > limit or price > purse - deal.coins { break }
    @stock -= 1
    deal = Deal { units: deal.units + 1, coins: deal.coins + price, last_price: price }
  }

  deal
}

// A caravan sells one unit at a time, for as long as it has one and gets at least its limit.
fn Stall.sell(edit self, offered: Units, limit: Price) -> Deal {
  claim result.units <= offered
  claim (result.units == 0 or result.last_price >= limit) and result.coins >= result.units * limit

  // Every unit joins the stock and lowers the price, and each is paid for at its own price.
  claim @terms == old @terms and @stock == old @stock + result.units
  claim @pays() == (old self).pays() - result.units * @terms.step
  claim result.units == 0 or result.last_price == @asks()
  claim 2 * result.coins == result.units * ((old self).pays() + result.last_price)

  // It doesn't stop without a reason.
  claim result.units == offered or @pays() < limit

  var deal = Deal {}
  while deal.units < offered {
    price = @terms.price_of_unit(@stock + 1)
    if price < limit { break }
    @stock += 1
    deal = Deal { units: deal.units + 1, coins: deal.coins + price, last_price: price }
  }

  deal
}

// The town makes up a shortage, or uses up a glut.
fn Stall.recover(edit self, days: Day) {
  claim min(old @stock, @terms.stock) <= @stock <= max(old @stock, @terms.stock)
  claim @terms == old @terms and @stock == (old self).stock_after(days)

  change = days * @terms.recovery
  @stock += (@terms.stock - @stock).clamp(-change, change)
}

// The stocks are as they were on `day`. They catch up when somebody next comes or looks.
pub type Market { stalls: Map<GoodId, Stall>, day: Day = 0 }
pub Market is store.Row

pub fn Market.new(terms: Map<GoodId, Terms>) -> Market {
  Market { stalls: Map.of_pairs(terms.map((good, each_terms) => (good, Stall(each_terms)))) }
}

// Whether `quotes` are this market's true prices on `day`, if nobody trades in it before then.
pub spec fn Market.is_quoted_by(self, quotes: Map<GoodId, Quote>, day: Int) -> Bool {
  opaque
  day >= @day and (every good, _ in quotes { @stalls.has(good) }) and every good, stall in @stalls {
    quotes.get(good) is some(quote)
      and quote.stock == stall.stock_after(day - @day)
      and stall.terms.agree_with(quote)
  }
}

// Whether this is what `was` comes to on `day`, with no trade.
spec fn Market.is_caught_up(self, was: Market, day: Int) -> Bool {
  @day == day >= was.day
    and (every good, _ in @stalls { was.stalls.has(good) })
    and every good, earlier in was.stalls {
      @stalls.get(good) is some(stall)
        and stall.terms == earlier.terms
        and stall.stock == earlier.stock_after(day - was.day)
    }
}

pub spec fn Market.is_as_of(self, day: Int) -> Bool { @day == day }

pub fn Market.catch_up(edit self, today: Day) {
  require today >= @day
  claim @is_caught_up(old self, today)

  for _, edit stall in @stalls { stall.recover(today - @day) }
  @day = today
}

pub fn Market.quotes(self) -> Map<GoodId, Quote> {
  claim @is_quoted_by(result, @day)

  Map.of_pairs(@stalls.map((good, stall) => (good, stall.quote())))
}

pub fn Market.quotes_on(self, today: Day) -> Map<GoodId, Quote> {
  require today >= @day
  claim @is_quoted_by(result, today)

  var market = copy self
  market.catch_up(today)
  market.quotes()
}

pub spec fn Market.stock_of(self, good: GoodId) -> Int { @stalls.get(good)?.stock else 0 }

spec fn Market.differs_only_in(self, good: GoodId, was: Market) -> Bool {
  @day == was.day
    and @stalls.get(good)?.terms == was.stalls.get(good)?.terms
    and every other: GoodId { other == good or @stalls.get(other) == was.stalls.get(other) }
}

// Whether the deal's first unit is at this market's price, and each of the others a step dearer.
pub spec fn Market.charges(self, good: GoodId, deal: Deal) -> Bool {
  if deal.units == 0 { return deal.coins == 0 }
  @stalls.get(good) is some(stall)
    and deal.last_price == stall.asks() + (deal.units - 1) * stall.terms.step
    and 2 * deal.coins == deal.units * (stall.asks() + deal.last_price)
}

// The same for a sale, in which each unit brings a step less.
pub spec fn Market.pays(self, good: GoodId, deal: Deal) -> Bool {
  if deal.units == 0 { return deal.coins == 0 }
  @stalls.get(good) is some(stall)
    and deal.last_price == stall.pays() - (deal.units - 1) * stall.terms.step
    and 2 * deal.coins == deal.units * (stall.pays() + deal.last_price)
}

pub fn Market.buy(edit self, good: GoodId, wanted: Units, limit: Price, purse: Coins) -> Deal {
  claim result.units <= wanted and result.coins <= purse
  claim result.last_price <= limit and result.coins <= result.units * limit
  claim @stock_of(good) == (old self).stock_of(good) - result.units
  claim (old self).charges(good, result) and @differs_only_in(good, old self)

  edit stall = @stalls.get(good) else return Deal {}
  stall.buy(wanted, limit, purse)
}

pub fn Market.sell(edit self, good: GoodId, offered: Units, limit: Price) -> Deal {
  claim result.units <= offered
  claim (result.units == 0 or result.last_price >= limit) and result.coins >= result.units * limit
  claim @stock_of(good) == (old self).stock_of(good) + result.units
  claim (old self).pays(good, result) and @differs_only_in(good, old self)

  edit stall = @stalls.get(good) else return Deal {}
  stall.sell(offered, limit)
}

// Buying from a stall and selling it all straight back makes no money, and loses none.
pub fn round_trip_is_even(edit stall: Stall, wanted: Units, limit: Price, purse: Coins) -> Bool {
  claim result

  bought = stall.buy(wanted, limit, purse)
  stall.sell(bought.units, 1).coins == bought.coins
}
