// A caravan's coins, its hold and its log, and how it works through its orders.
//
// A caravan has a type for each stage of a trip:
// 1. `NewCaravan` (named_orders.stet) is the request, with the names of towns and goods.
// 2. `Dispatch` (plan.stet) is the same, with ids in place of the names.
// 3. `Plan` (plan.stet) adds what the game decides, such as its number and the day that it leaves.
//    It never changes, so each trip of a repeating caravan has a new one.
// 4. `Caravan` (here) is a Plan being carried out, with the coins, goods and log so far.
// 5. `Traveler` (world.stet) is a Caravan on the map, with its road and its news. It's private to
//    the world, since none of that has reached its owner.
// 6. `Outing` (world.stet) is the part of a Traveler that its owner knows: the Plan and its
//    `back_by`.
// 7. `Trip` (game.stet) is a Caravan that's back home, kept for its owner to read.
import server/store
import ./assets { Asset, Cargo }
import ./atlas { Atlas, GoodId, TownId, max_goods }
import ./calendar { Day }
import ./market { Coins, Deal, Market, Units }
import ./news { News }
import ./orders { Order, Purchase, Sale, Task }
import ./plan { Plan, dropping_is_no_slower }

// A deal has no units if the caravan came and found that it couldn't trade.
pub type Event = bought(GoodId, Deal) | sold(GoodId, Deal) | visited | skipped(report_day: Day)

// What came of one town in the plan's order number `order`.
pub data Entry { day: Day, order: Size, town: TownId, event: Event }

spec fn Entry.coins_gained(self) -> Int {
  match @event {
    :bought(_, deal) => -deal.coins
    :sold(_, deal) => deal.coins
    :visited | :skipped(_) => 0
  }
}

spec fn Entry.units_gained(self, of_good: Int) -> Int {
  match @event {
    :bought(good, deal) if good == of_good => deal.units
    :sold(good, deal) if good == of_good => -deal.units
    else => 0
  }
}

// Whether a trade was in the good that its order names, with no unit beyond the order's limit.
spec fn Entry.obeys(self, task: Task) -> Bool {
  match @event {
    :bought(good, deal) => task is :buy(purchase)
      and good == purchase.good
      and deal.last_price <= purchase.max_price
      and deal.coins <= deal.units * purchase.max_price
    :sold(good, deal) => task is :sell(sale)
      and good == sale.good
      and (deal.units == 0 or deal.last_price >= sale.min_price)
      and deal.coins >= deal.units * sale.min_price
    :visited | :skipped(_) => true
  }
}

// Whether a trade was at the prices that this market had when it began.
spec fn Entry.is_priced_by(self, market: Market) -> Bool {
  match @event {
    :bought(good, deal) => market.charges(good, deal)
    :sold(good, deal) => market.pays(good, deal)
    :visited | :skipped(_) => true
  }
}

fn Entry.units_bought_for(self, order: Int) -> Units {
  if @order == order and @event is :bought(_, deal) { deal.units } else { 0 }
}

pub type Caravan {
  pub readonly plan: Plan,
  pub readonly coins: Coins,
  pub readonly hold: Cargo,
  pub readonly log: List<Entry> = [],
  order: Size = 0,   // the order that it's working on
  choice: Size = 0,  // which of that order's towns is next
}
  // It never carries more than its load.
  claim @hold.sum() <= @plan.load

  // Its coins and its goods are what it left with, and what its log says that it traded.
  claim @coins == @plan.purse + @log.sum(entry => entry.coins_gained())
  claim every good in 0..max_goods {
    @hold[good] == @plan.cargo[good] + @log.sum(entry => entry.units_gained(good))
  }

  // It trades within its owner's limits, and buys no more than was ordered.
  claim every entry in @log {
    entry.order < @plan.orders.size and entry.obeys(@plan.orders[entry.order].task)
  }
  // allow(slow-guard): a plan has at most 10 orders, and a log has one entry for each of their towns
  claim every i, order in @plan.orders {
    if order.task is :buy(purchase) {
      @log.sum(entry => entry.units_bought_for(i)) <= purchase.units
    }
  }

  claim every method { identical(@plan, old @plan) }

pub Caravan is store.Row

pub fn Caravan.new(take plan: Plan) -> Caravan {
  claim identical(result.plan, old plan) and result.log.is_empty()

  Caravan { coins: plan.purse, hold: plan.cargo, plan }
}

// How much of an asset its log says that its trades have gained for `owner`.
pub spec fn Caravan.has_gained(self, owner: Str, asset: Asset) -> Int {
  if @plan.owner != owner { return 0 }
  match asset {
    :coins => @log.sum(entry => entry.coins_gained())
    :good(good) => @log.sum(entry => entry.units_gained(good))
  }
}

pub fn Caravan.profit(self) -> Int {
  claim result == @log.sum(entry => entry.coins_gained())

  @coins - @plan.purse
}

pub fn Caravan.units_gained(self, good: GoodId) -> Int {
  claim result == @log.sum(entry => entry.units_gained(good))

  @hold[good] - @plan.cargo[good]
}

// The days that it takes to go through the towns that it hasn't tried or dropped, and then home.
pub spec fn Caravan.days_left(self, atlas: Atlas, here: TownId) -> Int {
  @plan.days_left(atlas, here, @order, @choice)
}

pub proof fn Caravan.no_detour_is_quicker(self, atlas: Atlas, here: TownId, via: TownId) {
  claim @days_left(atlas, here) <= atlas.distance(here, via) + @days_left(atlas, via)

  plan.no_detour_is_quicker(@plan, atlas, here, via, @order, @choice)
}

pub fn Caravan.days_from_home(self, atlas: Atlas) -> Int {
  claim result == @days_left(atlas, @plan.home)

  @plan.days_from_home(atlas, @order, @choice)
}

// Does all that the orders call for in the town `here`. Returns the town to head for next, or none
// if the orders are finished. All that it knows of any other town is in `news`.
pub fn Caravan.do_business(
  edit self,
  here: TownId,
  today: Day,
  edit market: Market,
  news: News,
) -> TownId? {
  // It trades at today's stocks, and not at those that the last caravan left.
  proved require market.is_as_of(today)
  claim result != some(here)

  // What it has left to do takes no longer than before, and the town that it returns is on the way.
  claim every atlas: Atlas { @days_left(atlas, here) <= (old self).days_left(atlas, here) }
  claim every atlas: Atlas {
    goal = result else @plan.home
    @days_left(atlas, here) == atlas.distance(here, goal) + @days_left(atlas, goal)
  }

  // Each unit that it gains is one that this market loses, and the other way round.
  claim every good in 0..max_goods {
    @hold[good] + market.stock_of(good) == (old @hold)[good] + (old market).stock_of(good)
  }

  while @order < @plan.orders.size {
    invariant every atlas: Atlas { @days_left(atlas, here) <= (old self).days_left(atlas, here) }

    prove every atlas: Atlas {
      @plan.days_left(atlas, here, @order + 1, 0) <= @days_left(atlas, here)
        and @plan.days_left(atlas, here, @order, @choice + 1) <= @days_left(atlas, here)
    } by {
      dropping_is_no_slower(@plan, atlas, here, @order, @choice)
    }

    order = @plan.orders[@order]
    if @choice >= order.towns.size or @has_done(order.task) {
      @order += 1
      @choice = 0
      continue
    }

    town = order.towns[@choice]
    if town == here {
      @trade(here, today, edit market)
    } else if news.reports.get(town) is some(report)
        and @plan.trusts(report, today)
        and order.task.is_hopeless(report, @coins) {
      @log.push(Entry { day: today, order: @order, town, event: :skipped(report.day) })
    } else {
      return town
    }

    @choice += 1
  }

  none
}

// Whether another town could do nothing more for the current order, whatever its prices.
fn Caravan.has_done(self, task: Task) -> Bool {
  match task {
    :buy(purchase) => @units_wanted(purchase) == 0 or @coins == 0
    :sell(sale) => @hold[sale.good] == 0
    :visit => false
  }
}

fn Caravan.units_wanted(self, purchase: Purchase) -> Units {
  bought = @log.sum(entry => Int(entry.units_bought_for(@order)))
  min(purchase.units - bought, @plan.load - @hold.sum())
}

fn Caravan.trade(edit self, here: TownId, today: Day, edit market: Market) {
  require @order < @plan.orders.size
  claim @log.last() is some(entry) and @log == old @log + [entry] and entry.is_priced_by(old market)

  event: Event = match @plan.orders[@order].task {
    :buy(purchase) => {
      deal = market.buy(purchase.good, @units_wanted(purchase), purchase.max_price, @coins)
      @coins -= deal.coins
      @hold[purchase.good] += deal.units
      :bought(purchase.good, deal)
    }
    :sell(sale) => {
      deal = market.sell(sale.good, @hold[sale.good], sale.min_price)
      @coins += deal.coins
      @hold[sale.good] -= deal.units
      :sold(sale.good, deal)
    }
    :visit => :visited
  }

  @log.push(Entry { day: today, order: @order, town: here, event })
}
