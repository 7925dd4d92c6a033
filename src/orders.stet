// What a merchant tells a caravan to do, and how a report can change its mind.
import ./atlas { Atlas, GoodId, TownId, max_goods }
import ./calendar { Day }
import ./market { Coins, Price, Units }
import ./news { Report }

pub type Load = Int where 1 <= it <= 1000

// The units of each good.
pub type Cargo = [Units; max_goods]

pub data Purchase { good: GoodId, units: Load, max_price: Price }
pub data Sale { good: GoodId, min_price: Price }
pub type Task = buy(Purchase) | sell(Sale) | visit

pub const max_orders = 10
pub const max_choices = 5

// The first town is the destination, and the others are its fallbacks. The caravan tries them in
// turn until the task is done.
pub data Order { task: Task, towns: List<TownId> }

pub type TripCount = Int where 1 <= it <= 100
pub type MostTrips = Int where 2 <= it <= 100
pub type RestDays = Int where 0 <= it <= 1000

// A player sends this, and is shown it, just as it is.
pub data Repeat { trips: MostTrips, rest_days: RestDays = 0, give_up_after: TripCount? = none }

// How far a repeating caravan has got, as of the start of a trip.
pub data Series {
  repeat: Repeat,
  first_purse: Coins,
  trip: TripCount = 1,
  last_return: Day? = none,
  profit_so_far: Int = 0,
  bad_trips: Size = 0,  // how many of the latest, in a row, made no profit
} where trip <= repeat.trips

// What a merchant chooses for a caravan. It ignores a report that's more than `trust_days` old.
pub data Dispatch {
  purse: Coins,
  cargo: Cargo,
  orders: List<Order>,
  trust_days: Day?,
  repeat: Repeat? = none,
}

// That, and what the game adds to it, for one trip.
pub data Plan {
  owner: Text,
  number: Size,
  home: TownId,
  leaves_on: Day,
  load: Load,
  purse: Coins,
  cargo: Cargo,
  orders: List<Order>,
  trust_days: Day?,
  series: Series? = none,
} where cargo.sum() <= load and purse <= (series?.first_purse else purse)

pub type Asset = coins | good(GoodId)

// How much of an asset of `owner`'s this caravan left home with.
pub spec fn Plan.took(self, owner: Str, asset: Asset) -> Int {
  if @owner != owner { return 0 }
  match asset {
    :coins => @purse
    :good(good) => @cargo[good]
  }
}

// Whether this is the same caravan's next trip, on the same terms and within their limits.
pub spec fn Plan.follows(self, last: Plan) -> Bool {
  @series is some(series)
    and last.series is some(earlier)
    and series.repeat == earlier.repeat
    and series.first_purse == earlier.first_purse
    and series.trip == earlier.trip + 1
    and series.trip <= earlier.repeat.trips
    and @purse <= earlier.first_purse
    and @owner == last.owner
    and @number == last.number
    and @home == last.home
    and @load == last.load
    and @orders == last.orders
    and @trust_days == last.trust_days
}

// The days that it takes to go from `here` through its towns in turn, and then home. It begins at
// town number `choice` of order number `order`.
pub spec fn Plan.days_left(self, atlas: Atlas, here: TownId, order: Int, choice: Int) -> Int {
  decreases (max(@orders.size - order, 0), max((@orders.get(order)?.towns.size else 0) - choice, 0))
  claim result >= atlas.distance(here, @home)

  current = @orders.get(order) else return atlas.distance(here, @home)
  next = current.towns.get(choice) else return @days_left(atlas, here, order + 1, 0)
  atlas.distance(here, next) + @days_left(atlas, next, order, choice + 1)
}

pub proof fn no_detour_is_quicker(
  plan: Plan,
  atlas: Atlas,
  here: TownId,
  via: TownId,
  order: Int,
  choice: Int,
) {
  claim plan.days_left(atlas, here, order, choice)
    <= atlas.distance(here, via) + plan.days_left(atlas, via, order, choice)

  if 0 <= order < plan.orders.size { no_detour_is_quicker(plan, atlas, here, via, order + 1, 0) }
}

// That goes for one town, and for the rest of an order.
pub proof fn dropping_is_no_slower(
  plan: Plan,
  atlas: Atlas,
  here: TownId,
  order: Int,
  choice: Int,
) {
  require 0 <= order < plan.orders.size and 0 <= choice
  decreases max(plan.orders[order].towns.size - choice, 0)
  claim plan.days_left(atlas, here, order, choice + 1) <= plan.days_left(atlas, here, order, choice)
  claim plan.days_left(atlas, here, order + 1, 0) <= plan.days_left(atlas, here, order, choice)

  next = plan.orders[order].towns.get(choice) else return
  no_detour_is_quicker(plan, atlas, here, next, order, choice + 1)
  dropping_is_no_slower(plan, atlas, here, order, choice + 1)
}

pub fn Plan.days_from_home(self, atlas: Atlas, order: Size, choice: Size) -> Int {
  claim result == @days_left(atlas, @home, order, choice)

  spec total = @days_left(atlas, @home, order, choice)
  var days = 0, here = @home
  for i in order..@orders.size {
    invariant days + @days_left(atlas, here, i, if i == order { choice } else { 0 }) == total

    towns = @orders[i].towns
    first = if i == order { choice } else { 0 }
    for j in first..towns.size {
      invariant days + @days_left(atlas, here, i, j) == total

      days += atlas.distance(here, towns[j])
      here = towns[j]
    }
  }

  days + atlas.distance(here, @home)
}

// The day that the trip ends if it drops none of its towns.
pub fn Plan.first_back_by(self, atlas: Atlas) -> Day { @leaves_on + @days_from_home(atlas, 0, 0) }

pub fn Plan.trusts(self, report: Report, today: Day) -> Bool {
  // Otherwise a repeating caravan's own last sale could put it off a market for good.
  if @series?.last_return is some(returned_on) and report.day <= returned_on { return false }
  today - report.day <= (@trust_days else return true)
}

// Whether, by this report, not even one unit could be traded by a caravan that has `coins`.
pub fn Task.is_hopeless(self, report: Report, coins: Coins) -> Bool {
  match self {
    :buy(purchase) => {
      price = report.quotes.get(purchase.good)?.buy_at else return true
      price > purchase.max_price or price > coins
    }
    :sell(sale) => {
      price = report.quotes.get(sale.good)?.sell_at else return true
      price < sale.min_price
    }
    :visit => false
  }
}
