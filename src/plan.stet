// What a caravan sets out with on one trip. caravan.stet has a guide to the types of a caravan.
part plan_length, proofs/plan

import ./assets { Asset, Cargo, Load }
import ./atlas { Atlas, TownId }
import ./calendar { Day }
import ./market { Coins }
import ./news { Report }
import ./orders { Order }
import ./repeating { Repeat, Series }

// What a merchant chooses for a caravan. It ignores a report that's more than `trust_days` old.
pub data Dispatch {
  purse: Coins,
  cargo: Cargo,
  orders: List<Order>,
  trust_days: Day?,
  repeat: Repeat? = none,
}

// That, and what the game adds to it, for one trip.
pub data Plan {
  owner: Text,
  number: Size,
  home: TownId,
  leaves_on: Day,
  load: Load,
  purse: Coins,
  cargo: Cargo,
  orders: List<Order>,
  trust_days: Day?,
  series: Series? = none,
} where cargo.sum() <= load and purse <= (series?.first_purse else purse)

// How much of an asset of `owner`'s this caravan left home with.
pub spec fn Plan.took(self, owner: Str, asset: Asset) -> Int {
  if @owner != owner { return 0 }
  match asset {
    :coins => @purse
    :good(good) => @cargo[good]
  }
}

// Whether this is the same caravan's next trip, on the same terms and within their limits.
pub spec fn Plan.follows(self, last: Plan) -> Bool {
  @series is some(series)
    and last.series is some(earlier)
    and series.repeat == earlier.repeat
    and series.first_purse == earlier.first_purse
    and series.trip == earlier.trip + 1
    and series.trip <= earlier.repeat.trips
    and @purse <= earlier.first_purse
    and @owner == last.owner
    and @number == last.number
    and @home == last.home
    and @load == last.load
    and @orders == last.orders
    and @trust_days == last.trust_days
}

pub fn Plan.trusts(self, report: Report, today: Day) -> Bool {
  // Otherwise a repeating caravan's own last sale could put it off a market for good.
  if @series?.last_return is some(returned_on) and report.day <= returned_on { return false }
  today - report.day <= (@trust_days else return true)
}
