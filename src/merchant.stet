// What a player has at home, and how it goes out with a caravan and comes back.
import error
import server/store
import ./assets { Asset, Cargo }
import ./atlas { TownId, max_goods }
import ./caravan { Caravan }
import ./market { Coins }
import ./plan { Plan }

pub type Merchant {
  pub readonly home: TownId,
  pub readonly coins: Coins,
  pub readonly warehouse: [Size; max_goods] = [0; max_goods],  // the units of each good
  pub readonly profit: Int = 0,                                // in coins, over all finished trips

  // The units of each good that were bought, less those that were sold, over all finished trips.
  pub readonly goods_gained: [Int; max_goods] = [0; max_goods],

  pub readonly caravans_dispatched: Size = 0,  // which is the latest one's number
  pub readonly caravans_refunded: Size = 0,    // those that were stopped while they waited at home
  pub readonly trips_ended: Size = 0,          // which is the latest one's position in the logs
  pub readonly trips_repeated: Size = 0,       // of those, the ones whose caravan was sent again

  // The numbers of the caravans whose current trip is to be their last. The order waits for them
  // here.
  pub readonly stopping: List<Size> = [],
}
  // A merchant who could move would see a second market.
  claim every method { @home == old @home }

pub Merchant is store.Row {
  caravans_dispatched as "dispatched"
  caravans_refunded as "refunded"
  trips_ended as "returned"
  trips_repeated as "repeated"
}

pub fn Merchant.new(home: TownId, coins: Coins) -> Merchant { Merchant { home, coins } }

pub fn Merchant.caravans_out(self) -> Int {
  @caravans_dispatched - @caravans_refunded - @caravans_back_for_good()
}

// A caravan counts as out between its trips. So one is back for good for each trip that has ended
// and wasn't repeated.
fn Merchant.caravans_back_for_good(self) -> Int { @trips_ended - @trips_repeated }

pub spec fn Merchant.has_at_home(self, asset: Asset) -> Int {
  match asset {
    :coins => @coins
    :good(good) => @warehouse[good]
  }
}

// Over all finished trips.
pub spec fn Merchant.has_gained(self, asset: Asset) -> Int {
  match asset {
    :coins => @profit
    :good(good) => @goods_gained[good]
  }
}

pub spec fn Merchant.can_afford(self, purse: Int, cargo: Cargo) -> Bool {
  purse <= @coins and every good in 0..max_goods { cargo[good] <= @warehouse[good] }
}

pub spec fn Merchant.has_paid(self, was: Merchant, purse: Int, cargo: Cargo) -> Bool {
  @coins == was.coins - purse
    and every good in 0..max_goods { @warehouse[good] == was.warehouse[good] - cargo[good] }
}

// Takes out the coins and goods that a caravan leaves with, or fails with 409.
pub fn Merchant.outfit(edit self, purse: Coins, cargo: Cargo) {
  claim succeeds == (old self).can_afford(purse, cargo)
  claim if fails { identical(self, old self) }
  claim if succeeds { @has_paid(old self, purse, cargo) }

  if purse > @coins {
    fail error.conflict("you have only {@coins} coins", code: "too_few_coins")
  }

  for good, units in cargo {
    if units > @warehouse[good] {
      fail error.conflict("your warehouse doesn't have that cargo", code: "too_few_goods")
    }
  }

  @coins -= purse
  for good, units in cargo { @warehouse[good] -= units }
  @caravans_dispatched += 1
}

// Takes in all that a caravan has brought home, but for what it keeps for its `next` trip.
pub fn Merchant.unload(edit self, caravan: Caravan, next: Plan?) {
  proved require if next is some(plan) { plan.owner == caravan.plan.owner }
  claim @coins == old @coins + caravan.coins - (next?.purse else 0)
  claim @profit == old @profit + caravan.coins - caravan.plan.purse
  claim every good in 0..max_goods {
    @warehouse[good] == (old @warehouse)[good] + caravan.hold[good] - (next?.cargo[good] else 0)
      and @goods_gained[good]
        == (old @goods_gained)[good] + caravan.hold[good] - caravan.plan.cargo[good]
  }

  claim every asset: Asset {
    gain = caravan.has_gained(caravan.plan.owner, asset)
    @has_gained(asset) == (old self).has_gained(asset) + gain
      and @has_at_home(asset) + (next?.took(caravan.plan.owner, asset) else 0)
        == (old self).has_at_home(asset) + caravan.plan.took(caravan.plan.owner, asset) + gain
  }

  @coins += caravan.coins - (next?.purse else 0)
  @profit += caravan.profit()
  for good, units in caravan.hold {
    @warehouse[good] += units - (next?.cargo[good] else 0)
    @goods_gained[good] += caravan.units_gained(good)
  }

  @trips_ended += 1
  if next is not none { @trips_repeated += 1 }
  @stopping.retain(number => number != caravan.plan.number)
}

pub fn Merchant.stop_on_return(edit self, number: Size) { @stopping.push_unique(number) }

// Takes back the coins and goods of a caravan that won't set out after all.
pub fn Merchant.refund(edit self, purse: Coins, cargo: Cargo) {
  claim (old self).has_paid(self, purse, cargo)

  @coins += purse
  for good, units in cargo { @warehouse[good] += units }
  @caravans_refunded += 1
}
