// What a player has at home, and how it goes out with a caravan and comes back.
import error
import server/store
import ./atlas { TownId, max_goods }
import ./caravan { Caravan }
import ./market { Coins }
import ./orders { Asset, Cargo }

pub type Merchant {
  pub readonly home: TownId,
  pub readonly coins: Coins,
  pub readonly warehouse: [Size; max_goods] = [0; max_goods],  // the units of each good
  pub readonly profit: Int = 0,                                // in coins, over all finished trips
  pub readonly dispatched: Size = 0,
  pub readonly returned: Size = 0,

  // The units of each good that were bought, less those that were sold, over all finished trips.
  pub readonly goods_gained: [Int; max_goods] = [0; max_goods],
}
  // A merchant who could move would see a second market.
  claim every method { @home == old @home }

pub Merchant is store.Row

pub fn Merchant.new(home: TownId, coins: Coins) -> Merchant { Merchant { home, coins } }

pub spec fn Merchant.has_at_home(self, asset: Asset) -> Int {
  match asset {
    :coins => @coins
    :good(good) => @warehouse[good]
  }
}

// Over all finished trips.
pub spec fn Merchant.has_gained(self, asset: Asset) -> Int {
  match asset {
    :coins => @profit
    :good(good) => @goods_gained[good]
  }
}

pub spec fn Merchant.can_afford(self, purse: Int, cargo: Cargo) -> Bool {
  purse <= @coins and every good in 0..max_goods { cargo[good] <= @warehouse[good] }
}

pub spec fn Merchant.has_paid(self, was: Merchant, purse: Int, cargo: Cargo) -> Bool {
  @coins == was.coins - purse
    and every good in 0..max_goods { @warehouse[good] == was.warehouse[good] - cargo[good] }
}

// Takes out the coins and goods that a caravan leaves with, or fails with 409.
pub fn Merchant.outfit(edit self, purse: Coins, cargo: Cargo) {
  claim succeeds == (old self).can_afford(purse, cargo)
  claim if fails { identical(self, old self) }
  claim if succeeds { @has_paid(old self, purse, cargo) }

  if purse > @coins {
    fail error.conflict("you have only {@coins} coins", code: "too_few_coins")
  }

  for good, units in cargo {
    if units > @warehouse[good] {
      fail error.conflict("your warehouse doesn't have that cargo", code: "too_few_goods")
    }
  }

  @coins -= purse
  for good, units in cargo { @warehouse[good] -= units }
  @dispatched += 1
}

pub fn Merchant.unload(edit self, caravan: Caravan) {
  claim @coins == old @coins + caravan.coins
  claim @profit == old @profit + caravan.coins - caravan.plan.purse
  claim every good in 0..max_goods {
    @warehouse[good] == (old @warehouse)[good] + caravan.hold[good]
      and @goods_gained[good]
        == (old @goods_gained)[good] + caravan.hold[good] - caravan.plan.cargo[good]
  }

  claim every asset: Asset {
    gain = caravan.has_gained(caravan.plan.owner, asset)
    @has_gained(asset) == (old self).has_gained(asset) + gain
      and @has_at_home(asset)
        == (old self).has_at_home(asset) + caravan.plan.took(caravan.plan.owner, asset) + gain
  }

  @coins += caravan.coins
  @profit += caravan.profit()
  for good, units in caravan.hold {
    @warehouse[good] += units
    @goods_gained[good] += caravan.units_gained(good)
  }

  @returned += 1
}
