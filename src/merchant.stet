// What a player has at home.
import server/store
import ./atlas { TownId, max_goods }
import ./market { Coins }

pub type Merchant {
  pub readonly home: TownId,
  pub readonly coins: Coins,
  pub readonly warehouse: [Size; max_goods] = [0; max_goods],  // the units of each good
}

pub Merchant is store.Row

pub fn Merchant.new(home: TownId, coins: Coins) -> Merchant { Merchant { home, coins } }
