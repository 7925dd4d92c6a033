// A caravan's orders as a player writes them, with the names of towns and goods.
import json { Json }
import ./assets { Cargo, Load }
import ./atlas { Atlas, Name, TownId, find_good, find_town, max_goods }
import ./calendar { Day }
import ./market { Coins, Price, Units }
import ./orders { Order, Purchase, Sale, Task, max_choices, max_orders }
import ./plan { Dispatch }
import ./repeating { Repeat }

pub type Choices = List<Name> where 1 <= it.size <= max_choices

pub data Buy { good: Name, units: Load, max_price: Price, towns: Choices }
pub data Sell { good: Name, min_price: Price, towns: Choices }
pub data Visit { towns: Choices }

pub type NamedOrder = buy(Buy) | sell(Sell) | visit(Visit)
pub NamedOrder is Json { tag = :member("do") }

pub type NamedOrders = List<NamedOrder> where 1 <= it.size <= max_orders

pub data NewCaravan is Json {
  purse: Coins = 0,
  cargo: Map<Text, Units> = Map(),
  trust_days: Day?,
  orders: NamedOrders,
  repeat: Repeat?,
}

spec fn are_named(atlas: Atlas, towns: [TownId], names: [Name]) -> Bool {
  towns.size == names.size and every i, town in towns { atlas.towns.get(town) == some(names[i]) }
}

// Whether `order` has the task, the good, the limits and the towns that the player wrote.
spec fn NamedOrder.means(self, atlas: Atlas, order: Order) -> Bool {
  match self {
    :buy(named) => order.task is :buy(purchase)
      and atlas.goods.get(purchase.good) == some(named.good)
      and purchase.units == named.units
      and purchase.max_price == named.max_price
      and are_named(atlas, order.towns, named.towns)
    :sell(named) => order.task is :sell(sale)
      and atlas.goods.get(sale.good) == some(named.good)
      and sale.min_price == named.min_price
      and are_named(atlas, order.towns, named.towns)
    :visit(named) => order.task is :visit and are_named(atlas, order.towns, named.towns)
  }
}

// Whether `cargo` has the units of each good that's named, and none of any other.
spec fn is_loaded_as(atlas: Atlas, cargo: Cargo, named: Map<Text, Units>) -> Bool {
  (every name, units in named {
    any good, it in atlas.goods { it == name and cargo[good] == units }
  })
    and every good, units in cargo {
      units == 0 or (good < atlas.goods.size and named.get(atlas.goods[good]) == some(units))
    }
}

// Fails with 400 at a name that the game doesn't have.
pub fn NewCaravan.resolve(self, atlas: Atlas) -> Dispatch {
  claim if succeeds {
    result.purse == @purse and result.trust_days == @trust_days and result.repeat == @repeat
  }

  claim if succeeds { is_loaded_as(atlas, result.cargo, @cargo) }
  claim if succeeds {
    result.orders.size == @orders.size
      and every i, order in @orders { order.means(atlas, result.orders[i]) }
  }

  var cargo: Cargo = [0; max_goods], orders = List<Order>()
  for good, units in @cargo { cargo[find_good(atlas.goods, "cargo", good)] = units }
  for i, order in @orders { orders.push(order.resolve(atlas, "orders[{i}]")) }
  Dispatch { purse: @purse, cargo, orders, trust_days: @trust_days, repeat: @repeat }
}

fn NamedOrder.resolve(self, atlas: Atlas, field: Str) -> Order {
  claim if succeeds { @means(atlas, result) }

  task: Task = match self {
    :buy(Buy { good, units, max_price, .. }) =>
      :buy(Purchase { good: find_good(atlas.goods, "{field}.good", good), units, max_price })
    :sell(Sell { good, min_price, .. }) =>
      :sell(Sale { good: find_good(atlas.goods, "{field}.good", good), min_price })
    :visit(_) => :visit
  }

  names = match self {
    :buy(Buy { towns, .. }) | :sell(Sell { towns, .. }) | :visit(Visit { towns }) => towns
  }

  Order { task, towns: names.map(name => find_town(atlas.towns, "{field}.towns", name)) }
}

pub fn name_order(atlas: Atlas, order: Order) -> NamedOrder {
  claim result.means(atlas, order)

  towns: Choices = order.towns.map(town => atlas.towns[town])
  match order.task {
    :buy(Purchase { good, units, max_price }) =>
      :buy(Buy { good: atlas.goods[good], units, max_price, towns })
    :sell(Sale { good, min_price }) => :sell(Sell { good: atlas.goods[good], min_price, towns })
    :visit => :visit(Visit { towns })
  }
}
