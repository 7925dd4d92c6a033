// A caravan's orders as a player writes them, with the names of towns and goods.
import json { Json }
import ./atlas { Atlas, Name, find_good, find_town, max_goods }
import ./calendar { Day }
import ./market { Coins, Price, Units }
import ./orders { Cargo, Dispatch, Load, Order, Purchase, Sale, Task, max_choices, max_orders }

pub type Choices = List<Name> where 1 <= it.size <= max_choices

pub data Buy { good: Name, units: Load, max_price: Price, towns: Choices }
pub data Sell { good: Name, min_price: Price, towns: Choices }
pub data Visit { towns: Choices }

pub type NamedOrder = buy(Buy) | sell(Sell) | visit(Visit)
pub NamedOrder is Json { tag = :member("do") }

pub type NamedOrders = List<NamedOrder> where 1 <= it.size <= max_orders

pub data NewCaravan is Json {
  purse: Coins = 0,
  cargo: Map<Text, Units> = Map(),
  trust_days: Day?,
  orders: NamedOrders,
}

// Fails with 400 at a name that the game doesn't have.
pub fn NewCaravan.resolve(self, atlas: Atlas) -> Dispatch {
  var cargo: Cargo = [0; max_goods], orders = List<Order>()
  for good, units in @cargo { cargo[find_good(atlas.goods, "cargo", good)] = units }
  for i, order in @orders { orders.push(order.resolve(atlas, "orders[{i}]")) }
  Dispatch { purse: @purse, cargo, orders, trust_days: @trust_days }
}

fn NamedOrder.resolve(self, atlas: Atlas, field: Str) -> Order {
  task: Task = match self {
    :buy(Buy { good, units, max_price, .. }) =>
      :buy(Purchase { good: find_good(atlas.goods, "{field}.good", good), units, max_price })
    :sell(Sell { good, min_price, .. }) =>
      :sell(Sale { good: find_good(atlas.goods, "{field}.good", good), min_price })
    :visit(_) => :visit
  }

  names = match self {
    :buy(Buy { towns, .. }) | :sell(Sell { towns, .. }) | :visit(Visit { towns }) => towns
  }

  Order { task, towns: names.map(name => find_town(atlas.towns, "{field}.towns", name)) }
}

pub fn name_order(atlas: Atlas, order: Order) -> NamedOrder {
  towns: Choices = order.towns.map(town => atlas.towns[town])
  match order.task {
    :buy(Purchase { good, units, max_price }) =>
      :buy(Buy { good: atlas.goods[good], units, max_price, towns })
    :sell(Sale { good, min_price }) => :sell(Sell { good: atlas.goods[good], min_price, towns })
    :visit => :visit(Visit { towns })
  }
}
