// The caravans that scenes dispatch.
import json { Json }

pub data Order {
  do: Text,
  good: Text? = none,
  units: Int? = none,
  max_price: Int? = none,
  min_price: Int? = none,
  towns: List<Text>,
}

pub data Repeat is Json { trips: Int?, rest_days: Int? = none, give_up_after: Int? = none }

// The body of POST /games/:id/caravans. A field that's none is left out.
pub data CaravanBody is Json {
  purse: Int? = none,
  cargo: Map<Text, Int>? = none,
  trust_days: Int? = none,
  repeat: Repeat? = none,
  orders: List<Order>,
}

pub fn buy(units: Int, good: Str, max_price: Int, take towns: List<Text>) -> Order {
  Order { do: "buy", good, units, max_price, towns }
}

pub fn sell(good: Str, min_price: Int, take towns: List<Text>) -> Order {
  Order { do: "sell", good, min_price, towns }
}

pub fn visit(take towns: List<Text>) -> Order { Order { do: "visit", towns } }

pub fn caravan(take orders: List<Order>, purse: Int? = none) -> CaravanBody {
  CaravanBody { purse, orders }
}

pub fn CaravanBody.carrying(self, units: Int, good: Str) -> CaravanBody {
  var cargo = @cargo else Map<Text, Int>()
  cargo[good] = units
  CaravanBody { ..self, cargo }
}

pub fn CaravanBody.repeating(
  self,
  trips: Int?,
  rest_days: Int? = none,
  give_up_after: Int? = none,
) -> CaravanBody {
  CaravanBody { ..self, repeat: Repeat { trips, rest_days, give_up_after } }
}

// Adds orders after those that it has.
pub fn CaravanBody.then(self, orders: [Order]) -> CaravanBody {
  CaravanBody { ..self, orders: @orders + orders }
}

// On the salt road, it leaves Brine on day 1, sells at Hill on day 6, and is back on day 11 with 75
// coins more.
pub fn salt_to_hill(max_price: Int = 14, min_price: Int = 15) -> CaravanBody {
  caravan([buy(5, "salt", max_price, ["Brine"]), sell("salt", min_price, ["Hill", "Ford"])], 100)
}

// From Brine, it's back at the next dawn with 2 salt. Three trips in a row pay 21, 23 and 25.
pub fn salt_at_home(purse: Int = 50) -> CaravanBody {
  caravan([buy(2, "salt", 14, ["Brine"])], purse)
}

// Six times from Brine to Hill and back, which is more arrivals than are run at one go.
pub fn long_tour() -> List<Order> { List.filled(3, visit(["Hill", "Brine", "Hill", "Brine"])) }

// On the salt coast, it's back in A four days after it leaves, with 75 coins more.
pub fn salt_run(
  take buy_in: List<Text> = ["A"],
  max_price: Int = 20,
  take sell_in: List<Text> = ["B"],
  min_price: Int = 25,
) -> CaravanBody {
  caravan([buy(5, "salt", max_price, buy_in), sell("salt", min_price, sell_in)], 100)
}

// The story of that run, if it's repeated three times with no rest and no rival.
pub const three_good_trips: List<Text> = [
  "1 to 5, bought 5 for 60, sold 5 for 135",
  "6 to 10, bought 5 for 60, sold 5 for 135",
  "11 to 15, bought 5 for 60, sold 5 for 135, finished",
]
