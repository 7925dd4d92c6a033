// The games that scenes open. These types have no bounds, so a scene can send what's out of range.
import json { Json }

pub data Stall { stock: Int, price: Int, step: Int? = none, recovery: Int? = none }
pub data Town { name: Text, market: Map<Text, Stall> = Map() }
pub data Road { from: Text, to: Text, days: Int }

// The body of POST /games. A field that's none is left out.
pub data GameBody is Json {
  title: Text,
  seconds_per_day: Int? = none,
  starting_coins: Int? = none,
  caravan_load: Int? = none,
  invitations: Int? = none,
  goods: List<Text> = ["salt"],
  towns: List<Town>,
  roads: List<Road>,
}

pub fn salt_town(name: Str, salt: Stall) -> Town {
  Town { name, market: Map.of_pairs([(Text("salt"), salt)]) }
}

pub fn road(from: Str, to: Str, days: Int) -> Road { Road { from, to, days } }

pub fn GameBody.with_salt_in(self, name: Str, change: fn(edit Stall)) -> GameBody {
  var changed = copy self
  edit town = changed.towns.first_where(it => it.name == name) else panic("there's no such town")
  change(edit town.market["salt"])
  changed
}

// Brine --2-- Ford --3-- Hill, and a day lasts a minute. Only Hill trades wool.
pub fn salt_road(title: Str = "Salt Road", hill: Str = "Hill", wool: Str = "wool") -> GameBody {
  var last_town = salt_town(hill, Stall { stock: 0, price: 30 })
  last_town.market[wool] = Stall { stock: 9, price: 5 }
  GameBody {
    title,
    seconds_per_day: 60,
    starting_coins: 200,
    caravan_load: 10,
    goods: ["salt", wool],
    towns: [
      salt_town("Brine", Stall { stock: 50, price: 10 }),
      salt_town("Ford", Stall { stock: 50, price: 20, recovery: 0 }),
      last_town,
    ],
    roads: [road("Brine", "Ford", 2), road("Ford", hill, 3)],
  }
}

// A --2-- B --2-- C, and a day lasts a second.
pub fn three_towns() -> GameBody {
  GameBody {
    title: "Three towns",
    seconds_per_day: 1,
    towns: [
      salt_town("A", Stall { stock: 10, price: 20 }),
      salt_town("B", Stall { stock: 10, price: 10 }),
      salt_town("C", Stall { stock: 10, price: 5 }),
    ],
    roads: [road("A", "B", 2), road("B", "C", 2)],
  }
}

// A --2-- B --4-- C, and a day lasts a second.
pub fn salt_coast() -> GameBody {
  GameBody {
    title: "Salt Coast",
    seconds_per_day: 1,
    towns: [
      salt_town("A", Stall { stock: 50, price: 10, recovery: 10 }),
      salt_town("B", Stall { stock: 10, price: 30, recovery: 1 }),
      salt_town("C", Stall { stock: 50, price: 10, recovery: 10 }),
    ],
    roads: [road("A", "B", 2), road("B", "C", 4)],
  }
}

// B's stock never recovers.
pub fn dry_coast() -> GameBody { salt_coast().with_salt_in("B", salt => salt.recovery = 0) }

// The same roads, but salt sells best in B, and each unit moves C's price by two.
pub fn steep_coast() -> GameBody {
  GameBody {
    ..salt_coast(),
    towns: [
      salt_town("A", Stall { stock: 50, price: 10 }),
      salt_town("B", Stall { stock: 10, price: 40 }),
      salt_town("C", Stall { stock: 10, price: 30, step: 2 }),
    ],
  }
}
