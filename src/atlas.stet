// The part of a game that everybody knows: the towns, the goods and the roads. It has no prices.
import error
import unicode
import server/store

pub const max_towns = 32
pub const max_goods = 12
pub const longest_road = 100  // in days

// Positions in an Atlas's lists of names.
pub type TownId = Int where 0 <= it < max_towns
pub type GoodId = Int where 0 <= it < max_goods

pub type Name = Text where 1 <= it.char_count() <= 40
pub type TownNames = List<Name> where 2 <= it.size <= max_towns
pub type GoodNames = List<Name> where 1 <= it.size <= max_goods

pub type RoadDays = Int where 1 <= it <= longest_road

// A road can be traveled both ways.
pub data Road { from: TownId, to: TownId, days: RoadDays }

pub fn Road.joins(self, a: TownId, b: TownId) -> Bool {
  (@from == a and @to == b) or (@from == b and @to == a)
}

const unreachable = max_towns * longest_road

pub type Distance = Int where 0 <= it <= unreachable

// The days that the quickest way between each two towns takes. No detour is quicker, which is what
// the proof that no news outruns a caravan rests on.
data Distances { days: [[Distance; max_towns]; max_towns] }
  where every a in 0..max_towns {
    days[a][a] == 0 and every b in 0..max_towns {
      days[a][b] == days[b][a] and every c in 0..max_towns { days[a][c] <= days[a][b] + days[b][c] }
    }
  }

pub type Atlas {
  pub readonly towns: TownNames,
  pub readonly goods: GoodNames,
  pub readonly roads: List<Road>,
  distances: Distances,
}

pub Atlas is store.Row

// Fails with 400 unless the names differ, and the roads connect every town.
pub fn Atlas.new(take towns: TownNames, take goods: GoodNames, take roads: List<Road>) -> Atlas {
  require every road in roads { road.from < towns.size and road.to < towns.size }

  error.check(are_distinct(towns), "two towns have the same name")
  error.check(are_distinct(goods), "two goods have the same name")
  for road in roads {
    error.check(road.from != road.to, "a road has to join two different towns")
    twins = roads.count(other => other.joins(road.from, road.to))
    error.check(twins == 1, "two roads join the same towns")
  }

  distances = quickest_ways(roads)
  for town in 0..towns.size {
    error.check(distances.days[0][town] < unreachable, "the roads have to connect every town")
  }

  Atlas { towns, goods, roads, distances }
}

fn are_distinct(names: [Name]) -> Bool {
  Set.of(names.map(name => unicode.name_key(name))).size == names.size
}

// This is the Floyd-Warshall algorithm.
fn quickest_ways(roads: [Road]) -> Distances {
  var days: [[Distance; max_towns]; max_towns] = [[unreachable; max_towns]; max_towns]
  for town in 0..max_towns { days[town][town] = 0 }
  for road in roads {
    days[road.from][road.to] = road.days
    days[road.to][road.from] = road.days
  }

  for via in 0..max_towns {
    for a in 0..max_towns {
      for b in 0..max_towns { days[a][b] = min(days[a][b], days[a][via] + days[via][b]) }
    }
  }

  Distances { days }
}

pub fn Atlas.distance(self, from: TownId, to: TownId) -> Distance { @distances.days[from][to] }

// Returns the first town on the quickest way to `goal`. Of two ways that tie, it takes the one
// whose first road the host listed first.
pub fn Atlas.next_town(self, from: TownId, goal: TownId) -> TownId {
  require from != goal
  claim @roads.any(road => road.joins(from, result) and road.days == @distance(from, result))
  claim @distance(from, result) + @distance(result, goal) == @distance(from, goal)

  for road in @roads {
    next = if road.from == from { road.to } else { road.from }
    if road.joins(from, next)
        and road.days == @distance(from, next)
        and road.days + @distance(next, goal) == @distance(from, goal) {
      return next
    }
  }

  panic("the roads connect every town")
}

// Finds a name that a request gave in `field`, or fails with 400.
pub fn find_town(towns: TownNames, field: Str, name: Str) -> TownId {
  claim succeeds == towns.any(town => town == name)
  claim if succeeds { result < towns.size and towns[result] == name }

  error.check_field(field, towns.find_where(town => town == name), "isn't one of the game's towns")
}

pub fn find_good(goods: GoodNames, field: Str, name: Str) -> GoodId {
  claim succeeds == goods.any(good => good == name)
  claim if succeeds { result < goods.size and goods[result] == name }

  error.check_field(field, goods.find_where(good => good == name), "isn't one of the game's goods")
}
