fn atlas_of(town_count: Int, roads: [(TownId, TownId, RoadDays)]) -> Atlas {
  towns = List.filled_by(town_count, i => Name("town {i}"))
  Atlas(towns, ["salt"], roads.map(((from, to, days)) => Road { from, to, days }))
}

test "a caravan goes round when the direct road is slower" {
  atlas = atlas_of(3, [(0, 2, 9), (0, 1, 2), (2, 1, 3)])
  expect atlas.distance(0, 2) == 5 and atlas.next_town(0, 2) == 1 and atlas.next_town(2, 0) == 1
}

test "the longest possible way still counts as connected" {
  line = List.filled_by(31, i => (TownId(i), TownId(i + 1), RoadDays(100)))
  expect atlas_of(32, line).distance(0, 31) == 3100
}

test "a map with an island, a loop, twin roads or twin names is refused" {
  expect atlas_of(3, [(0, 1, 1)]) fails error.Error { status: 400, .. }
  expect atlas_of(2, [(0, 1, 1), (1, 1, 1)]) fails error.Error { status: 400, .. }
  expect atlas_of(2, [(0, 1, 1), (1, 0, 2)]) fails error.Error { status: 400, .. }
  road = Road { from: 0, to: 1, days: 1 }
  expect Atlas(["Ford", "ford"], ["salt"], [road]) fails error.Error { status: 400, .. }
  expect Atlas(["Ford", "Hill"], ["salt", "salt"], [road]) fails error.Error { status: 400, .. }
}

// Tries every way that visits no town twice.
fn slow_distance(roads: [Road], from: TownId, to: TownId, seen: [TownId]) -> Int? {
  if from == to { return 0 }
  ways = roads.filter_map(road => {
    if road.from != from and road.to != from { return none }
    next = if road.from == from { road.to } else { road.from }
    if seen.has(next) { return none }
    some(road.days + try slow_distance(roads, next, to, seen + [from]))
  })

  ways.min()
}

test "distances are those of the quickest ways" (ring: [RoadDays; 5], chords: [RoadDays?; 5]) {
  var roads = List<(TownId, TownId, RoadDays)>()
  for town in 0..5 {
    roads.push((town, (town + 1) % 5, ring[town]))
    if chords[town] is some(days) { roads.push((town, (town + 2) % 5, days)) }
  }

  atlas = atlas_of(5, roads)
  for from in 0..5 {
    for to in 0..5 {
      expect slow_distance(atlas.roads, from, to, []) == some(atlas.distance(from, to))
      if from != to { expect atlas.next_town(from, to) != from }
    }
  }
}
