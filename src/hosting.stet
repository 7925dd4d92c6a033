// The routes for setting out a game, and for looking at its map.
import codec
import error
import json { Json }
import server/http { Created, Request, Response, SignedIn }
import server/verbs { Verbs }
import ./atlas { Atlas, GoodNames, Name, Road, RoadDays, TownNames, find_town, max_towns }
import ./calendar { Calendar, DayLength }
import ./game { Game, Title }
import ./state { database }

pub fn add_routes(edit router: http.Router<Text>) {
  router.write("POST /games", open)
  router.read("GET /games/:id", show)
}

data NewTown is Json { name: Name }
type NewTowns = List<NewTown> where 2 <= it.size <= max_towns

data NamedRoad is Json { from: Name, to: Name, days: RoadDays }
type NamedRoads = List<NamedRoad> where it.size <= max_towns * (max_towns - 1) / 2

data NewGame is Json {
  title: Title,
  seconds_per_day: DayLength = 600,
  goods: GoodNames,
  towns: NewTowns,
  roads: NamedRoads,
}

fn NewGame.to_atlas(self) -> Atlas {
  towns: TownNames = @towns.map(town => town.name)
  var roads = List<Road>()
  for i, road in @roads {
    from = find_town(towns, "roads[{i}].from", road.from)
    to = find_town(towns, "roads[{i}].to", road.to)
    roads.push(Road { from, to, days: road.days })
  }

  Atlas(towns, @goods, roads)
}

data GameView is Json {
  id: Text,
  title: Text,
  opened_at: Moment,
  seconds_per_day: Int,
  goods: List<Name>,
  towns: List<Name>,
  roads: List<NamedRoad>,
}

fn view_of(id: Str, game: Game) -> GameView {
  towns = game.atlas.towns
  GameView {
    id,
    title: game.title,
    opened_at: game.calendar.opened_at,
    seconds_per_day: game.calendar.seconds_per_day,
    goods: game.atlas.goods,
    towns,
    roads: game.atlas.roads.map(road => {
      NamedRoad { from: towns[road.from], to: towns[road.to], days: road.days }
    }),
  }
}

fn open(caller: SignedIn<Text>, request: Request, new: NewGame) -> Response {
  atlas = new.to_atlas()

  // The id is also the invitation, so it's wholly random.
  id = codec.hex(Random.bytes(16))
  database.write(request, caller, (state, tx) => {
    calendar = Calendar { opened_at: tx.now, seconds_per_day: new.seconds_per_day }
    game = Game(new.title, tx.user_id, calendar, atlas)
    state.games.insert(id, game)
    Created(view_of(id, game)).respond()
  })
}

fn show(_: SignedIn<Text>, request: Request, id: Str) -> GameView {
  database.read(request, state => error.found(state.games.read(id, game => view_of(id, game))))
}
