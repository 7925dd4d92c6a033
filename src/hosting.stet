// The routes that open, list, show and end games, and list their invitations.
import codec
import error
import json { Json }
import server/http { Created, Request, Response, SignedIn }
import server/verbs { Verbs }
import ./assets { Load }
import ./atlas {
  Atlas, GoodNames, Name, Road, RoadDays, TownNames, find_good, find_town, max_goods, max_towns,
}
import ./calendar { Calendar, DayLength }
import ./game { Game, Setup, StartingCoins, Title }
import ./market { Market, Recovery, Step, Terms, UsualPrice, UsualStock }
import ./state { database }
import ./world { World }

pub fn add_routes(edit router: http.Router<Text>) {
  // The largest map, with the longest names, needs more room than any other request.
  router.with(http.Options { max_body: 1 << 20 }, group => group.write("POST /games", open))
  router.read("GET /games", list)
  router.read("GET /games/:id", show)
  router.read("GET /games/:id/invitations", list_invitations)
  router.write("DELETE /games/:id", end)
}

fn is_readable(name: Str) -> Bool {
  not name.is_blank() and not name.chars.any(character => Int(character) is 0..=0x1f | 0x7f..=0x9f)
}

// Only a new game's names have to be readable. A saved game may have others, and requests use
// those.
type NewTitle = Title where is_readable(it), "can't be blank or have a control character"
type NewName = Name where is_readable(it), "can't be blank or have a control character"
type NewGoods = List<NewName> where 1 <= it.size <= max_goods

data NewStall is Json {
  stock: UsualStock,
  price: UsualPrice,
  step: Step = 1,
  recovery: Recovery = 1,
}

data NewTown is Json { name: NewName, market: Map<Text, NewStall> = Map() }
type NewTowns = List<NewTown> where 2 <= it.size <= max_towns

pub data NamedRoad is Json { from: Name, to: Name, days: RoadDays }
type NamedRoads = List<NamedRoad> where it.size <= max_towns * (max_towns - 1) / 2

type InvitationCount = Int where 1 <= it <= 40

data NewGame is Json {
  title: NewTitle,
  seconds_per_day: DayLength = 600,
  starting_coins: StartingCoins = 1000,
  caravan_load: Load = 20,
  invitations: InvitationCount? = none,
  goods: NewGoods,
  towns: NewTowns,
  roads: NamedRoads,
}

fn NewGame.to_atlas(self) -> Atlas {
  towns: TownNames = @towns.map(town => town.name)
  var roads = List<Road>()
  for i, road in @roads {
    from = find_town(towns, "roads[{i}].from", road.from)
    to = find_town(towns, "roads[{i}].to", road.to)
    roads.push(Road { from, to, days: road.days })
  }

  Atlas(towns, @goods, roads)
}

fn NewGame.to_markets(self) -> List<Market> {
  goods: GoodNames = copy @goods
  var markets = List<Market>()
  for i, town in @towns {
    markets.push(Market(Map.of_pairs(town.market.map((good, stall) => {
      NewStall { stock, price, step, recovery } = stall
      (find_good(goods, "towns[{i}].market", good), Terms { stock, price, step, recovery })
    }))))
  }

  markets
}

// It has nothing about the markets, even for the host.
pub data GameView is Json {
  id: Text,
  title: Text,
  opened_at: Moment,
  seconds_per_day: Int,
  starting_coins: Int,
  caravan_load: Int,
  goods: List<Name>,
  towns: List<Name>,
  roads: List<NamedRoad>,
}

pub fn view_of(id: Str, game: Game) -> GameView {
  setup = game.setup
  atlas = game.atlas()
  towns = atlas.towns
  GameView {
    id,
    title: setup.title,
    opened_at: setup.calendar.opened_at,
    seconds_per_day: setup.calendar.seconds_per_day,
    starting_coins: setup.starting_coins,
    caravan_load: setup.caravan_load,
    goods: atlas.goods,
    towns,
    roads: atlas.roads.map(road => {
      NamedRoad { from: towns[road.from], to: towns[road.to], days: road.days }
    }),
  }
}

// A game's id is all that it takes to join an open game, so it's as hard to guess as an invitation.
fn random_code() -> Text { codec.hex(Random.bytes(16)) }

fn new_invitations(count: InvitationCount) -> Set<Text> {
  claim result.size == count

  var codes = Set<Text>()
  while codes.size < count { codes.add(random_code()) }
  codes
}

fn open(caller: SignedIn<Text>, request: Request, new: NewGame) -> Response {
  world = World(new.to_atlas(), new.to_markets())
  id = random_code()
  invitations = new.invitations.map(new_invitations)
  database.write(request, caller, (state, tx) => {
    setup = Setup {
      title: new.title,
      host: tx.user_id,
      calendar: Calendar { opened_at: tx.now, seconds_per_day: new.seconds_per_day },
      starting_coins: new.starting_coins,
      caravan_load: new.caravan_load,
    }

    game = Game(setup, world, invitations)
    state.games.insert(id, game)
    Created(view_of(id, game)).respond()
  })
}

fn show(_: SignedIn<Text>, request: Request, id: Str) -> GameView {
  database.read(request, state => error.found(state.games.read(id, game => view_of(id, game))))
}

data InvitationList is Json { unused: List<Text> }

fn list_invitations(caller: SignedIn<Text>, request: Request, id: Str) -> InvitationList {
  database.read(request, state => {
    unused = error.found(state.games.read(id, game => game.unused_invitations(caller.id)))
    InvitationList { unused }
  })
}

data ListedGame is Json { id: Text, title: Text, hosting: Bool, playing: Bool }
data GameList is Json { games: List<ListedGame> }

// The quotas keep this short enough for one page.
fn list(caller: SignedIn<Text>, request: Request) -> GameList {
  database.read(request, state => {
    hosted = Set.of(state.games.all_with_key(it => it.host, caller.id).keys())
    joined = Set.of(state.games.all_with_key(it => it.player, caller.id).keys())
    games = hosted.union(joined).map(id => {
      title = state.games.read(id, game => game.setup.title) else panic("it's in an index")
      ListedGame { id, title, hosting: hosted.has(id), playing: joined.has(id) }
    })

    GameList { games: games.sorted_by(game => game.title[..]) }
  })
}

fn end(caller: SignedIn<Text>, request: Request, id: Str) -> Response {
  database.write(request, caller, (state, tx) => {
    host = error.found(state.games.read(id, game => game.setup.host))
    if host != tx.user_id {
      fail error.forbidden("only the host can end a game", code: "not_host")
    }

    state.end_game(id)
    http.empty(204)
  })
}
