// What the scripts share: starting the built server, signing in, and the largest game.
import exec
import json { Json }
import settings
import tasks
import web

pub const town_count = 32
pub const good_count = 12
const player_count = 40
pub const caravans_each = 5

data Login is Json { name: Text, password: Text }
data Joined is Json { token: Text }

data Stall is Json { stock: Int, price: Int, step: Int, recovery: Int }
data Town is Json { name: Text, market: Map<Text, Stall> }
data Road is Json { from: Text, to: Text, days: Int }
data Opened is Json { id: Text }
data Invitations is Json { unused: List<Text> }

data Setup is Json {
  title: Text = "The largest game",
  seconds_per_day: Int = 1,
  starting_coins: Int = 1_000_000_000,
  caravan_load: Int = 1000,
  invitations: Int = player_count,
  goods: List<Text>,
  towns: List<Town>,
  roads: List<Road>,
}

pub data Order is Json {
  do: Text,
  towns: List<Text>,
  good: Text? = none,
  units: Int? = none,
  max_price: Int? = none,
  min_price: Int? = none,
}

pub data Repeat is Json { trips: Int }
pub data Dispatch is Json { purse: Int, orders: List<Order>, repeat: Repeat? = none }
pub data Sent is Json { number: Int, leaves_on: Int, back_by: Int, trip: Int? }
pub data Report is Json { town: Text }
pub data Home is Json { coins: Int, profit: Int, caravans_out: List<Sent>, news: List<Report> }

// It has 40 characters, most of which take four bytes.
pub fn long_name(n: Int) -> Text { "{"🐪".repeat(38)}{n.zero_pad(2)}" }

fn largest_setup() -> Setup {
  goods = List.filled_by(good_count, long_name)
  var towns = List<Town>(), roads = List<Road>()
  for town in 0..town_count {
    stall = Stall { stock: 10_000, price: 100_000 + 1000 * town, step: 1, recovery: 100 }
    towns.push(Town { name: long_name(town), market: Map.of(goods, good => (good, stall)) })
    for other in 0..town {
      roads.push(Road { from: long_name(other), to: long_name(town), days: 1 })
    }
  }

  Setup { goods, towns, roads }
}

// A tour of 30 towns, one way round or the other, with two full loads traded on the way.
pub fn tour(player: Int, caravan: Int) -> Dispatch {
  direction = if caravan % 2 == 0 { 1 } else { -1 }
  stops = List.filled_by(30, i => long_name((player + direction * (i + 1)).floor_mod(town_count)))
  good = long_name((player + caravan) % good_count)
  var orders = List<Order>()
  for i in 0..6 {
    orders.push(Order { do: "visit", towns: stops[5 * i..5 * i + 5] })
    towns = [stops[5 * i + 4]]
    if i is 0 | 3 {
      orders.push(Order { do: "buy", towns, good, units: 1000, max_price: 999_999 })
    }

    if i is 2 | 5 { orders.push(Order { do: "sell", towns, good, min_price: 1 }) }
  }

  Dispatch { purse: 200_000_000, orders }
}

// Starts the server, and waits until it says that it's ready.
pub fn start() -> exec.Child {
  program = settings.program("PROGRAM") else panic("PROGRAM isn't set")
  options = exec.Start { output: :pipe, error: :inherit, overrides: exec.any_environment() }
  :started(server) = exec.start(program, options) else panic("the server didn't start")
  if Exec.stream(server, :output)?.next() is none { panic("the server didn't start") }
  server
}

// `path` is /join or /login.
pub fn sign_in(path: Url, name: Str) -> web.Client {
  url = settings.url("URL") else panic("URL isn't set")
  var api = web.Client { site: web.site(url) }
  token =
    api.post_json<Joined>(path, json.encode(Login { name, password: "{name} password" })).token
  api.auth = web.bearer_from_secret(copy token, url)
  api
}

pub fn home_unless_catching_up(player: web.Client, id: Str) -> Home? {
  :response(reply) = player.send("/games/{id}/home", web.Request {}) else panic("no reply came")
  if reply.status == 503 and reply.json().at("error").text() == "catching_up" { return none }
  reply.parse_json<Home>()
}

pub fn wait_for_caravans(player: web.Client, id: Str) -> Home {
  for _ in 0..120 {
    if home_unless_catching_up(player, id) is some(home) and home.caravans_out.is_empty() {
      return home
    }

    _ = tasks.sleep(1s)
  }

  panic("the caravans never came back")
}

pub fn unused_codes(host: web.Client, id: Str) -> List<Text> {
  host.get_json<Invitations>("/games/{id}/invitations").unused
}

// Returns its id, and its players.
pub fn open_largest_game(host: web.Client) -> (Text, List<web.Client>) {
  var players = List<web.Client>()
  id = host.post_json<Opened>("/games", json.encode(largest_setup())).id
  codes = unused_codes(host, id)
  for i in 0..player_count {
    player = sign_in("/join", "player{i}")
    home = json.object().put("home", long_name(i % town_count)).put("invitation", codes[i]).finish()
    _ = player.post_json<Home>("/games/{id}/merchants", home)
    players.push(player)
  }

  (id, players)
}
