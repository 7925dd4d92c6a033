// Starts the built server on older data, plays the largest game that the limits allow, and kills
// the server partway through.
// It's run in an empty folder, with the program's path in PROGRAM, a free port in PORT, and its
// address in URL.
import exec
import io
import json { Json }
import settings
import tasks
import unix
import web

const town_count = 32
const good_count = 12
const player_count = 40
const caravans_each = 5

// A server that had no invitations wrote these. Ann hosts one game there, with the towns A to C.
const old_data = embed "before_invitations/"
const old_game = "9ebda43ee2b53dcd63ed1aaceec46848"

data Login is Json { name: Text, password: Text }
data Joined is Json { token: Text }

data Stall is Json { stock: Int, price: Int, step: Int, recovery: Int }
data Town is Json { name: Text, market: Map<Text, Stall> }
data Road is Json { from: Text, to: Text, days: Int }
data Opened is Json { id: Text }
data Invitations is Json { unused: List<Text> }

data Setup is Json {
  title: Text = "The largest game",
  seconds_per_day: Int = 1,
  starting_coins: Int = 1_000_000_000,
  caravan_load: Int = 1000,
  invitations: Int = player_count,
  goods: List<Text>,
  towns: List<Town>,
  roads: List<Road>,
}

data Order is Json {
  do: Text,
  towns: List<Text>,
  good: Text? = none,
  units: Int? = none,
  max_price: Int? = none,
  min_price: Int? = none,
}

data Dispatch is Json { purse: Int, orders: List<Order> }
data Sent is Json { number: Int }
data Report is Json { town: Text }
data Home is Json { coins: Int, profit: Int, caravans_out: List<Sent>, news: List<Report> }
data Trip is Json { profit: Int }
data Trips is Json { trips: List<Trip> }

// It has 40 characters, most of which take four bytes.
fn long_name(n: Int) -> Text { "{"🐪".repeat(38)}{n.zero_pad(2)}" }

fn largest_setup() -> Setup {
  goods = List.filled_by(good_count, long_name)
  var towns = List<Town>(), roads = List<Road>()
  for town in 0..town_count {
    stall = Stall { stock: 10_000, price: 100_000 + 1000 * town, step: 1, recovery: 100 }
    towns.push(Town { name: long_name(town), market: Map.of(goods, good => (good, stall)) })
    for other in 0..town {
      roads.push(Road { from: long_name(other), to: long_name(town), days: 1 })
    }
  }

  Setup { goods, towns, roads }
}

// A tour of 30 towns, one way round or the other, with two full loads traded on the way.
fn tour(player: Int, caravan: Int) -> Dispatch {
  direction = if caravan % 2 == 0 { 1 } else { -1 }
  stops = List.filled_by(30, i => long_name((player + direction * (i + 1)).floor_mod(town_count)))
  good = long_name((player + caravan) % good_count)
  var orders = List<Order>()
  for i in 0..6 {
    orders.push(Order { do: "visit", towns: stops[5 * i..5 * i + 5] })
    towns = [stops[5 * i + 4]]
    if i is 0 | 3 {
      orders.push(Order { do: "buy", towns, good, units: 1000, max_price: 999_999 })
    }

    if i is 2 | 5 { orders.push(Order { do: "sell", towns, good, min_price: 1 }) }
  }

  Dispatch { purse: 200_000_000, orders }
}

// Starts the server, and waits until it says that it's ready.
fn start() -> exec.Child {
  program = settings.program("PROGRAM") else panic("PROGRAM isn't set")
  options = exec.Start { output: :pipe, error: :inherit, overrides: exec.any_environment() }
  :started(server) = exec.start(program, options) else panic("the server didn't start")
  if Exec.stream(server, :output)?.next() is none { panic("the server didn't start") }
  server
}

// `path` is /join or /login.
fn sign_in(path: Url, name: Str) -> web.Client {
  url = settings.url("URL") else panic("URL isn't set")
  var api = web.Client { site: web.site(url) }
  token =
    api.post_json<Joined>(path, json.encode(Login { name, password: "{name} password" })).token
  api.auth = web.bearer_from_secret(copy token, url)
  api
}

fn home_unless_catching_up(player: web.Client, id: Str) -> Home? {
  :response(reply) = player.send("/games/{id}/home", web.Request {}) else panic("no reply came")
  if reply.status == 503 and reply.json().at("error").text() == "catching_up" { return none }
  reply.parse_json<Home>()
}

fn wait_for_caravans(player: web.Client, id: Str) -> Home {
  for _ in 0..120 {
    if home_unless_catching_up(player, id) is some(home) and home.caravans_out.is_empty() {
      return home
    }

    _ = tasks.sleep(1s)
  }

  panic("the caravans never came back")
}

fn unused_codes(host: web.Client, id: Str) -> List<Text> {
  host.get_json<Invitations>("/games/{id}/invitations").unused
}

fn join_old_game(ann: web.Client) {
  if not unused_codes(ann, old_game).is_empty() { panic("an old game has invitations") }
  for i, body in [`{"home": "B"}`, `{"home": "B", "invitation": "x"}`] {
    _ = sign_in("/join", "guest{i}").post_json<Home>("/games/{old_game}/merchants", body)
  }
}

fn main() {
  io.make_folders("data")
  for (name, contents) in old_data { io.save("data/{name}", contents) }
  var server = start(), players = List<web.Client>()
  host = sign_in("/login", "ann")
  join_old_game(host)

  id = host.post_json<Opened>("/games", json.encode(largest_setup())).id
  codes = unused_codes(host, id)
  for i in 0..player_count {
    player = sign_in("/join", "player{i}")
    home = json.object().put("home", long_name(i % town_count)).put("invitation", codes[i]).finish()
    _ = player.post_json<Home>("/games/{id}/merchants", home)
    players.push(player)
  }

  for i, player in players {
    for caravan in 0..caravans_each {
      _ = player.post_json<Sent>("/games/{id}/caravans", json.encode(tour(i, caravan)))
    }
  }

  // The caravans are heavy with news by now, and the server has 12 days to catch up on.
  _ = tasks.sleep(12s)
  _ = exec.stop(server, :kill, 0s)
  _ = tasks.sleep(12s)
  server = start()

  for player in players {
    home = wait_for_caravans(player, id)
    trips = player.get_json<Trips>("/games/{id}/trips?limit=100").trips
    if trips.size != caravans_each { panic("a trip is lost") }
    if home.profit != trips.sum(trip => trip.profit) { panic("the profit doesn't add up") }
    if home.coins != 1_000_000_000 + home.profit { panic("the coins don't add up") }
    if home.news.size != town_count { panic("some news is lost") }
  }

  // On Windows, :term is a kill.
  stopped = exec.stop(server, :term, 10s)
  if stopped is not :exited(0) and Process.system() is not :windows {
    panic("the server didn't stop cleanly")
  }
}
