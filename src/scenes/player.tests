// One member, and the game that their requests are for.
import json
import time
import server/scenarios { Reply, TestClient, wait }
import ./caravans { CaravanBody }
import ./maps { GameBody, salt_coast, salt_road }
import ./steps { clock_time, sign_up, until_answered }

// They needn't have joined. `game` is its path.
pub data Player { client: TestClient, game: Text, opened_at: Moment, day_length: Duration }

// `page` is a reply that shows the game.
pub fn Player.of(client: TestClient, page: Reply) -> Player {
  Player {
    client,
    game: "/games/{page.text_at("id")}",
    opened_at: time.parse(page.text_at("opened_at")) else panic("it's a time"),
    day_length: 1s * page.int_at("seconds_per_day"),
  }
}

pub fn post_game(host: TestClient, map: GameBody) -> Reply { host.post("/games", json.encode(map)) }

// Returns its host, who hasn't joined.
pub fn open_game(host: TestClient, map: GameBody) -> Player {
  Player.of(host, post_game(host, map))
}

// Opens a game, and joins it in A.
pub fn open_and_join(host: TestClient, map: GameBody = salt_coast()) -> Player {
  player = open_game(host, map)
  expect player.join("A").status() == 201
  player
}

// The same, and then dispatches a caravan on day 0.
pub fn open_and_dispatch(
  host: TestClient,
  body: CaravanBody,
  map: GameBody = salt_coast(),
) -> Player {
  player = open_and_join(host, map)
  expect player.dispatch(body).int_at("leaves_on") == 1
  player
}

// She's the only merchant in a game that somebody else hosts.
pub fn ann_on_salt_road(home: Str = "Brine") -> Player {
  open_game(sign_up("host"), salt_road()).rival("ann", home)
}

// Another member, who has been given this game's id.
pub fn Player.invite(self, client: TestClient) -> Player { Player { ..self, client } }

// Signs a member up, and has them join this game.
pub fn Player.rival(self, name: Str, home: Str) -> Player {
  rival = @invite(sign_up(name))
  expect rival.join(home).status() == 201
  rival
}

pub fn Player.with_idempotency_key(self, key: Str = "k") -> Player {
  Player { ..self, client: @client.with_header("idempotency-key", key) }
}

// These each send one request. A `route` is the part of the path after the game's.
pub fn Player.get(self, route: Str) -> Reply { @client.get("{@game}/{route}") }
pub fn Player.post(self, route: Str, body: Str) -> Reply { @client.post("{@game}/{route}", body) }

data JoinBody is json.Json { home: Text, invitation: Text? }

pub fn Player.join(self, home: Str, invitation: Str? = none) -> Reply {
  @post("merchants", json.encode(JoinBody { home, invitation }))
}

pub fn Player.dispatch(self, body: CaravanBody) -> Reply { @post("caravans", json.encode(body)) }
pub fn Player.stop(self, number: Int = 1) -> Reply { @post("caravans/{number}/stop", "") }
pub fn Player.page(self) -> Reply { @client.get(@game) }
pub fn Player.home(self) -> Reply { @get("home") }
pub fn Player.trips(self) -> Reply { @get("trips") }
pub fn Player.leave(self) -> Reply { @client.delete("/me") }

pub fn Player.unused_codes(self) -> List<Text> {
  json.decode<List<Text>>(@get("invitations").json_at("unused"))
}

pub fn Player.day_at(self, time: Moment) -> Int { (time - @opened_at).ms() / @day_length.ms() }
pub fn Player.clock_day(self) -> Int { @day_at(clock_time()) }

pub fn Player.wait_for_day(self, day: Int, early: Duration = 0s) {
  wait(@opened_at + @day_length * day - early - clock_time())
}

// The rest ask again for as long as the server is catching up.
pub fn Player.await_home(self) -> Reply { until_answered(() => @home()) }
pub fn Player.await_trips(self) -> Reply { until_answered(() => @get("trips?limit=100")) }

pub fn Player.expect_at_home(self, coins: Int, salt: Int = 0) {
  home = @await_home()
  expect home.int_at("coins") == coins
  expect home.json_at("warehouse")
    == if salt == 0 { `{}` } else { json.object().put("salt", salt).finish() }
}

// Looks on each day from `first` to `last`. `expected` has a `back_by` for each caravan that's out.
pub fn Player.expect_back_by(self, first: Int, last: Int, expected: [Int]) {
  for today in first..=last {
    @wait_for_day(today)
    home = @await_home()
    expect home.int_at("day") == today
    out = home.int_at("caravans_out.size")
    expect List.filled_by(out, i => home.int_at("caravans_out.{i}.back_by")) == expected
  }
}

// A line for each trip, earliest first, as in "1 to 5, bought 5 for 60, no_deal, finished".
pub fn Player.story(self) -> List<Text> {
  var lines = List<Text>()
  reply = json.parse(@await_trips().body)
  for trip in reply.at("trips").items() {
    var line = "{trip.at("sent").at("leaves_on").int()} to {trip.at("returned_on").int()}"
    for entry in trip.at("log").items() { line.add(", {entry_story(entry)}") }
    if trip.at("ended").opt_text() is some(ended) { line.add(", {ended}") }
    lines.insert(0, line)
  }

  lines
}

fn entry_story(entry: json.Node) -> Text {
  event = entry.at("event").text()
  if entry.at("report_day").opt_int() is some(dated) { return "{event} by {dated}" }
  units = entry.at("units").opt_int() else return event
  "{event} {units} for {entry.at("coins").int()}"
}
