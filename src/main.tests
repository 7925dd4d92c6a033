// These tests run the real server on a simulated network, disk and clock.
import json
import tasks
import server/access_test { Customer }
import server/request_search
import server/scenarios {
  Reply, TestClient, anonymous, as_user, checkpoint, day, kill, main_host, move_clock, power_loss,
  send_sigterm, set_disk_fault, start, stored_rows, wait, write_file,
}
import server/two_worlds

fn with_server(scenario: fn()) { scenarios.run(main, scenario) }

fn sign_up(name: Str) -> TestClient {
  as_user(name).with_login(anonymous().post("/join", "name={name}&password={name}+password", :form))
}

fn log_in(name: Str) -> TestClient {
  as_user(name)
    .with_login(anonymous().post("/login", "name={name}&password={name}+password", :form))
}

// Brine --2-- Ford --3-- Hill, and a day lasts a minute.
const salt_road = `
  {
    "title": "Salt Road", "seconds_per_day": 60, "starting_coins": 200, "caravan_load": 10,
    "goods": ["salt", "wool"],
    "towns": [
      {"name": "Brine", "market": {"salt": {"stock": 50, "price": 10}}},
      {"name": "Ford", "market": {"salt": {"stock": 50, "price": 20, "recovery": 0}}},
      {"name": "Hill", "market": {"salt": {"stock": 0, "price": 30}, "wool": {"stock": 9, "price": 5}}}
    ],
    "roads": [{"from": "Brine", "to": "Ford", "days": 2}, {"from": "Ford", "to": "Hill", "days": 3}]
  }
  `

// Returns the game's path.
fn open_game(host: TestClient, setup: Str = salt_road) -> Text {
  "/games/{host.post("/games", setup).text_at("id")}"
}

// Signs a member up, and has them join the game.
fn merchant(name: Str, game: Str, home: Str) -> TestClient {
  client = sign_up(name)
  expect client.post("{game}/merchants", json.object().put("home", home).finish()).status() == 201
  client
}

// It leaves Brine on day 1, sells at Hill on day 6, and is back on day 11 with 75 coins more.
const salt_to_hill = `
  {"purse": 100, "orders": [
    {"do": "buy", "good": "salt", "units": 5, "max_price": 14, "towns": ["Brine"]},
    {"do": "sell", "good": "salt", "min_price": 15, "towns": ["Hill", "Ford"]}
  ]}
  `

// A --2-- B --2-- C, and a day lasts a second.
const three_towns = `
  {
    "title": "Three towns", "seconds_per_day": 1, "goods": ["salt"],
    "towns": [
      {"name": "A", "market": {"salt": {"stock": 10, "price": 20}}},
      {"name": "B", "market": {"salt": {"stock": 10, "price": 10}}},
      {"name": "C", "market": {"salt": {"stock": 10, "price": 5}}}
    ],
    "roads": [{"from": "A", "to": "B", "days": 2}, {"from": "B", "to": "C", "days": 2}]
  }
  `

fn with_invitations(count: Int) -> Text {
  three_towns.replace(`"goods"`, `"invitations": ` + "{count}, " + `"goods"`)
}

fn unused_codes(host: TestClient, game: Str) -> List<Text> {
  json.decode<List<Text>>(host.get("{game}/invitations").json_at("unused"))
}

fn join_with(client: TestClient, game: Str, code: Str, home: Str = "A") -> Reply {
  client.post("{game}/merchants", json.object().put("home", home).put("invitation", code).finish())
}

// Trying the routes takes many minutes, and Bo's caravans mustn't get home meanwhile.
const slow_road = salt_road.replace(`60, "starting_coins": 200`, `3600, "starting_coins": 300`)

// Sends two caravans with the same orders, of which number 2 repeats.
fn send_pair(player: TestClient, game: Str, body: Str) {
  for sent in [Text(body), body.replace(`"purse"`, `"repeat": {"trips": 2}, "purse"`)] {
    expect player.post("{game}/caravans", sent).status() == 201
  }
}

fn try_to_stop(game: Str, players: [TestClient]) -> List<Int> {
  players.map(player => player.post("{game}/caravans/2/stop", "").status())
}

// In one world Ann buys up Hill's wool, and Bo's caravan finds it too dear. In the other she
// doesn't. Then Bo and the host try every route, and have to be sent the same in both.
test "nobody can tell what happened far away, even to their own caravan" with scenarios {
  set_time_limit(5m)
  two_worlds.run(with_server, worlds => {
    host = sign_up("host")
    game = open_game(host, slow_road)
    (ann, bo) = (merchant("ann", game, "Hill"), merchant("bo", game, "Brine"))
    buy_wool = `{"purse": 99, "orders": [{"do": "buy", "good": "wool", "units": 9, "max_price": 6, "towns": ["Hill"]}]}`
    send_pair(bo, game, buy_wool)
    _ = worlds.secretly(
      owner: ann,
      outsiders: [bo, host, anonymous()],
      () => ann.post("{game}/caravans", buy_wool.replace(`"max_price": 6`, `"max_price": 99`)),
    )

    wait(6h + 1m, jumps: 10)
    expect try_to_stop(game, [bo, host, anonymous()]) == [200, 403, 401]
  })
}

// In one world Ford's salt is cheap, and on day 3 Bo's caravan buys it and turns for home. In
// the other it buys nothing, and goes on to Hill.
test "nobody can tell a distant market's prices, or which way their caravan has gone"
    with scenarios {
  set_time_limit(5m)
  two_worlds.run(with_server, worlds => {
    (host, bo) = (sign_up("host"), sign_up("bo"))
    opened = worlds.secretly_either(
      owner: host,
      outsiders: [bo, anonymous()],
      () => host.post("/games", slow_road),
      () => host.post("/games", slow_road.replace(`"price": 20`, `"price": 90`)),
    )

    game = "/games/{opened.text_at("id")}"
    _ = host.post("{game}/merchants", `{"home": "Ford"}`)
    _ = bo.post("{game}/merchants", `{"home": "Brine"}`)
    buy_salt = `{"purse": 99, "orders": [{"do": "buy", "good": "salt", "units": 2, "max_price": 40, "towns": ["Ford", "Hill"]}]}`
    send_pair(bo, game, buy_salt)
    wait(3h + 1m, jumps: 10)
    expect try_to_stop(game, [bo, anonymous()]) == [200, 401]
  })
}

// Ann's caravan passes Bo's on day 7, and tells it that Hill has no salt, so on day 10 it turns
// back in Ford. Hers is in Brine on day 13.
test "nobody can tell that a rival has joined, or has met their caravan" with scenarios {
  set_time_limit(5m)
  two_worlds.run(with_server, worlds => {
    game = open_game(sign_up("host"), slow_road.replace(`"days": 2`, `"days": 9`))
    (ann, bo) = (sign_up("ann"), merchant("bo", game, "Brine"))
    buy_salt = `{"purse": 99, "orders": [{"do": "buy", "good": "salt", "units": 2, "max_price": 40, "towns": ["Hill"]}]}`
    send_pair(bo, game, buy_salt)
    _ = worlds.secretly(owner: ann, outsiders: [bo, anonymous()], () => {
      _ = ann.post("{game}/merchants", `{"home": "Hill"}`)
      ann.post("{game}/caravans", `{"orders": [{"do": "visit", "towns": ["Brine"]}]}`)
    })

    wait(10h + 1m, jumps: 10)
    expect try_to_stop(game, [bo, anonymous()]) == [200, 401]
  })
}

// The access test notes that none of its own requests worked with two `towns`. It makes up a name,
// which the game rightly refuses, and sending these doesn't stop that.
const each_kind_of_order = [
  `{"do": "visit", "towns": ["Brine", "Ford"]}`,
  `{"do": "sell", "good": "salt", "min_price": 1, "towns": ["Brine", "Ford"]}`,
  `{"do": "buy", "good": "salt", "units": 1, "max_price": 1, "towns": ["Brine", "Ford"]}`,
]

// One customer is a single member. The next two tests find each route by themselves.
fn set_up_customer(name: Str) -> Customer {
  (owner, spare) = (sign_up(name), log_in(name))

  // There are enough coins and goods for a request to work many times over.
  setup = salt_road
    .replace(`"seconds_per_day": 60`, `"seconds_per_day": 10`)
    .replace(
      `"starting_coins": 200, "caravan_load": 10`,
      `"starting_coins": 9000, "caravan_load": 99`,
    )
    .replace(`"price": 10}`, `"price": 10}, "wool": {"stock": 50, "price": 1}`)
  stock_up = `
    {"purse": 3000, "orders": [{"do": "buy", "good": "salt", "units": 40, "max_price": 99, "towns": ["Brine"]}]}
    `

  // A leak of the map or a trip is recognized by the customer's name.
  game = open_game(owner, setup.replace("Salt Road", name).replace("wool", "{name} wool"))
  _ = owner.post("{game}/merchants", `{"home": "Brine"}`)
  for good in ["salt", "{name} wool"] {
    _ = owner.post("{game}/caravans", stock_up.replace("salt", good))
  }

  wait(10s)
  for order in each_kind_of_order {
    body = `{"cargo": {"salt": 1, "wool": 1}, "trust_days": 5, "orders": [ORDER]}`
    sent =
      owner.post("{game}/caravans", body.replace("ORDER", order).replace("wool", "{name} wool"))
    expect sent.status() == 201
  }

  wait(50s)
  _ = owner.post("{game}/caravans", salt_to_hill)
  repeat = `"repeat": {"trips": 100, "rest_days": 1, "give_up_after": 100}, "purse"`
  number = owner.post("{game}/caravans", salt_to_hill.replace(`"purse"`, repeat)).int_at("number")
  wait(10s)
  expect owner.post("{game}/caravans/{number}/stop", "").status() == 200
  invited = open_game(owner, with_invitations(3).replace("Three towns", name))
  expect join_with(owner, invited, unused_codes(owner, invited)[0]).status() == 201
  Customer { people: [owner], leavers: [(spare, spare.new_request("POST", "/logout", ""))] }
}

test "each route keeps customers apart" with scenarios {
  set_time_limit(5m)

  // An open game's id is all that it takes to see and join it.
  invited: List<access_test.Exception> = [
    :shared_input("GET /games/:id", "id"),
    :shared_input("POST /games/:id/merchants", "id"),
  ]
  access_test.run(with_server, set_up_customer, invited)
}

// This sends thousands of generated requests, and fails if one breaks a rule in state.stet, causes
// a panic or gets a 500.
test "no sequence of requests breaks a rule" (seed: request_search.Seed) with scenarios {
  request_search.run(with_server, seed, set_up_customer)
}
