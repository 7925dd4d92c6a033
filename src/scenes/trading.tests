// Dispatching a caravan, and what it brings home.
import tasks
import server/scenarios { move_clock, wait }
import ./caravans { CaravanBody, buy, caravan, salt_at_home, salt_run, salt_to_hill, sell, visit }
import ./maps { GameBody, Town, road, salt_coast, salt_road, steep_coast }
import ./player { Player, ann_on_salt_road, open_and_join, open_game }
import ./steps { sign_up, with_field, with_server }

with scenarios

test "a player returns to their profit, and to the news that the caravan brought" {
  with_server(() => {
    ann = ann_on_salt_road()
    sent = ann.dispatch(salt_to_hill())
    expect sent.status() == 201 and sent.int_at("leaves_on") == 1
    expect sent.json_at("orders.1")
      == `{"do":"sell","good":"salt","min_price":15,"towns":["Hill","Ford"]}`

    wait(10m + 30s)
    waiting = ann.home()
    expect waiting.int_at("coins") == 100 and waiting.int_at("news.size") == 1
    expect waiting.json_at("caravans_out.0") == sent.body

    wait(1m)
    home = ann.home()
    expect home.int_at("coins") == 275 and home.int_at("profit") == 75
    expect home.int_at("caravans_out.size") == 0
    expect home.text_at("news.2.town") == "Hill" and home.int_at("news.2.days_old") == 5
    expect home.int_at("news.2.prices.salt.sell_at") == 24
  })
}

test "of two ways that tie, a caravan takes the one whose first road was listed first" {
  with_server(() => {
    var square = steep_coast()
    square.towns.push(Town { name: "D" })
    square.roads = [road("C", "D", 1), road("A", "B", 1), road("A", "C", 1), road("B", "D", 1)]
    ann = open_and_join(sign_up("ann"), square)
    _ = ann.dispatch(caravan([visit(["D"])]))
    ann.wait_for_day(5)
    home = ann.home()
    news = List.filled_by(home.int_at("news.size"), i => {
      "{home.text_at("news.{i}.town")} {home.int_at("news.{i}.day")}"
    })

    expect news == ["A 5", "C 4", "D 3", "B 2"]
  })
}

test "a caravan notes the prices in a town that it passes through, but doesn't trade there" {
  with_server(() => {
    ann = open_and_join(sign_up("ann"), steep_coast())
    _ = ann.dispatch(salt_run(sell_in: ["C"], min_price: 1))
    ann.wait_for_day(13)
    expect ann.story() == ["1 to 13, bought 5 for 60, sold 5 for 120"]
    trips = ann.trips()
    shown = ["log.0.day", "log.1.day", "log.1.last_price", "profit"]
    expect shown.map(field => trips.int_at("trips.0.{field}")) == [1, 7, 20, 60]

    home = ann.home()
    expect home.text_at("news.1.town") == "B" and home.int_at("news.1.day") == 11
    expect home.json_at("news.1.prices.salt") == `{"stock":10,"buy_at":40,"sell_at":39}`
  })
}

test "unsold goods wait in the warehouse, and can be sent out again" {
  with_server(() => {
    ann = ann_on_salt_road()
    _ = ann.dispatch(salt_to_hill(min_price: 28))
    wait(12m)
    expect ann.home().json_at("warehouse") == `{"salt":3}`

    again = caravan([sell("salt", 1, ["Ford"])]).carrying(3, "salt")
    expect ann.dispatch(again).status() == 201
    expect ann.dispatch(again).text_at("error") == "too_few_goods"
    wait(6m)
    expect ann.home().int_at("coins") == 200 - 60 + (29 + 28) + (19 + 18 + 17)
  })
}

test "a caravan leaves with the purse, the two goods and the trust that it was given" {
  with_server(() => {
    ann = ann_on_salt_road(home: "Hill")

    // It's back on day 7 with 4 wool for 26 coins and 3 salt for 63.
    _ = ann.dispatch(caravan([buy(4, "wool", 99, ["Hill"]), buy(3, "salt", 99, ["Ford"])], 89))
    wait(7m + 1s)
    expect ann.home().json_at("warehouse") == `{"salt":3,"wool":4}`

    // By the report of day 4, Ford pays 22, but that's too old to be trusted.
    orders = [sell("wool", 3, ["Hill"]), sell("salt", 23, ["Ford"])]
    with_wool = CaravanBody { purse: 7, trust_days: 3, orders }.carrying(3, "wool")
    expect ann.dispatch(with_wool.carrying(4, "salt")).status() == 409
    sent = ann.dispatch(with_wool.carrying(1, "salt"))
    expect sent.status() == 201 and sent.int_at("purse") == 7 and sent.int_at("trust_days") == 3
    expect sent.json_at("cargo") == `{"salt":1,"wool":3}`
    waiting = ann.home()
    expect waiting.int_at("coins") == 200 - 89 - 7
    expect waiting.json_at("warehouse") == `{"salt":2,"wool":1}`

    wait(7m)
    trip = ann.trips()
    expect trip.json_at("trips.0.sent") == sent.body.replace(`"back_by":14,`, "")
    expect trip.int_at("trips.0.coins") == 7 + 4 + 3
    expect trip.json_at("trips.0.log.1")
      == `{"day":11,"town":"Ford","event":"no_deal","good":"salt"}`
    expect ann.home().json_at("warehouse") == `{"salt":3,"wool":2}`
  })
}

test "a trip's log tells what the caravan did, once it's home" {
  with_server(() => {
    ann = ann_on_salt_road()
    bo = ann.rival("bo", "Brine")
    _ = ann.dispatch(salt_to_hill())
    wait(10m + 30s)
    expect ann.trips().int_at("trips.size") == 0
    wait(1m)

    // The first trip's report says that Hill now pays 24.
    _ = ann.dispatch(salt_to_hill(min_price: 25))
    wait(6m)
    latest = ann.get("trips?limit=1")
    expect latest.int_at("trips.0.profit") == -60
      and latest.json_at("trips.0.goods") == `{"salt":5}`
    expect latest.json_at("trips.0.log.1")
      == `{"day":12,"town":"Hill","event":"skipped","report_day":6}`
    expect latest.json_at("trips.0.log.2")
      == `{"day":12,"town":"Ford","event":"skipped","report_day":9}`

    first = ann.get("trips?from={latest.text_at("next")}")
    expect first.int_at("trips.size") == 1 and first.int_at("trips.0.returned_on") == 11
    expect first.json_at("trips.0.log.1")
      == `{"day":6,"town":"Hill","event":"sold","good":"salt","units":5,"coins":135,"last_price":25}`
    expect bo.trips().int_at("trips.size") == 0
  })
}

test "trips come 20 to a page, unless a limit from 1 to 100 is given" {
  with_server(() => {
    ann = open_and_join(sign_up("ann"), steep_coast())
    _ = ann.dispatch(caravan([visit(["A"])]).repeating(25))
    ann.wait_for_day(25)
    first = ann.trips()
    second = ann.get("trips?from={first.text_at("next")}")
    for (page, latest, count) in [(first, 25, 20), (second, 5, 5)] {
      expect page.int_at("trips.size") == count
      for i in 0..count { expect page.int_at("trips.{i}.returned_on") == latest - i }
    }

    expect second.json_at("next") == "null"
    for limit in [0, 101] { expect ann.get("trips?limit={limit}").status() == 400 }
  })
}

// Each trip's log has 50 entries, which is the most that there can be.
test "a page of trips with long logs ends before its limit, and the next has the rest" {
  with_server(() => {
    ann = open_game(sign_up("host"), GameBody { ..salt_road(), seconds_per_day: 1 })
      .rival("ann", "Brine")
    orders = List.filled(10, visit(List.filled(5, Text("Brine"))))
    for _ in 0..5 { _ = ann.dispatch(caravan(orders).repeating(20)) }
    ann.wait_for_day(20)
    first = ann.get("trips?limit=100")
    expect first.int_at("trips.size") == 94
    second = ann.get("trips?limit=100&from={first.text_at("next")}")
    expect second.int_at("trips.size") == 6 and second.json_at("next") == "null"
  })
}

test "a caravan that can't be sent is refused, and costs nothing" {
  with_server(() => {
    host = open_game(sign_up("host"), salt_road())
    ann = host.rival("ann", "Brine")
    for (path, bad, status) in [
      ("purse", "201", 409),
      ("purse", "-1", 400),
      ("purse", "0.5", 400),
      ("cargo", `{"salt": 6, "wool": 5}`, 400),
      ("cargo", `{"silk": 1}`, 400),
      ("orders.0", `{"do": "buy", "good": "salt", "units": 5, "towns": ["Brine"]}`, 400),
      ("orders.0.towns", "[]", 400),
      ("orders.1.towns.1", `"Dale"`, 400),
    ] {
      expect ann.post("caravans", with_field(salt_to_hill(), path, bad)).status() == status
    }

    expect host.dispatch(salt_to_hill()).status() == 403
    home = ann.home()
    expect home.int_at("coins") == 200 and home.int_at("caravans_out.size") == 0
  })
}

test "caravans that are sent at the same time can't spend the same coins" {
  with_server(() => {
    ann = ann_on_salt_road()
    players = [ann, ann.rival("bo", "Brine")]

    // Each has the coins for two of their three.
    statuses = simulate(only: [], () => {
      tasks.map_index(6, i => players[i / 3].dispatch(salt_to_hill()).status())
    })

    for i, player in players {
      expect statuses[3 * i..3 * i + 3].sorted() == [201, 201, 409]
      home = player.home()
      expect home.int_at("coins") == 0 and home.int_at("caravans_out.size") == 2
    }
  })
}

// This runs many times, each with a different crash or disk fault inside `simulate`.
test "whatever fails, a caravan is sent once and paid for once" {
  set_time_limit(5m)
  with_server(() => {
    ann = ann_on_salt_road()
    once = ann.with_idempotency_key()
    first = simulate(() => {
      reply = once.dispatch(salt_at_home())
      wait(61s)
      reply
    })

    // What was acknowledged is kept, and a client that heard nothing can try again.
    if first.end is :status(201) { expect ann.home().int_at("coins") < 200 }
    expect once.dispatch(salt_at_home()).int_at("number") == 1
    wait(2m)
    home = ann.home()
    expect home.int_at("coins") == 200 - 21 and home.json_at("warehouse") == `{"salt":2}`
    expect ann.trips().int_at("trips.size") == 1
  })
}

test "a dispatch that's retried gets its first reply, though back_by has since come down" {
  with_server(() => {
    ann = open_and_join(sign_up("ann"), steep_coast())
    (once, body) = (ann.with_idempotency_key(), salt_run(buy_in: ["A", "C"], min_price: 1))
    first = once.dispatch(body)
    expect first.status() == 201 and first.int_at("back_by") == 13
    ann.wait_for_day(2)
    again = once.dispatch(body)
    expect again.status() == 201 and again.body == first.body
    ann.expect_at_home(900)
    ann.expect_back_by(2, 2, [5])
  })
}

test "an idempotency key lasts a day, after which a retry sends another caravan" {
  with_server(() => {
    ann = open_and_join(sign_up("ann"), GameBody { ..salt_coast(), seconds_per_day: 604_800 })
    once = ann.with_idempotency_key()
    for (later, number) in [(0h, 1), (23h, 1), (2h, 2)] {
      move_clock(later)
      expect once.dispatch(caravan([visit(["B"])], 50)).int_at("number") == number
      ann.expect_at_home(1000 - 50 * number)
    }
  })
}
