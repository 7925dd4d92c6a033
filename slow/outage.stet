// Times how long the largest game takes to catch up after a ten-minute outage, with every caravan
// repeating. Build it and the server, and run it in an empty folder, with `tours` or `rounds`:
//
//     PROGRAM=path/to/main PORT=8123 URL=http://127.0.0.1:8123 path/to/outage tours
import exec
import json
import tasks
import /test/harness {
  Dispatch, Order, Repeat, Sent, caravans_each, good_count, home_unless_catching_up, long_name,
  open_largest_game, sign_in, start, tour, town_count,
}

// It leaves every six days, so all 100 trips fall in the outage, and each has a long log.
fn round(player: Int, caravan: Int) -> Dispatch {
  step = [1, -1, 2, -2, 3][caravan]
  good = long_name((player + caravan) % good_count)
  var orders = List<Order>()
  for i in 1..=4 {
    towns = List.filled(5, long_name((player + step * i).floor_mod(town_count)))
    for _ in 0..2 { orders.push(Order { do: "visit", towns }) }
    if i == 1 {
      orders.push(Order { do: "buy", towns, good, units: 1000, max_price: 999_999 })
    }

    if i == 4 { orders.push(Order { do: "sell", towns, good, min_price: 1 }) }
  }

  Dispatch { purse: 200_000_000, orders }
}

fn main() {
  [kind] = Env.args() else panic("say tours or rounds")
  var server = start()
  (id, players) = open_largest_game(sign_in("/join", "ann"))
  for i, player in players {
    for caravan in 0..caravans_each {
      var sent = if kind == "tours" { tour(i, caravan) } else { round(i, caravan) }
      sent.repeat = Repeat { trips: 100 }
      _ = player.post_json<Sent>("/games/{id}/caravans", json.encode(sent))
    }
  }

  _ = exec.stop(server, :kill, 0s)
  _ = tasks.sleep(10m)
  began = Clock.monotonic()
  server = start()
  while home_unless_catching_up(players[0], id) is none {
    if Clock.monotonic() - began > 10m { panic("the server never caught up") }
    _ = tasks.sleep(50ms)
  }

  Console.print("caught up in {Clock.monotonic() - began}")
  for player in players {
    home = home_unless_catching_up(player, id) else panic("the server fell behind again")
    if home.caravans_out.any(sent => (sent.trip else 0) < 19) { panic("some trips weren't made") }
  }

  _ = exec.stop(server, :term, 10s)
}
