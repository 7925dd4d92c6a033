// Starts the built server, plays the largest game that the limits allow, and kills the server
// partway through, as soon as one player has left.
// It's run in an empty folder, with the program's path in PROGRAM, a free port in PORT, and its
// address in URL.
import exec
import json { Json }
import tasks
import unix
import web
import ./harness {
  Repeat, Sent, caravans_each, open_largest_game, sign_in, start, tour, town_count,
  wait_for_caravans,
}

// Each player's caravans with these numbers repeat, and are stopped on their first trip.
const repeating = [4, 5]

data Trip is Json { profit: Int, ended: Text? }
data Trips is Json { trips: List<Trip> }

fn main() {
  var server = start()
  (id, players) = open_largest_game(sign_in("/join", "ann"))
  for i, player in players {
    for caravan in 0..caravans_each {
      var sent = tour(i, caravan)
      if repeating.has(caravan + 1) { sent.repeat = Repeat { trips: 100 } }
      reply = player.post_json<Sent>("/games/{id}/caravans", json.encode(sent))
      if reply.back_by != reply.leaves_on + 31 { panic("a tour's back_by is wrong") }
    }
  }

  _ = tasks.sleep(1s)
  for player in players {
    for number in repeating {
      stopped = player.request("/games/{id}/caravans/{number}/stop", web.Request { method: "POST" })
      if stopped.json().at("last_trip").int() != 1 { panic("a stop has the wrong count") }
    }
  }

  // The caravans are heavy with news by now, and the server has 12 days to catch up on.
  _ = tasks.sleep(12s)
  _ = players[0].request("/me", web.Request { method: "DELETE" })
  _ = exec.stop(server, :kill, 0s)
  _ = tasks.sleep(12s)
  server = start()

  for player in players[1..] {
    home = wait_for_caravans(player, id)
    trips = player.get_json<Trips>("/games/{id}/trips?limit=100").trips
    if trips.size != caravans_each { panic("a trip is lost") }
    if trips.count(trip => trip.ended == "stopped") != repeating.size { panic("a stop is lost") }
    if home.profit != trips.sum(trip => trip.profit) { panic("the profit doesn't add up") }
    if home.coins != 1_000_000_000 + home.profit { panic("the coins don't add up") }
    if home.news.size != town_count { panic("some news is lost") }
  }

  // On Windows, :term is a kill.
  stopped = exec.stop(server, :term, 10s)
  if stopped is not :exited(0) and Process.system() is not :windows {
    panic("the server didn't stop cleanly")
  }
}
