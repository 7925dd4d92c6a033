// Starts the built server on data that earlier builds saved, and logs in with a password that they
// hashed. src/scenes/upgrades.tests has the data that needs a simulated clock instead.
import exec
import io
import web
import ./harness { Home, sign_in, start, unused_codes, wait_for_caravans }

fn start_on(files: [(Str, [u8])]) -> exec.Child {
  io.remove_tree("data")
  io.make_folders("data")
  for (name, contents) in files { io.save("data/{name}", contents) }
  start()
}

// Ann hosts one game there, with the towns A to C.
const before_invitations = embed "old_data/before_invitations/"

fn join_a_game_from_before_invitations() {
  game = "9ebda43ee2b53dcd63ed1aaceec46848"
  var server = start_on(before_invitations), guests = List<web.Client>()
  ann = sign_in("/login", "ann")
  if not unused_codes(ann, game).is_empty() { panic("an old game has invitations") }
  for i, body in [`{"home": "B"}`, `{"home": "B", "invitation": "x"}`] {
    guest = sign_in("/join", "guest{i}")
    _ = guest.post_json<Home>("/games/{game}/merchants", body)
    guests.push(guest)
  }

  // What this build has added to the old data outlasts a crash.
  _ = exec.stop(server, :kill, 0s)
  server = start()
  for guest in guests { _ = wait_for_caravans(guest, game) }
  _ = exec.stop(server, :kill, 0s)
}

// Ann has one finished trip there, and one caravan on the road.
const before_repeats = embed "old_data/before_repeats/"

// What the server that wrote it went on to reply, but for the line breaks.
const old_reply = `
  {"trips":[{"sent":{"number":2,"leaves_on":1,"purse":100,"cargo":{},"orders":[
  {"do":"buy","good":"salt","units":5,"max_price":20,"towns":["A"]},
  {"do":"sell","good":"salt","min_price":25,"towns":["B"]}]},
  "returned_on":5,"coins":175,"profit":75,"goods":{},"log":[
  {"day":1,"town":"A","event":"bought","good":"salt","units":5,"coins":60,"last_price":14},
  {"day":3,"town":"B","event":"sold","good":"salt","units":5,"coins":135,"last_price":25}]},
  {"sent":{"number":1,"leaves_on":1,"purse":0,"cargo":{},"orders":[{"do":"visit","towns":["A"]}]},
  "returned_on":1,"coins":0,"profit":0,"goods":{},"log":[{"day":1,"town":"A","event":"visited"}]}],
  "next":null}
  `

fn finish_a_trip_from_before_repeats() {
  game = "986b3c1ce14847953d568b2c7811f791"
  server = start_on(before_repeats)
  ann = sign_in("/login", "ann")
  if wait_for_caravans(ann, game).coins != 1075 { panic("an old caravan isn't paid for") }

  trips = ann.request("/games/{game}/trips", web.Request {})
  if trips.body != old_reply.replace("\n", "").bytes { panic("an old trip is shown differently") }
  _ = exec.stop(server, :kill, 0s)
}

fn main() {
  join_a_game_from_before_invitations()
  finish_a_trip_from_before_repeats()
}
