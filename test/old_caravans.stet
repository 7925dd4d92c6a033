// Starts the built server on data from before caravans could repeat.
import exec
import io
import web
import ./harness { sign_in, start, wait_for_caravans }

// Ann has one finished trip there, and one caravan on the road.
const old_data = embed "before_repeats/"
const old_game = "986b3c1ce14847953d568b2c7811f791"

// What the server that wrote it went on to reply, but for the line breaks.
const old_reply = `
  {"trips":[{"sent":{"number":2,"leaves_on":1,"purse":100,"cargo":{},"orders":[
  {"do":"buy","good":"salt","units":5,"max_price":20,"towns":["A"]},
  {"do":"sell","good":"salt","min_price":25,"towns":["B"]}]},
  "returned_on":5,"coins":175,"profit":75,"goods":{},"log":[
  {"day":1,"town":"A","event":"bought","good":"salt","units":5,"coins":60,"last_price":14},
  {"day":3,"town":"B","event":"sold","good":"salt","units":5,"coins":135,"last_price":25}]},
  {"sent":{"number":1,"leaves_on":1,"purse":0,"cargo":{},"orders":[{"do":"visit","towns":["A"]}]},
  "returned_on":1,"coins":0,"profit":0,"goods":{},"log":[{"day":1,"town":"A","event":"visited"}]}],
  "next":null}
  `

fn main() {
  io.make_folders("data")
  for (name, contents) in old_data { io.save("data/{name}", contents) }
  server = start()
  ann = sign_in("/login", "ann")
  if wait_for_caravans(ann, old_game).coins != 1075 { panic("an old caravan isn't paid for") }

  trips = ann.request("/games/{old_game}/trips", web.Request {})
  if trips.body != old_reply.replace("\n", "").bytes { panic("an old trip is shown differently") }
  _ = exec.stop(server, :kill, 0s)
}
