// These tests find each route by themselves, so they cover a new one too.
import server/access_test { Customer }
import server/request_search
import server/scenarios { wait }
import ./caravans { CaravanBody, buy, caravan, salt_to_hill, sell, visit }
import ./maps { GameBody, Stall, salt_road, three_towns }
import ./player { open_game }
import ./steps { log_in, sign_up, with_server }

with scenarios

// The access test notes that none of its own requests worked with two `towns`. It makes up a name,
// which the game rightly refuses, and sending these doesn't stop that.
const each_kind_of_order = [
  visit(["Brine", "Ford"]),
  sell("salt", 1, ["Brine", "Ford"]),
  buy(1, "salt", 1, ["Brine", "Ford"]),
]

// One customer is a single member. A leak of their map or a trip is recognized by their name.
fn set_up_customer(name: Str) -> Customer {
  (client, spare, wool) = (sign_up(name), log_in(name), "{name} wool")

  // There are enough coins and goods for a request to work many times over.
  var map = GameBody {
    ..salt_road(title: name, wool: wool),
    seconds_per_day: 10,
    starting_coins: 9000,
    caravan_load: 99,
  }

  map.towns[0].market[wool] = Stall { stock: 50, price: 1 }  // in Brine
  owner = open_game(client, map)
  _ = owner.join("Brine")
  for good in ["salt", wool] {
    _ = owner.dispatch(caravan([buy(40, good, 99, ["Brine"])], 3000))
  }

  wait(10s)
  for order in each_kind_of_order {
    body = CaravanBody { trust_days: 5, orders: [order] }.carrying(1, "salt").carrying(1, wool)
    expect owner.dispatch(body).status() == 201
  }

  wait(50s)
  _ = owner.dispatch(salt_to_hill())
  repeating = owner.dispatch(salt_to_hill().repeating(100, rest_days: 1, give_up_after: 100))
  wait(10s)
  expect owner.stop(repeating.int_at("number")).status() == 200
  invited = open_game(client, GameBody { ..three_towns(), title: name, invitations: 3 })
  expect invited.join("A", invited.unused_codes()[0]).status() == 201
  Customer { people: [client], leavers: [(spare, spare.new_request("POST", "/logout", ""))] }
}

test "each route keeps customers apart" {
  set_time_limit(5m)

  // An open game's id is all that it takes to see and join it.
  invited: List<access_test.Exception> = [
    :shared_input("GET /games/:id", "id"),
    :shared_input("POST /games/:id/merchants", "id"),
  ]
  access_test.run(with_server, set_up_customer, invited)
}

// This sends thousands of generated requests, and fails if one breaks a rule in `State.rules`,
// causes a panic or gets a 500.
test "no sequence of requests breaks a rule" (seed: request_search.Seed) {
  request_search.run(with_server, seed, set_up_customer)
}
