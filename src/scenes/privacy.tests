// Each test plays two worlds that differ in one secret. Those who mustn't know it then try every
// route, and have to be sent the same in both.
import server/scenarios { TestClient, anonymous, wait }
import server/two_worlds
import ./caravans { CaravanBody, buy, caravan, visit }
import ./maps { GameBody, salt_road }
import ./player { Player, open_game, post_game }
import ./steps { sign_up, with_server }

with scenarios

// Trying the routes takes many minutes, and Bo's caravans mustn't get home meanwhile.
fn slow_road() -> GameBody {
  GameBody { ..salt_road(), seconds_per_day: 3600, starting_coins: 300 }
}

// Sends two caravans with the same orders, of which number 2 repeats.
fn send_pair(player: Player, body: CaravanBody) {
  expect player.dispatch(body).status() == 201
  expect player.dispatch(body.repeating(2)).status() == 201
}

// The status that each client gets for a stop of caravan 2 in the player's game.
fn try_to_stop(player: Player, clients: [TestClient]) -> List<Int> {
  clients.map(client => player.invite(client).stop(2).status())
}

// In one world Ann buys up Hill's wool, and Bo's caravan finds it too dear. In the other she
// doesn't.
test "nobody can tell what happened far away, even to their own caravan" {
  set_time_limit(5m)
  two_worlds.run(with_server, worlds => {
    host = open_game(sign_up("host"), slow_road())
    (ann, bo) = (host.rival("ann", "Hill"), host.rival("bo", "Brine"))
    send_pair(bo, caravan([buy(9, "wool", 6, ["Hill"])], 99))
    outsiders = [bo.client, host.client, anonymous()]
    _ = worlds.secretly(
      owner: ann.client,
      outsiders,
      () => ann.dispatch(caravan([buy(9, "wool", 99, ["Hill"])], 99)),
    )

    wait(6h + 1m, jumps: 10)
    expect try_to_stop(bo, outsiders) == [200, 403, 401]
  })
}

// In one world Ford's salt is cheap, and on day 3 Bo's caravan buys it and turns for home. In
// the other it buys nothing, and goes on to Hill.
test "nobody can tell a distant market's prices, or which way their caravan has gone" {
  set_time_limit(5m)
  two_worlds.run(with_server, worlds => {
    (owner, guest) = (sign_up("host"), sign_up("bo"))
    outsiders = [guest, anonymous()]
    opened = worlds.secretly_either(
      owner,
      outsiders,
      () => post_game(owner, slow_road()),
      () => post_game(owner, slow_road().with_salt_in("Ford", salt => salt.price = 90)),
    )

    (host, bo) = (Player.of(owner, opened), Player.of(guest, opened))
    _ = host.join("Ford")
    _ = bo.join("Brine")
    send_pair(bo, caravan([buy(2, "salt", 40, ["Ford", "Hill"])], 99))
    wait(3h + 1m, jumps: 10)
    expect try_to_stop(bo, outsiders) == [200, 401]
  })
}

// Ann's caravan passes Bo's on day 7, and tells it that Hill has no salt, so on day 10 it turns
// back in Ford. Hers is in Brine on day 13.
test "nobody can tell that a rival has joined, or has met their caravan" {
  set_time_limit(5m)
  two_worlds.run(with_server, worlds => {
    var map = slow_road()
    map.roads[0].days = 9  // from Brine to Ford
    host = open_game(sign_up("host"), map)
    (ann, bo) = (host.invite(sign_up("ann")), host.rival("bo", "Brine"))
    send_pair(bo, caravan([buy(2, "salt", 40, ["Hill"])], 99))
    outsiders = [bo.client, anonymous()]
    _ = worlds.secretly(owner: ann.client, outsiders, () => {
      _ = ann.join("Hill")
      ann.dispatch(caravan([visit(["Brine"])]))
    })

    wait(10h + 1m, jumps: 10)
    expect try_to_stop(bo, outsiders) == [200, 401]
  })
}
