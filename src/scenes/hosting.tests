// Opening, showing, listing and ending games.
import server/scenarios { anonymous, kill, start, stored_rows, wait }
import ./caravans { salt_at_home, salt_to_hill }
import ./maps { GameBody, Stall, salt_coast, salt_road }
import ./player { open_game, post_game }
import ./steps { is_bad_field, sign_up, with_field, with_server }

with scenarios

test "anyone who is given a game's id can see its map" {
  with_server(() => {
    bo = open_game(sign_up("ann"), salt_road()).invite(sign_up("bo"))
    expect bo.page().json_at("roads.1") == `{"from":"Ford","to":"Hill","days":3}`
    expect bo.client.get("/games/other").status() == 404
    expect anonymous().get(bo.game).status() == 401
  })
}

test "a set-up that makes no sense is refused, with the field at fault" {
  with_server(() => {
    ann = sign_up("ann")
    for (path, bad, field) in [
      ("roads.1.to", `"Dale"`, "roads[1].to"),
      ("towns.2.market.silk", `{"stock": 9, "price": 5}`, "towns[2].market"),
      ("towns.0.market.salt.price", "10.5", "towns[0].market.salt.price"),
      ("roads.0.days", "0", "roads[0].days"),
      ("roads.0.days", "1.5", "roads[0].days"),
    ] {
      expect is_bad_field(ann.post("/games", with_field(salt_road(), path, bad)), field)
    }
  })
}

test "a game with a name that nobody can read is refused" {
  with_server(() => {
    ann = sign_up("ann")
    for (map, field) in [
      (salt_road(title: " "), "title"),
      (salt_road(hill: "a\nb"), "towns[2].name"),
      (salt_road(wool: "a\u{1b}[2J"), "goods[1]"),
    ] {
      expect is_bad_field(post_game(ann, map), field)
    }

    expect stored_rows("games").is_empty()
    expect post_game(ann, salt_road(hill: "São Tomé", wool: "sea salt")).status() == 201
  })
}

test "a game is opened once for each idempotency key, and survives a crash" {
  with_server(() => {
    ann = sign_up("ann").with_header("idempotency-key", "k")
    for _ in 0..2 { expect post_game(ann, salt_road()).status() == 201 }
    kill()
    start([])
    expect stored_rows("games").size == 1
  })
}

test "a game's settings have defaults, and a member's games are listed by title" {
  with_server(() => {
    cat = sign_up("cat")
    wool = open_game(cat, GameBody { ..salt_coast(), title: "Wool", seconds_per_day: none })
    salt = open_game(cat, GameBody { ..salt_coast(), title: "Salt", seconds_per_day: none })
    for page in [wool.page(), salt.page()] {
      settings = ["seconds_per_day", "starting_coins", "caravan_load"]
      expect settings.map(field => page.int_at(field)) == [600, 1000, 20]
    }

    tea = open_game(sign_up("dan"), GameBody { ..salt_coast(), title: "Tea" }).invite(cat)
    for player in [wool, tea] { expect player.join("A").status() == 201 }
    list = cat.get("/games")
    shown = List.filled_by(list.int_at("games.size"), i => {
      ["title", "hosting", "playing"].map(field => list.json_at("games.{i}.{field}")).join(" ")
    })

    expect shown == [`"Salt" true false`, `"Tea" false true`, `"Wool" true true`]
  })
}

test "only the host can end a game, which takes its trips with it" {
  with_server(() => {
    host = open_game(sign_up("host"), salt_road())
    ann = host.rival("ann", "Brine")
    for body in [salt_at_home(), salt_to_hill()] { _ = ann.dispatch(body) }
    wait(2m)
    expect ann.client.get("/games").contains(`"title":"Salt Road","hosting":false,"playing":true`)
    expect host.client.get("/games").contains(`"hosting":true,"playing":false`)
    expect ann.client.delete(ann.game).status() == 403 and stored_rows("trips").size == 1

    expect host.client.delete(host.game).status() == 204 and stored_rows("trips").is_empty()
    expect ann.home().status() == 404 and ann.client.get("/games").int_at("games.size") == 0
  })
}
