// Joining a game, with and without invitations.
import tasks
import server/scenarios { Reply, power_loss, start, wait }
import ./maps { GameBody, salt_road, steep_coast, three_towns }
import ./player { Player, open_and_join, open_game, post_game }
import ./steps { is_bad_field, is_refused, sign_up, with_server }

with scenarios

test "a new merchant has the starting coins, and knows only the prices at home" {
  with_server(() => {
    host = open_game(sign_up("host"), salt_road())
    ann = host.rival("ann", "Hill")
    wait(3m)
    home = ann.home()
    expect home.int_at("day") == 3 and home.int_at("coins") == 200 and home.int_at("news.size") == 1
    expect home.text_at("news.0.town") == "Hill" and home.int_at("news.0.days_old") == 0
    expect home.json_at("news.0.prices.salt") == `{"stock":0,"buy_at":null,"sell_at":29}`

    // Nobody gets to look at a second town.
    expect ann.join("Ford").text_at("error") == "joined"
    expect host.home().text_at("error") == "not_joined"
    expect host.join("Dale").text_at("field") == "home"
  })
}

test "a stranger's request is read before it's refused, and a null invitation is none" {
  with_server(() => {
    bob = open_and_join(sign_up("ann"), steep_coast()).invite(sign_up("bob"))
    expect bob.post("caravans/x/stop", "").status() == 404
    expect is_refused(bob.stop(1), 403, "not_joined")
    expect is_bad_field(bob.join("a"), "home")
    expect is_bad_field(bob.post("merchants", `{"home": "A", "invitation": 5}`), "invitation")
    expect bob.post("merchants", `{"home": "A", "invitation": null}`).status() == 201
  })
}

fn with_invitations(invitations: Int) -> GameBody { GameBody { ..three_towns(), invitations } }

fn is_not_invited(reply: Reply) -> Bool { is_refused(reply, 403, "not_invited") }

test "an open game has no invitations, and ignores a code" {
  with_server(() => {
    ann = open_game(sign_up("ann"), three_towns())
    _ = ann.rival("bob", "B")
    expect ann.invite(sign_up("cat")).join("A", "x").status() == 201
    expect ann.get("invitations").body == `{"unused":[]}`
  })
}

test "a game has from 1 to 40 invitations, which only its host's list shows" {
  with_server(() => {
    (host, guest) = (sign_up("ann"), sign_up("bob"))
    for count in [0, 41] {
      expect is_bad_field(post_game(host, with_invitations(count)), "invitations")
    }

    for count in [1, 40] {
      opened = post_game(host, with_invitations(count))
      (ann, bob) = (Player.of(host, opened), Player.of(guest, opened))
      codes = ann.unused_codes()
      expect Set.of(codes).size == count and codes.all(code => code.size == 32)
      (joined, asked) = (bob.join("A", codes[0]), bob.get("invitations"))
      expect joined.status() == 201 and is_refused(asked, 403, "not_host")
      for reply in [opened, joined, asked, ann.page(), host.get("/games")] {
        expect not codes.any(code => reply.contains(code))
      }
    }

    expect host.get("/games/other/invitations").status() == 404
  })
}

test "an invitation is used up by a join that succeeds, and stays used" {
  with_server(() => {
    ann = open_game(sign_up("ann"), with_invitations(2))
    (bob, elsewhere) = (ann.invite(sign_up("bob")), open_game(ann.client, with_invitations(1)))
    codes = ann.unused_codes()
    without_code = ann.join("A")
    expect is_not_invited(without_code)
    for code in [codes[0], "x"] { expect bob.join("Nowhere", code).text_at("field") == "home" }
    expect bob.join("A", codes[0]).status() == 201
    for code in [codes[1], "x"] { expect bob.join("A", code).text_at("error") == "joined" }
    for code in [codes[0], elsewhere.unused_codes()[0], "x", ""] {
      refused = ann.join("A", code)
      expect refused.status() == 403 and refused.body == without_code.body
    }

    expect bob.leave().status() == 204
    wait(5s)
    new_bob = ann.invite(sign_up("bob"))
    expect is_not_invited(new_bob.join("A", codes[0]))
    power_loss()
    start([])
    expect is_not_invited(new_bob.join("A", codes[0]))
    expect ann.unused_codes() == [codes[1]]
  })
}

test "an invitation that two send at the same time admits one of them" {
  with_server(() => {
    ann = open_game(sign_up("ann"), with_invitations(1))
    guests = ["cat", "dan"].map(name => ann.invite(sign_up(name)))
    code = ann.unused_codes()[0]
    replies = simulate(only: [], () => tasks.map_index(2, i => guests[i].join("A", code)))
    expect replies.count(reply => reply.status() == 201) == 1 and replies.count(is_not_invited) == 1

    // With none left, the game still isn't open.
    expect ann.unused_codes().is_empty() and is_not_invited(ann.join("A"))
  })
}

test "whatever fails, an invitation admits one merchant, once" {
  set_time_limit(5m)
  with_server(() => {
    ann = open_game(sign_up("ann"), with_invitations(2))
    (cat, dan) = (ann.invite(sign_up("cat")), ann.invite(sign_up("dan")))
    (codes, once) = (ann.unused_codes(), cat.with_idempotency_key())
    first = simulate(() => once.join("A", codes[0]))

    // The code is used just if Cat got in. Dan tries it before she tries again.
    got_in = cat.home().status() == 200
    if first.end is :status(201) { expect got_in }
    statuses = [dan, once].map(guest => guest.join("A", codes[0]).status())
    expect statuses == if got_in { [403, 201] } else { [201, 403] }
    expect ann.unused_codes() == [codes[1]]
  })
}

test "a member who plays in 100 games is told so, with or without an invitation" {
  with_server(() => {
    member = sign_up("ann")
    for i in 0..5 {
      host = sign_up("host{i}")
      for _ in 0..20 {
        expect open_game(host, three_towns()).invite(member).join("A", "").status() == 201
      }
    }

    ann = open_game(member, with_invitations(1))
    codes = ann.unused_codes()
    for code in [codes[0], "x"] {
      refused = ann.join("A", code)
      expect refused.status() == 409
      expect refused.body == `{"error":"conflict","message":"You play in too many games."}`
    }

    expect ann.unused_codes() == codes
  })
}
