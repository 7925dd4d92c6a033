// What's shown at a dawn has to agree with every change from before it, even one that's still being
// saved.
import random
import tasks
import server/scenarios { Reply, move_clock, set_disk_fault }
import ./caravans { CaravanBody, buy, caravan, salt_run, sell, three_good_trips, visit }
import ./maps { GameBody, Stall, salt_coast }
import ./player { Player, open_and_dispatch, open_and_join }
import ./steps { clock_time, is_catching_up, sign_up, until_answered, with_server }

with scenarios

// A has 5 salt, and never gets more. Whoever buys first gets it all.
fn scarce_coast() -> GameBody {
  salt_coast().with_salt_in("A", salt => salt = Stall { stock: 5, price: 10, recovery: 0 })
}

// It repeats, so that it can be stopped.
fn buy_up_a(trips: Int = 2) -> CaravanBody {
  caravan([buy(5, "salt", 20, ["A"])], 100).repeating(trips)
}

// Sends a request `early`, and another at the dawn of day 1, while the first is still being saved.
fn race_first_dawn(
  player: Player,
  early: Duration,
  act: fn() -> Reply,
  look: concurrent fn() -> Reply,
) -> (Reply, Reply) {
  set_disk_fault(:slow(5 * early))
  player.wait_for_day(1, early)
  tasks.all(act, () => {
    player.wait_for_day(1)
    look()
  })
}

// Bob's caravan is due to buy A's cheap salt on day 1, which would leave Ann's with none to take to
// C. He stops it just before that dawn, and she looks while the stop is being saved.
test "a stop that races a dawn doesn't make a rival's back_by later" {
  early = each(10ms, 50ms)
  with_server(() => {
    bob = open_and_join(sign_up("bob"))
    ann = bob.rival("ann", "A")
    _ = bob.dispatch(salt_run().repeating(2))
    _ = ann.dispatch(
      caravan([buy(5, "salt", 14, ["A"]), sell("salt", 1, ["C"]), visit(["B"])], 100)
    )
    set_disk_fault(:slow(100ms))
    tasks.each_index(2, i => {
      if i == 0 {
        bob.wait_for_day(1, early)
        expect bob.stop().body == `{"last_trip":0}`
      } else {
        ann.expect_back_by(1, 12, [13])
      }
    })

    ann.expect_back_by(13, 13, [])
  })
}

test "a list of trips at dawn agrees with a rival's stop from just before it" {
  with_server(() => {
    bob = open_and_join(sign_up("bob"), scarce_coast())
    ann = bob.rival("ann", "A")
    _ = bob.dispatch(buy_up_a())
    _ = ann.dispatch(salt_run())
    (stopped, trips) = race_first_dawn(bob, 10ms, () => bob.stop(), () => ann.trips())
    expect stopped.body == `{"last_trip":0}` and trips.int_at("trips.size") == 0
    ann.wait_for_day(5)
    expect ann.story() == three_good_trips[..1] and ann.trips().int_at("trips.0.profit") == 75
  })
}

test "a home's prices at dawn agree with a rival's stop or dispatch from just before it" {
  (is_stop, reply, prices) = each(
    (true, `"last_trip":0`, `{"stock":5,"buy_at":10,"sell_at":9}`),
    (false, `"leaves_on":1`, `{"stock":0,"buy_at":null,"sell_at":14}`),
  )

  with_server(() => {
    bob = open_and_join(sign_up("bob"), scarce_coast())
    ann = bob.rival("ann", "A")
    if is_stop { _ = bob.dispatch(buy_up_a()) }
    (acted, home) = race_first_dawn(
      bob,
      10ms,
      () => if is_stop { bob.stop() } else { bob.dispatch(buy_up_a()) },
      () => ann.home(),
    )

    expect acted.contains(reply) and home.int_at("news.0.day") == 1
    expect home.json_at("news.0.prices.salt") == prices
  })
}

test "a home waits for a rival's stop that takes a second to save" {
  with_server(() => {
    bob = open_and_join(sign_up("bob"), GameBody { ..scarce_coast(), seconds_per_day: 10 })
    ann = bob.rival("ann", "A")
    _ = bob.dispatch(buy_up_a())
    _ = ann.dispatch(salt_run())
    (stopped, first) = race_first_dawn(bob, 200ms, () => bob.stop(), () => ann.home())
    expect stopped.body == `{"last_trip":0}`
    for home in [first, ann.home(), ann.home()] {
      expect home.int_at("day") == 1 and home.int_at("coins") == 900
      expect home.int_at("caravans_out.0.back_by") == 5
    }
  })
}

test "a home waits for a rival's stop after a large step back too" {
  with_server(() => {
    earlier = open_and_dispatch(sign_up("bob"), salt_run().repeating(2))
    earlier.wait_for_day(1)
    _ = earlier.await_home()
    move_clock(-1h)

    bob = open_and_join(earlier.client, scarce_coast())
    ann = bob.rival("ann", "A")
    _ = bob.dispatch(buy_up_a())
    (stopped, home) = race_first_dawn(bob, 10ms, () => bob.stop(), () => ann.home())
    expect stopped.body == `{"last_trip":0}` and home.int_at("day") == 1
    expect home.int_at("news.0.prices.salt.stock") == 5
  })
}

// The player's home and trips, asked for at the same time.
fn all_shown_to(player: Player) -> List<Text> {
  (home, trips) = tasks.all(() => player.await_home(), () => player.await_trips())
  expect home.status() == 200 and trips.status() == 200
  [home.body, trips.body]
}

// Each day Bob acts at about dawn, and Ann looks at dawn. She looks again once all is saved.
// Neither acts in between, and nothing but a dawn changes what she may see.
test "whatever a rival does at about dawn, what's shown then still stands later that day" (
  seed: u64,
) {
  with_server(() => {
    ann = open_and_join(sign_up("ann"), GameBody { ..salt_coast(), seconds_per_day: 60 })
    var rng = random.new(seed)
    for today in 1..=4 {
      bob = ann.rival("bob{today}", "A")
      _ = bob.dispatch(buy_up_a())
      if rng.below(2) == 0 { _ = ann.dispatch(salt_run(max_price: 14)) }

      sync = [5ms, 100ms, 700ms, 2s][rng.below(4)]
      (early, action) = (sync * rng.below(12) / 10, rng.below(3))
      set_disk_fault(:slow(sync))
      (acted, shown) = tasks.all(
        () => {
          bob.wait_for_day(today, early)
          until_answered(() => match action {
            0 => bob.stop()
            1 => bob.dispatch(buy_up_a())
            else => bob.leave()
          })
        },
        () => {
          ann.wait_for_day(today)
          all_shown_to(ann)
        },
      )

      expect acted.status() == [200, 201, 204][action]
      set_disk_fault(:ok)
      ann.wait_for_day(today + 1, early: 5s)
      expect all_shown_to(ann) == shown
    }
  })
}

test "a home shows its day even while each sync takes longer than a day" {
  with_server(() => {
    ann = open_and_dispatch(sign_up("ann"), buy_up_a(trips: 100))
    set_disk_fault(:slow(1200ms))
    for today in [3, 8, 13] {
      ann.wait_for_day(today)
      home = ann.home()
      expect today <= home.int_at("day") <= ann.clock_day() <= today + 3
      expect home.int_at("caravans_out.0.trip") == home.int_at("day") + 1
    }
  })
}

// Neither game has an arrival to be late, and the second has no dawn.
test "while it isn't known whether a dispatch was saved, a home waits, and then all are refused" {
  with_server(() => {
    ann = open_and_join(sign_up("ann"))
    slow = open_and_join(ann.client, GameBody { ..salt_coast(), seconds_per_day: 600 })
    set_disk_fault(:error)
    expect ann.dispatch(buy_up_a()).status() == 503
    ann.wait_for_day(1)
    expect is_catching_up(ann.home()) and clock_time() >= ann.opened_at + 6s
    expect is_catching_up(slow.home()) and is_catching_up(slow.trips())

    set_disk_fault(:ok)
    for player in [ann, slow] { player.expect_at_home(1000) }
  })
}
