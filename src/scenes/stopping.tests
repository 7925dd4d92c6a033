// Stopping a caravan that repeats.
import tasks
import server/scenarios { set_disk_fault, wait }
import ./caravans { buy, caravan, salt_at_home, salt_run, three_good_trips, visit }
import ./maps { dry_coast, salt_coast }
import ./player { Player, ann_on_salt_road, open_and_dispatch, open_and_join }
import ./steps { is_catching_up, is_refused, sign_up, with_server }

with scenarios

// Her caravan is to make the salt run three times, and is first back on day 5.
fn ann_with_three_runs(rest_days: Int? = none) -> Player {
  open_and_dispatch(sign_up("ann"), salt_run().repeating(3, rest_days))
}

test "a caravan that's stopped on the road finishes its trip, and tells nothing until then" {
  with_server(() => {
    client = sign_up("ann")
    games = [salt_coast(), dry_coast()].map(
      map => open_and_dispatch(client, salt_run().repeating(3), map)
    )
    games[1].wait_for_day(9)
    for ann in games {
      for _ in 0..2 {
        stopped = ann.stop()
        expect stopped.status() == 200 and stopped.body == `{"last_trip":2}`
      }

      ann.expect_at_home(975)
      home = ann.home()
      shown = ["trip", "profit_so_far", "stopping"]
      expect shown.map(field => home.json_at("caravans_out.0.{field}")) == ["2", "75", "true"]
    }

    games[1].wait_for_day(10)
    games[0].expect_at_home(1150)
    games[1].expect_at_home(1015, salt: 5)
    for ann in games {
      expect ann.trips().text_at("trips.0.ended") == "stopped" and ann.stop().status() == 404
    }
  })
}

test "a caravan that's stopped while it rests is refunded at once" {
  with_server(() => {
    ann = ann_with_three_runs(rest_days: 3)
    ann.wait_for_day(5)
    expect ann.home().int_at("caravans_out.0.leaves_on") == 9
    ann.wait_for_day(8)
    expect ann.stop().body == `{"last_trip":1}`
    for _ in 0..2 {
      ann.expect_at_home(1075)
      expect ann.home().int_at("caravans_out.size") == 0 and ann.story() == three_good_trips[..1]
      wait(30s)
    }
  })
}

test "a caravan that's stopped on the day that it leaves makes that trip" {
  with_server(() => {
    ann = ann_with_three_runs(rest_days: 3)
    ann.wait_for_day(9)
    expect ann.stop().body == `{"last_trip":2}`
    ann.wait_for_day(13)
    ann.expect_at_home(1150)
  })
}

test "a caravan that's stopped before its first trip frees its place, but not its number" {
  with_server(() => {
    ann = ann_with_three_runs(rest_days: 3)
    expect ann.stop().body == `{"last_trip":0}` and ann.story().is_empty()
    ann.expect_at_home(1000)
    for number in 2..=6 { expect ann.dispatch(salt_run()).int_at("number") == number }
  })
}

test "a resting caravan is one of five, and only its owner can stop it" {
  with_server(() => {
    ann = ann_with_three_runs(rest_days: 20)
    (cat, stranger) = (ann.rival("cat", "A"), ann.invite(sign_up("dan")))
    ann.wait_for_day(6)
    visit_c = caravan([visit(["C"])])
    for i in 1..=4 {
      sent = ann.dispatch(visit_c)
      expect sent.status() == 201 and ann.home().json_at("caravans_out.{i}") == sent.body
      expect not sent.body.contains("repeat") and not sent.body.contains("trip")
    }

    for (reply, status, code) in [
      (ann.dispatch(visit_c), 409, "no_caravan"),
      (ann.stop(2), 409, "not_repeating"),
      (ann.stop(6), 404, "not_found"),
      (ann.stop(-1), 404, "not_found"),
      (cat.stop(1), 404, "not_found"),
      (stranger.stop(1), 403, "not_joined"),
      (stranger.stop(0), 403, "not_joined"),
    ] {
      expect is_refused(reply, status, code)
    }

    expect ann.home().json_at("caravans_out.0.stopping") == "false"
  })
}

test "whatever fails, a stop refunds once" {
  set_time_limit(5m)
  with_server(() => {
    ann = ann_on_salt_road()
    _ = ann.dispatch(salt_at_home(purse: 100).repeating(3, rest_days: 1000))
    wait(61s)
    once = ann.with_idempotency_key()
    first = simulate(() => once.stop())

    if first.end is :status(200) { expect ann.home().int_at("coins") == 200 - 21 }
    expect once.stop().body == `{"last_trip":1}`
    expect ann.stop().status() == 404
    home = ann.home()
    expect home.int_at("coins") == 200 - 21 and home.json_at("warehouse") == `{"salt":2}`
  })
}

test "of several stops at the same time, one refunds the caravan" {
  with_server(() => {
    ann = ann_with_three_runs(rest_days: 1000)
    ann.wait_for_day(5)
    statuses = simulate(only: [], () => tasks.map_index(3, _ => ann.stop().status()))
    expect statuses.sorted() == [200, 404, 404]
    ann.expect_at_home(1075)
  })
}

// The caravan is back on day 5, and leaves again on day 6. The disk is slow, so the job is too.
test "a stop that races a dawn says how many trips are made" {
  (dawn, early) = (each(5, 6), each(0ms, 10ms, 50ms))
  with_server(() => {
    ann = ann_with_three_runs()
    ann.wait_for_day(dawn - 1)
    set_disk_fault(:slow(20ms))
    wait(1s - early)
    replies = tasks.map_index(2, _ => ann.stop()).filter(reply => reply.status() != 404)
    ann.wait_for_day(20)
    made = ann.story().size
    expect not replies.is_empty() and replies.all(reply => reply.int_at("last_trip") == made)
    ann.expect_at_home(1000 + 75 * made)
  })
}

// On day 3 Ann's caravans reach B, where one turns for home and the other goes on to C. So on day 5
// only the first game has an arrival to save.
test "while the disk is full, a stop gets the same reply wherever the caravan is" {
  was_stopped = each(false, true)
  with_server(() => {
    client = sign_up("ann")
    games = [30, 31].map(price => {
      open_and_join(client, salt_coast().with_salt_in("B", salt => salt.price = price))
    })

    body = caravan([buy(1, "salt", 30, ["B", "C"]), visit(["A", "C"])], 99).repeating(2)
    for ann in games { _ = ann.dispatch(body) }
    games[1].wait_for_day(4)
    if was_stopped {
      for ann in games { _ = ann.stop() }
    }

    set_disk_fault(:full)
    for today in 5..=10 {
      games[1].wait_for_day(today)
      expect games[0].stop().body == games[1].stop().body
    }

    expect games.all(ann => is_catching_up(ann.stop(9)))
  })
}
