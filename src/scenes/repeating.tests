// Caravans that make their trip again and again.
import server/scenarios { kill, start, wait }
import ./caravans { CaravanBody, salt_at_home, salt_run, three_good_trips }
import ./maps { dry_coast }
import ./player { ann_on_salt_road, open_and_dispatch, open_and_join }
import ./steps { is_bad_field, sign_up, with_field, with_server }

with scenarios

test "a caravan repeats its trip, and isn't put off by its own last sale" {
  with_server(() => {
    ann = open_and_join(sign_up("ann"))
    sent = ann.dispatch(salt_run().repeating(3))
    expect sent.json_at("repeat") == `{"trips":3,"rest_days":0}` and sent.int_at("trip") == 1
    expect not sent.contains("profit_so_far") and not sent.contains("stopping")

    ann.wait_for_day(5)
    home = ann.home()
    expect home.int_at("coins") == 975 and home.int_at("profit") == 75
    expect home.int_at("news.1.prices.salt.sell_at") == 24
    shown = ["trip", "leaves_on", "purse", "profit_so_far"]
    expect shown.map(field => home.int_at("caravans_out.0.{field}")) == [2, 6, 100, 75]

    ann.wait_for_day(15)
    ann.expect_at_home(1225)
    expect ann.home().int_at("caravans_out.size") == 0 and ann.story() == three_good_trips
    trips = ann.trips()
    expect trips.json_at("trips.2.sent") == sent.body.replace(`"back_by":5,`, "")
    expect trips.body.count("ended") == 1
    for i in 0..3 {
      expect trips.int_at("trips.{i}.sent.number") == 1
      expect trips.int_at("trips.{i}.sent.trip") == 3 - i
    }
  })
}

test "a caravan repeats its trip through an outage" {
  with_server(() => {
    ann = open_and_dispatch(sign_up("ann"), salt_run().repeating(3))
    ann.wait_for_day(4)
    kill()
    ann.wait_for_day(20)
    start([])
    ann.expect_at_home(1225)
    expect ann.story() == three_good_trips
  })
}

test "a repeating caravan keeps what it couldn't sell, and gives up unless it has finished" {
  (most_trips, shown, ended) = each(
    (9, `{"trips":9,"rest_days":0,"give_up_after":2}`, "gave_up"),
    (3, `{"trips":3,"rest_days":0,"give_up_after":2}`, "finished"),
  )

  with_server(() => {
    body = salt_run().repeating(most_trips, rest_days: 0, give_up_after: 2)
    ann = open_and_dispatch(sign_up("ann"), body, dry_coast())
    ann.wait_for_day(10)
    ann.expect_at_home(975)
    home = ann.home()
    expect home.int_at("profit") == 15 and home.json_at("caravans_out.0.repeat") == shown
    expect home.int_at("caravans_out.0.purse") == 40
    expect home.json_at("caravans_out.0.cargo") == `{"salt":5}`
    trips = ann.trips()
    expect trips.int_at("trips.0.coins") == 40 and trips.json_at("trips.0.goods") == `{"salt":5}`

    ann.wait_for_day(15)
    ann.expect_at_home(982, salt: 8)
    expect ann.home().int_at("profit") == -18
    expect ann.story() == [
      three_good_trips[0],
      "6 to 10, bought 5 for 60, no_deal",
      "11 to 15, bought 3 for 33, no_deal, {ended}",
    ]
  })
}

test "for ties, a repeating caravan was dispatched at the dawn when it returned" {
  with_server(() => {
    ann = open_and_dispatch(sign_up("ann"), salt_run().repeating(2))
    (bob, cat) = (ann.rival("bob", "C"), ann.rival("cat", "A"))
    ann.wait_for_day(3)
    _ = bob.dispatch(salt_run(buy_in: ["C"]))
    ann.wait_for_day(5)
    _ = cat.dispatch(salt_run())
    ann.wait_for_day(10)
    ann.expect_at_home(1015, salt: 5)
    ann.wait_for_day(12)
    expect ann.story()[1] == "6 to 10, bought 5 for 60, no_deal, finished"
    expect cat.story() == ["6 to 6, bought 5 for 85, skipped by 3"]
    expect bob.story() == ["4 to 12, bought 5 for 60, sold 5 for 135"]
  })
}

test "a report from after its last return turns a repeating caravan away, once" {
  with_server(() => {
    ann = open_and_dispatch(sign_up("ann"), salt_run().repeating(3, rest_days: 5))
    cat = ann.rival("cat", "A")
    ann.wait_for_day(4)
    _ = cat.dispatch(CaravanBody { ..salt_run(), trust_days: 0 })
    ann.wait_for_day(21)
    expect cat.story() == ["5 to 9, bought 5 for 60, sold 4 for 106"]
    expect ann.story() == [
      three_good_trips[0],
      "11 to 11, bought 5 for 60, skipped by 7",
      "17 to 21, bought 3 for 33, sold 5 for 135, finished",
    ]

    trips = ann.trips()
    expect trips.int_at("trips.0.sent.purse") == 40
    expect trips.json_at("trips.0.sent.cargo") == `{"salt":5}`
    ann.expect_at_home(1117, salt: 3)
  })
}

test "a repeat that's out of range is refused, and costs nothing" {
  with_server(() => {
    (ann, run) = (open_and_join(sign_up("ann")), salt_run())
    for (body, field) in [
      (run.repeating(none), "trips"),
      (run.repeating(1), "trips"),
      (run.repeating(101), "trips"),
      (run.repeating(2, rest_days: -1), "rest_days"),
      (run.repeating(2, rest_days: 1001), "rest_days"),
      (run.repeating(2, give_up_after: 0), "give_up_after"),
      (run.repeating(2, give_up_after: 101), "give_up_after"),
    ] {
      expect is_bad_field(ann.dispatch(body), "repeat.{field}")
    }

    ann.expect_at_home(1000)
    largest = ann.dispatch(run.repeating(100, rest_days: 1000, give_up_after: 100))
    expect largest.int_at("number") == 1
    expect largest.json_at("repeat") == `{"trips":100,"rest_days":1000,"give_up_after":100}`
    once = ann.post("caravans", with_field(run, "repeat", "null"))
    expect once.status() == 201 and not once.body.contains("repeat")
  })
}

test "whatever fails, each trip of a repeating caravan is paid and logged once" {
  set_time_limit(5m)
  with_server(() => {
    ann = ann_on_salt_road()
    _ = ann.dispatch(salt_at_home(purse: 100).repeating(3))
    simulate(() => wait(2m + 1s))
    wait(3m)
    home = ann.home()
    expect home.int_at("coins") == 200 - 69 and home.json_at("warehouse") == `{"salt":6}`
    trips = ann.trips()
    expect trips.int_at("trips.size") == 3
    expect [2, 1, 0].map(i => trips.int_at("trips.{i}.profit")) == [-21, -23, -25]
  })
}
