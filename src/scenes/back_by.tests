// The day by which a caravan is shown to be back.
import server/scenarios { kill, power_loss, set_disk_fault, start }
import ./caravans { buy, caravan, salt_run, sell, visit }
import ./maps { Town, road, salt_coast }
import ./player { Player, open_and_join }
import ./steps { sign_up, with_server }

with scenarios

test "a caravan shows when it will be back, until it is" {
  with_server(() => {
    ann = open_and_join(sign_up("ann"))
    expect ann.dispatch(salt_run()).int_at("back_by") == 5
    ann.expect_back_by(0, 4, [5])
    ann.expect_back_by(5, 5, [])
    expect ann.trips().int_at("trips.0.returned_on") == 5 and not ann.trips().contains("back_by")
  })
}

test "back_by counts each town in turn, even home or the same one twice" {
  with_server(() => {
    ann = open_and_join(sign_up("ann"))
    for (order, back_by) in [
      (visit(["C", "A", "B"]), 17),
      (visit(["B", "B"]), 5),
      (visit(["A"]), 1),
    ] {
      expect ann.dispatch(caravan([order], 100)).int_at("back_by") == back_by
    }

    ann.expect_back_by(0, 0, [17, 5, 1])
    ann.expect_back_by(1, 4, [17, 5])
    ann.expect_back_by(5, 16, [17])
    ann.expect_back_by(17, 17, [])
    expect [2, 1, 0].map(i => ann.trips().int_at("trips.{i}.returned_on")) == [1, 5, 17]
  })
}

test "back_by counts a fallback, but not a town that's skipped on setting out" {
  with_server(() => {
    ann = open_and_join(sign_up("ann"))
    expect ann.dispatch(salt_run(sell_in: ["B", "C"], min_price: 28)).int_at("back_by") == 13
    ann.expect_back_by(0, 12, [13])
    ann.expect_back_by(13, 13, [])
    expect ann.story() == ["1 to 13, bought 5 for 60, sold 2 for 57, no_deal"]
    ann.expect_at_home(997, salt: 3)

    sell_the_rest = caravan([sell("salt", 25, ["C", "B"])], 100).carrying(3, "salt")
    expect ann.dispatch(sell_the_rest).int_at("back_by") == 26
    ann.expect_back_by(13, 13, [26])
    ann.expect_back_by(14, 17, [18])
    ann.expect_back_by(18, 18, [])
    expect ann.story()[1] == "14 to 18, skipped by 7, sold 3 for 84"
  })
}

// On day 3 it sells all its salt in B, and drops C.
test "back_by doesn't tell that a town was dropped far from home" {
  with_server(() => {
    ann = open_and_join(sign_up("ann"))
    _ = ann.dispatch(salt_run(sell_in: ["B", "C"]))
    ann.expect_back_by(0, 4, [13])
    ann.expect_back_by(5, 5, [])
  })
}

// The same, but it's in A on day 5, and then visits B again.
test "back_by comes down when a caravan passes through home with a town dropped" {
  with_server(() => {
    ann = open_and_join(sign_up("ann"))
    _ = ann.dispatch(salt_run(sell_in: ["B", "C"]).then([visit(["A", "B"])]))
    ann.expect_back_by(0, 4, [17])
    ann.expect_back_by(5, 8, [9])
    ann.expect_back_by(9, 9, [])
  })
}

// In B on day 5, Bob's caravan tells Ann's that C is too dear, so it turns back. It's in A on day
// 7, on its way to D. Counted from day 3 without C, it would be back on day 5.
test "back_by counts the days spent making for a town that was then skipped" {
  with_server(() => {
    var with_d = salt_coast()
    with_d.towns.insert(0, Town { name: "D" })
    with_d.roads.insert(0, road("A", "D", 1))
    ann = open_and_join(sign_up("ann"), with_d)
    _ = ann.rival("bob", "C").dispatch(caravan([visit(["B"])]))
    ann.wait_for_day(2)
    _ = ann.dispatch(caravan([buy(1, "salt", 9, ["C", "D"])], 9))
    ann.expect_back_by(2, 6, [17])
    ann.expect_back_by(7, 8, [9])
    ann.expect_back_by(9, 9, [])
    expect ann.story() == ["3 to 9, skipped by 1, no_deal"]
  })
}

// Her caravan repeats. It gets all its salt in A, and so drops C each time that it sets out.
fn ann_with_unused_fallback() -> Player {
  ann = open_and_join(sign_up("ann"))
  sent = ann.dispatch(salt_run(buy_in: ["A", "C"]).repeating(3, rest_days: 3))
  expect sent.int_at("back_by") == 13
  ann
}

test "each trip's back_by begins with all its towns, and a stop doesn't change it" {
  with_server(() => {
    ann = ann_with_unused_fallback()
    ann.expect_back_by(0, 0, [13])
    ann.expect_back_by(1, 4, [5])
    ann.expect_back_by(5, 8, [21])
    expect ann.home().int_at("caravans_out.0.leaves_on") == 9
    ann.expect_back_by(9, 10, [13])
    expect ann.stop().body == `{"last_trip":2}`
    ann.expect_back_by(10, 12, [13])
    ann.expect_back_by(13, 13, [])
    expect ann.trips().int_at("trips.0.returned_on") == 13
  })
}

test "back_by outlasts a crash, and is brought up to date after an outage" {
  (killed_on, started_on, trip, back_by) = each((2, 2, 1, 5), (0, 10, 2, 13))
  with_server(() => {
    ann = ann_with_unused_fallback()
    if killed_on > 0 { ann.expect_back_by(1, killed_on, [5]) }
    kill()
    ann.wait_for_day(started_on)
    start([])
    ann.expect_back_by(started_on, started_on, [back_by])
    expect ann.home().int_at("caravans_out.0.trip") == trip
  })
}

test "a back_by that was shown before it could be saved outlasts a power failure" {
  with_server(() => {
    ann = ann_with_unused_fallback()
    set_disk_fault(:full)
    ann.expect_back_by(1, 2, [5])
    power_loss()
    set_disk_fault(:ok)
    start([])
    ann.expect_back_by(2, 4, [5])
  })
}
