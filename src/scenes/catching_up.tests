// What players are told when the server has fallen behind, after an outage or on a bad disk.
import tasks
import server/scenarios { TestClient, main_host, power_loss, set_disk_fault, start, wait }
import ./caravans { buy, caravan, long_tour, salt_run, salt_to_hill, visit }
import ./maps { three_towns }
import ./player { Player, ann_on_salt_road, open_and_dispatch }
import ./steps { is_catching_up, sign_up, until_answered, with_server }

with scenarios

// Two games that differ only in B's price. In the first, the host's caravan buys there on day 3. In
// the second it goes on to C.
pub fn open_twins(host: TestClient) -> List<Player> {
  body = caravan([buy(1, "salt", 10, ["B", "C"])], 1000)
  [10, 11].map(price => {
    open_and_dispatch(host, body, three_towns().with_salt_in("B", salt => salt.price = price))
  })
}

pub data TripEnd { returns_on: Int, coins: Int }

// How that caravan's trip ends in each of them.
pub const twin_ends = [TripEnd { returns_on: 5, coins: 990 }, TripEnd { returns_on: 9, coins: 995 }]

fn expect_trips_are_over(twins: [Player]) {
  for i, ann in twins {
    home = ann.await_home()
    expect home.int_at("day") == ann.clock_day() and home.int_at("coins") == twin_ends[i].coins
    expect home.json_at("warehouse") == `{"salt":1}` and home.int_at("caravans_out.size") == 0
    trips = ann.trips()
    expect trips.int_at("trips.size") == 1
    expect trips.int_at("trips.0.returned_on") == twin_ends[i].returns_on
  }
}

test "arrivals that fall in an outage are run afterward, on their own days" {
  with_server(() => {
    ann = ann_on_salt_road()
    _ = ann.dispatch(salt_to_hill().then(long_tour()))
    power_loss()
    wait(2h)
    start([])
    wait(2s)
    trip = ann.trips()
    expect trip.int_at("trips.0.returned_on") == 61 and trip.int_at("trips.0.profit") == 75
    expect ann.home().int_at("day") == 120
  })
}

// No arrivals are run from day 4 to day 20. The disk is then slow, so that requests come first.
fn hold_up_until_day_20() {
  wait(4s)
  main_host().pause(16s)
  set_disk_fault(:slow(20ms))
  wait(16s)
}

test "after a hold-up, a home shows the clock's day, wherever its caravan went" {
  with_server(() => {
    twins = open_twins(sign_up("ann"))
    hold_up_until_day_20()
    homes = tasks.map(twins, ann => ann.await_home())
    expect homes.map(home => home.int_at("day")) == [20, 20]
    expect_trips_are_over(twins)
  })
}

test "after a hold-up, a merchant can spend what was due home during it" {
  with_server(() => {
    twins = open_twins(sign_up("ann"))
    hold_up_until_day_20()
    body = caravan([visit(["B"])], 990).carrying(1, "salt")
    tasks.each_index(2, i => {
      once = twins[i].with_idempotency_key("k{i}")
      sent = until_answered(() => once.dispatch(body))
      expect sent.status() == 201 and sent.int_at("number") == 2 and sent.int_at("leaves_on") == 21
      home = twins[i].await_home()
      expect home.int_at("caravans_out.size") == 1 and home.int_at("coins") == [0, 5][i]
    })
  })
}

// Asks for both homes and both lists of trips. All are refused, or all are right for the clock's
// day. Returns whether they were answered.
fn expect_twins_alike(twins: [Player]) -> Bool {
  days = twins.map(ann => ann.clock_day())
  replies = tasks.map_index(4, i => twins[i / 2].get(["home", "trips"][i % 2]))
  if replies.all(is_catching_up) { return false }
  for i, ann in twins {
    (home, trips) = (replies[2 * i], replies[2 * i + 1])
    TripEnd { returns_on, coins } = twin_ends[i]
    today = home.int_at("day")
    expect days[i] <= today <= ann.clock_day()
    expect home.int_at("coins") == if today >= returns_on { coins } else { 0 }
    if days[i] >= returns_on { expect trips.int_at("trips.size") == 1 }
    if ann.clock_day() < returns_on { expect trips.int_at("trips.size") == 0 }
  }

  true
}

test "while the disk is full, two games both show the clock's day or both refuse" {
  with_server(() => {
    twins = open_twins(sign_up("ann"))
    wait(4500ms)
    set_disk_fault(:full)
    for _ in 4..20 {
      _ = expect_twins_alike(twins)
      wait(1s)
    }

    set_disk_fault(:ok)
    expect_trips_are_over(twins)
  })
}

test "a full disk doesn't refuse a home until an arrival is five seconds late" {
  with_server(() => {
    ann = open_and_dispatch(sign_up("ann"), salt_run())
    set_disk_fault(:full)
    for today in 1..=5 {
      ann.wait_for_day(today)
      expect ann.home().int_at("day") == today
    }

    ann.wait_for_day(6)
    expect is_catching_up(ann.home())
  })
}

test "at an ordinary dawn nobody is refused, or shown the day before" {
  set_time_limit(2m)
  with_server(() => {
    twins = open_twins(sign_up("ann"))
    set_disk_fault(:slow(20ms))
    while twins[0].clock_day() <= 10 {
      expect expect_twins_alike(twins)
      wait(10ms)
    }
  })
}
