// What happens to a member's games and caravans when they delete their account.
import random
import server/scenarios { power_loss, set_disk_fault, start, stored_rows, wait }
import ./caravans { buy, caravan, long_tour, salt_to_hill, visit }
import ./maps { GameBody, dry_coast, steep_coast }
import ./player { Player, ann_on_salt_road, open_and_join }
import ./steps { Halt, sign_up, with_server }

with scenarios

test "a game ends for everyone when its host leaves" {
  with_server(() => {
    ann = open_and_join(sign_up("ann"), steep_coast())
    bob = ann.rival("bob", "A")
    expect ann.leave().status() == 204
    expect bob.home().status() == 404 and bob.trips().status() == 404
    wait(1s)
    expect bob.page().status() == 404 and bob.client.get("/games").int_at("games.size") == 0
  })
}

test "a game goes on when a player leaves with a caravan on the road" {
  with_server(() => {
    ann = ann_on_salt_road()
    bo = ann.rival("bo", "Brine")
    for player in [ann, bo] { _ = player.dispatch(salt_to_hill(max_price: 99)) }
    wait(2m)
    expect ann.leave().status() == 204
    wait(10m)

    // Ann had bought first, but never sold.
    expect bo.home().int_at("profit") == 135 - (15 + 16 + 17 + 18 + 19)
    expect stored_rows("trips").size == 1
  })
}

// Ford's stock never recovers, so it shows whether Ann's caravan got there on day 63.
test "a member who leaves while a game catches up doesn't undo what was due before then" {
  with_server(() => {
    ann = ann_on_salt_road()
    bo = ann.rival("bo", "Ford")
    _ = ann.dispatch(caravan(long_tour(), 99).then([buy(3, "salt", 99, ["Ford"])]))
    power_loss()
    wait(2h)

    // The disk is slow, so that she leaves before the game has caught up.
    set_disk_fault(:slow(100ms))
    start([])
    expect ann.client.call("DELETE", "/me", `{"password":"ann password"}`).status() == 204
    wait(10s)
    expect bo.home().int_at("news.0.prices.salt.stock") == 50 - 3
    expect stored_rows("trips").is_empty()
  })
}

// The server is stopped as soon as the reply has come.
fn leave_and_halt(player: Player, halt: Halt) {
  set_disk_fault(:slow(100ms))
  expect player.leave().status() == 204
  halt.stop_server()
  set_disk_fault(:ok)
}

// Returns Ann and Bob. His caravan is due to buy all 10 salt in her town on day 3.
fn ann_and_buyer() -> (Player, Player) {
  host = open_and_join(sign_up("host"), dry_coast())
  (ann, bob) = (host.rival("ann", "B"), host.rival("bob", "A"))
  expect bob.dispatch(caravan([buy(10, "salt", 99, ["B"])], 500)).int_at("leaves_on") == 1
  (ann, bob)
}

fn stock_at_home(player: Player) -> Int { player.await_home().int_at("news.0.prices.salt.stock") }

test "a deleted member's caravan does nothing later, though the server stops at once" {
  (halt, (left_on, stock)) = (each(Halt.all), each((0, 10), (3, 0)))
  with_server(() => {
    (ann, bob) = ann_and_buyer()
    if left_on > 0 { bob.wait_for_day(left_on) }
    leave_and_halt(bob, halt)
    ann.wait_for_day(4)
    start([])
    expect stock_at_home(ann) == stock
    wait(2s)
    expect stock_at_home(ann) == stock
  })
}

test "a home leaves out a deleted member's caravan even if the disk then fills" {
  with_server(() => {
    (ann, bob) = ann_and_buyer()
    leave_and_halt(bob, :crash)
    set_disk_fault(:full)
    start([])
    ann.wait_for_day(4)
    expect stock_at_home(ann) == 10 and stored_rows("leavers").size == 1
    set_disk_fault(:ok)
    wait(2m)
    expect stored_rows("leavers").is_empty() and stock_at_home(ann) == 10
  })
}

// Three rivals trade and carry news, and leave one by one. With `has_outages`, the server stops as
// each has their reply, and stays down for some days. Returns all that Ann then knows.
fn story_of_leavers(seed: u64, has_outages: Bool) -> List<Text> {
  var rng = random.new(seed), today = 0
  ann = open_and_join(sign_up("ann{has_outages}"), GameBody { ..dry_coast(), seconds_per_day: 3 })
  rivals = List.filled_by(3, i => ann.rival("rival{i}{has_outages}", ["A", "B", "C"][rng.below(3)]))
  _ = ann.dispatch(caravan([visit(["C"])], 100).repeating(100))
  for rival in rivals {
    town = ["A", "B", "C"][rng.below(3)]
    sent = rival.dispatch(caravan([buy(1, "salt", 99, [town])], 500).repeating(100))
    expect sent.int_at("leaves_on") == 1
  }

  for rival in rivals {
    today += rng.below(5)
    (halt, days_down) = (Halt.all[rng.below(3)], 1 + rng.below(12))
    rival.wait_for_day(today + 1, early: 1s)
    if has_outages { leave_and_halt(rival, halt) } else { _ = rival.leave() }
    today += days_down
    ann.wait_for_day(today)
    if has_outages { start([]) }
  }

  home = ann.await_home()
  expect home.int_at("day") == today
  [home.json_at("news"), home.json_at("caravans_out"), ann.await_trips().body]
}

test "whenever members leave, a game goes the same with outages as without" (seed: u64) {
  with_server(() => {
    expect story_of_leavers(seed, has_outages: true) == story_of_leavers(seed, has_outages: false)
  })
}
