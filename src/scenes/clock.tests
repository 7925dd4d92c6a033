// What players are told when the machine's clock is set back.
import random
import server/scenarios { kill, move_clock, power_loss, set_disk_fault, start, wait }
import ./caravans { caravan, visit }
import ./catching_up { open_twins, twin_ends }
import ./player { Player }
import ./steps { Halt, clock_time, sign_up, with_server }

with scenarios

test "a game's time stands still until the clock has made up a small step back" {
  with_server(() => {
    twins = open_twins(sign_up("ann"))
    wait(4s)
    for ann in twins { expect ann.home().int_at("day") == 4 }
    move_clock(-30s)
    for ann in twins {
      expect ann.dispatch(caravan([visit(["B"])])).int_at("leaves_on") == 5
    }

    for _ in 0..30 {
      for ann in twins {
        home = ann.home()
        expect home.int_at("day") == 4
        expect home.text_at("news.0.town") == "A" and home.int_at("news.0.day") == 4
      }

      wait(1s)
    }

    wait(6s)
    for i, ann in twins { expect ann.home().int_at("coins") == twin_ends[i].coins }
  })
}

test "a step back of over a minute, or while the server is stopped, is followed" {
  with_server(() => {
    ann = open_twins(sign_up("ann"))[0]
    wait(200s)
    move_clock(-61s)
    expect ann.home().int_at("day") == 139
    wait(2s)
    move_clock(-60s)
    expect ann.home().int_at("day") == 141
    kill()
    move_clock(-10s)
    start([])
    expect ann.home().int_at("day") == 71
  })
}

test "time goes on standing still after a restart" {
  halt = each(Halt.all)
  with_server(() => {
    twins = open_twins(sign_up("ann"))
    wait(8500ms)
    move_clock(-7s)
    wait(1s)
    halt.stop_server()
    start([])
    while twins[0].clock_day() <= 9 {
      for ann in twins {
        earliest = max(8, ann.clock_day())
        expect earliest <= ann.home().int_at("day") <= max(8, ann.clock_day())
      }

      wait(250ms)
    }
  })
}

test "a standstill outlasts several restarts, unless the clock is then over a minute short" {
  with_server(() => {
    ann = open_twins(sign_up("ann"))[0]
    wait(200s)
    move_clock(-59s)
    for _ in 0..3 {
      wait(500ms)
      kill()
      start([])
      expect ann.home().int_at("day") == 200
    }

    move_clock(-5s)
    wait(500ms)
    expect ann.home().int_at("day") == 200
    start([])
    expect ann.home().int_at("day") == ann.clock_day() < 140

    // It doesn't come back once the clock is within a minute of it.
    wait(10s)
    start([])
    expect ann.home().int_at("day") == ann.clock_day() < 150
  })
}

test "a standstill that began on a full disk is saved once there's room" {
  with_server(() => {
    ann = open_twins(sign_up("ann"))[0]
    wait(30s)
    set_disk_fault(:full)
    move_clock(-20s)
    wait(2s)
    set_disk_fault(:ok)
    wait(2s)
    power_loss()
    start([])
    expect ann.home().int_at("day") == 30
  })
}

// The day that a home, a dispatch or a newcomer's join says that it is.
fn day_shown(edit rng: random.Rng, ann: Player, newcomer: Player) -> Int {
  match rng.below(4) {
    0 => {
      sent = ann.dispatch(caravan([visit(["B"])]))
      if sent.status() != 409 { return sent.int_at("leaves_on") - 1 }
    }
    1 => {
      joined = newcomer.join("C")
      if joined.status() != 409 { return joined.int_at("day") }
    }
    else => {}
  }

  ann.home().int_at("day")
}

// The server may have missed the last tenth of a second before a step, unless somebody asked then.
// It has half a second to note a step before it's stopped.
test "through any small steps back and restarts, the day is the latest that the clock has reached" (
  seed: u64,
) {
  with_server(() => {
    (host, bo) = (sign_up("ann"), sign_up("bo"))
    twins = open_twins(host)
    var rng = random.new(seed), reached = Moment.epoch(), seen = [0, 0]
    for _ in 0..12 {
      wait(1ms * rng.below(if rng.below(4) == 0 { 40_000 } else { 3000 }))
      reached = max(reached, clock_time())
      if rng.below(3) == 0 { move_clock(-[1ms, 700ms, 3s, 40s, 60s][rng.below(5)]) }
      if rng.below(3) == 0 and reached - clock_time() <= 60s {
        wait(500ms)
        Halt.all[rng.below(3)].stop_server()
        wait([0s, 300ms, 4s][rng.below(3)])
        start([])
        reached = max(reached, clock_time())
      }

      for i, ann in twins {
        if rng.below(3) == 0 { continue }
        earliest = max(seen[i], ann.day_at(reached - 101ms))
        seen[i] = day_shown(edit rng, ann, ann.invite(bo))
        expect earliest <= seen[i] <= ann.day_at(max(reached, clock_time()))
      }
    }
  })
}
