// The server's clock. If the machine's is set back by up to a minute, this one stands still until
// that has been made up. It follows a larger step, which may be a wrong clock being put right.
//
// Routes, jobs and the store's `tx.now` all read it, so no game is run past the time that a later
// request is given. A standstill is saved, so that it goes on after a restart.
import serving
import tasks
import server/rules
import ./state { database }

const max_step_back = 60s
const reading_interval = 100ms
const retry_interval = 1s

// These are times in milliseconds, which all cores share. They can't be in a locked value, because
// the store reads the clock while it holds its own lock.
const gauges = serving.Counters.new(2)
const last_reading = gauges.id(0)
const highest_reading = gauges.id(1)

pub data SteadyClock {}

pub SteadyClock is Clock {
  fn now(self) -> Moment {
    previous = ProcessCounters.count(last_reading)
    reading = Clock.now().ms()
    step_back = previous - reading

    // They're lowered in one order and raised in the other. So if another core puts back a reading
    // from before a large step, the next call sees that step again.
    if step_back > 0 { ProcessCounters.give(last_reading, step_back) }
    if step_back > max_step_back.ms() {
      ProcessCounters.give(highest_reading, ProcessCounters.count(highest_reading))
    }

    highest = raise(highest_reading, reading)
    _ = raise(last_reading, reading)
    Moment.from_ms(highest)
  }

  forward monotonic, monotonic_micros
}

// Makes the gauge at least `value`, and returns what it then is.
fn raise(gauge: Int, value: Int) -> Int {
  loop {
    current = ProcessCounters.count(gauge)
    if current >= value { return current }

    // This is refused if another core has raised it meanwhile.
    if ProcessCounters.take(gauge, value - current, value) {
      ProcessCounters.keep(gauge, value - current)
      return value
    }
  }
}

// Run this in the background. Otherwise a quiet server's time could stand still at its last
// arrival, and so tell when that was.
pub fn keep_reading() {
  while tasks.sleep(reading_interval) is :woke { _ = Clock.now() }
}

// Run this in the background too. It's apart from `keep_reading`, since it waits for the disk.
pub fn keep_standstill_saved() {
  var previous = Clock.now()
  while tasks.sleep(reading_interval) is :woke {
    now = Clock.now()
    standstill = if now == previous { some(now) } else { none }
    previous = now
    if standstill == database.state().standstill { continue }
    database.change(rules.no_caller(), (state, tx) => {
      tx.allow_when_full()
      state.standstill = standstill
    }) catch _ {
      _ = tasks.sleep(retry_interval)  // The store has logged why.
    }
  }
}

// Call this before any game is run or shown.
pub fn resume_standstill() {
  standstill = database.state().standstill else return
  if standstill - Clock.now() <= max_step_back { _ = raise(highest_reading, standstill.ms()) }
}
