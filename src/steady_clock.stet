// The server's clock. If the machine's is set back by up to a minute, this one stands still until
// that has been made up. It follows a larger step, which may be a wrong clock being put right.
//
// Routes, jobs and the store's `tx.now` all read it, so no game is run past the time that a later
// request is given. A standstill is saved, so that it goes on after a restart.
import serving
import tasks
import server/rules
import ./gauge { Gauge }
import ./state { database }

const max_step_back = 60s
const reading_interval = 100ms
const retry_interval = 1s

// These are the machine's times in milliseconds. They can't be in a locked value, because the store
// reads the clock while it holds its own lock.
const counters = serving.Counters.new(2)
const last_reading = Gauge { counter: counters.id(0) }
const highest_reading = Gauge { counter: counters.id(1) }  // since the last large step back

pub data SteadyClock {}

pub SteadyClock is Clock {
  // It's the highest reading so far, which a large step back clears.
  fn now(self) -> Moment {
    previous = last_reading.value()
    reading = Clock.now().ms()
    step_back = previous - reading

    // They're lowered in one order and raised in the other. So if another core puts back a reading
    // from before a large step, the next call sees that step again.
    if step_back > 0 { last_reading.lower_by(step_back) }
    if step_back > max_step_back.ms() { highest_reading.clear() }
    highest = highest_reading.raise_to(reading)
    _ = last_reading.raise_to(reading)
    Moment.from_ms(highest)
  }

  forward monotonic, monotonic_micros
}

// Run this in the background. Otherwise a quiet server's time could stand still at its last
// arrival, and so tell when that was.
pub fn keep_reading() {
  while tasks.sleep(reading_interval) is :woke { _ = Clock.now() }
}

// Run this in the background too. It's apart from `keep_reading`, since it waits for the disk.
pub fn keep_standstill_saved() {
  var previous = Clock.now()
  while tasks.sleep(reading_interval) is :woke {
    now = Clock.now()
    standstill = if now == previous { some(now) } else { none }
    previous = now
    if standstill == database.state().standstill { continue }
    database.change(rules.no_caller(), (state, tx) => {
      tx.allow_when_full()
      state.standstill = standstill
    }) catch _ {
      _ = tasks.sleep(retry_interval)  // The store has logged why.
    }
  }
}

// Call this before any game is run or shown.
pub fn resume_standstill() {
  standstill = database.state().standstill else return
  if standstill - Clock.now() <= max_step_back { _ = highest_reading.raise_to(standstill.ms()) }
}
