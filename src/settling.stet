// What a home or a list of trips may be worked out from.
//
// A change counts from when it gets its turn in the store, but isn't in `database.state()` until
// it's been saved. So that state can lack a stop, dispatch or leaving from before the last dawn. A
// time is *settled* once every change from before it has been saved, or has failed. A read can't
// take a turn in the store to find that out, so a background task takes one for all who are
// waiting.
import error
import tasks
import server/rules
import ./state { State, catching_up_refusal, database, max_lateness }

const retry_interval = 50ms

const turn_wanted = tasks.Notify.new()
const turn_ended = tasks.Notify.new()

pub type Turns { settled: Moment = Moment.epoch(), wanted_since: MonotonicTime? = none }

pub fn Turns.new() -> Turns { Turns {} }

fn Turns.latest(self) -> Turns { self }

fn Turns.want(edit self, since: MonotonicTime) {
  @wanted_since = @wanted_since else since
  turn_wanted.wake_all()
}

fn Turns.end(edit self, settled: Moment) {
  self = Turns { settled }
  turn_ended.wake_all()
}

pub locked port Settling = Turns { latest, want, end }

// Returns the saved state, and a settled time on a day that the game's clock reached during this
// call. It fails with 404 or 503.
pub fn state_and_time(id: Str) -> (Frozen<State>, Moment) {
  asked_at = Clock.now()
  loop {
    // In this order, the state has all that's settled, and no game in it has been run past `now`.
    Turns { settled, wanted_since } = Settling.latest()
    saved = database.state()
    now = Clock.now()
    saved.check_answerable(id, now)

    // This refuses every game alike, even one that needs no turn.
    is_stuck = wanted_since is some(since) and Clock.monotonic() - since >= max_lateness
    if is_stuck or tasks.is_canceled() { fail catching_up_refusal() }

    // After a large step back of the clock, any of the other times can be later than `now`.
    calendar = error.found(saved.games.read(id, game => game.setup.calendar))
    if settled <= now and calendar.day_at(settled) >= calendar.day_at(min(asked_at, now)) {
      // A later change may have been saved along with the turn, and have run a game further.
      return (saved, if settled < saved.time_reached <= now { saved.time_reached } else { settled })
    }

    Settling.want(Clock.monotonic())
    _ = turn_ended.wait_until(retry_interval, () => Settling.latest().settled != settled)
  }
}

// Run this in the background.
pub fn take_turns() {
  while turn_wanted.wait_until(forever, () => Settling.latest().wanted_since is not none) {
    began = Clock.now()
    if wait_for_earlier_changes() { Settling.end(began) } else { _ = tasks.sleep(retry_interval) }
  }
}

// Returns whether it's known how they all ended.
fn wait_for_earlier_changes() -> Bool {
  // This writes nothing, but it returns only once all that it could see has been saved.
  database.change(rules.no_caller(), (_, _) => {}) catch e {
    // What found no room is gone. After any other failure, a restart may still find it saved.
    return e.status == 507
  }

  true
}
