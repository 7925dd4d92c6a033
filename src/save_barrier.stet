// Finds a time by which every change to the store has been saved, or has failed.
//
// A change counts from when the store takes it up, but isn't in `database.state()` until it's been
// saved. A *barrier* is an empty change, which ends only once all those before it have. A read
// isn't allowed to make a change, so a background task makes one for all the reads that are
// waiting.
import tasks
import server/rules
import ./state { database, max_lateness }

const retry_interval = 50ms

// The store fails a change with this status when its disk or its memory is full.
const status_for_no_room = 507

const barrier_wanted = tasks.Notify.new()
const barrier_ended = tasks.Notify.new()

pub type Progress {
  // When the last barrier to end began. Every change from before then has been saved, or has
  // failed.
  pub readonly saved_until: Moment = Moment.epoch(),
  next_wanted_since: MonotonicTime? = none,
}

pub fn Progress.new() -> Progress { Progress {} }

fn Progress.current(self) -> Progress { self }

fn Progress.want_next(edit self, since: MonotonicTime) {
  @next_wanted_since = @next_wanted_since else since
  barrier_wanted.wake_all()
}

fn Progress.note_end(edit self, began: Moment) {
  self = Progress { saved_until: began }
  barrier_ended.wake_all()
}

pub locked port Barriers = Progress { current, want_next, note_end }

// Whether a read has waited too long for the next barrier, as when the disk stalls or gives errors.
pub fn Progress.is_stuck(self) -> Bool {
  @next_wanted_since is some(since) and Clock.monotonic() - since >= max_lateness
}

// Asks for a later barrier than the one that was `seen`, and waits a short while for it to end.
pub fn wait_for_next(seen: Progress) {
  Barriers.want_next(Clock.monotonic())
  _ = barrier_ended.wait_until(retry_interval, () => {
    Barriers.current().saved_until != seen.saved_until
  })
}

// Run this in the background.
pub fn make_when_wanted() {
  while barrier_wanted.wait_until(forever, () => Barriers.current().next_wanted_since is not none) {
    began = Clock.now()
    if wait_for_earlier_changes() {
      Barriers.note_end(began)
    } else {
      _ = tasks.sleep(retry_interval)
    }
  }
}

// Returns whether it's known how they all ended.
fn wait_for_earlier_changes() -> Bool {
  // This writes nothing, but it returns only once all that it could see has been saved.
  database.change(rules.no_caller(), (_, _) => {}) catch e {
    // What found no room is gone. After any other failure, a restart may still find it saved.
    return e.status == status_for_no_room
  }

  true
}
