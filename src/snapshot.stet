// The state and the time that a home or a list of trips is worked out from.
//
// The saved state can lack a stop, dispatch or leaving from before the last dawn, if that's still
// being saved. A day that was worked out without it could turn out untrue. So the first read after
// a dawn waits for a barrier (save_barrier.stet), and is answered for a time that the barrier
// covers.
import error
import tasks
import ./calendar { Calendar }
import ./save_barrier { Barriers, Progress }
import ./state { State, catching_up_refusal, database }

// The state has every change from before `time`, and no game in it has been run past that.
pub data Snapshot { state: Frozen<State>, time: Moment }

// Its time is on a day that the game's clock reached during this call. It fails with 404 or 503.
pub fn for_game(id: Str) -> Snapshot {
  asked_at = Clock.now()
  loop {
    progress = Barriers.current()
    if without_waiting(id, progress, asked_at) is some(snapshot) { return snapshot }
    save_barrier.wait_for_next(progress)
  }
}

// Returns none if it takes a later barrier.
fn without_waiting(id: Str, progress: Progress, asked_at: Moment) -> Snapshot? {
  // These are read after `progress`, and in this order. So the state has all that the barrier
  // waited for, and no game in it has been run past `now`.
  saved = database.state()
  now = Clock.now()
  check_not_refused(saved, id, progress, now)

  calendar = error.found(saved.games.read(id, game => game.setup.calendar))
  if not covers_day(progress.saved_until, calendar, asked_at, now) { return none }
  time = time_to_show(progress.saved_until, saved.arrivals_last_run_at, now)
  Snapshot { state: saved, time }
}

fn check_not_refused(saved: State, id: Str, progress: Progress, now: Moment) {
  saved.check_answerable(id, now)

  // This refuses every game alike, even one that needs no barrier.
  if progress.is_stuck() or tasks.is_canceled() { fail catching_up_refusal() }
}

// Whether a barrier is from the day on which the read was asked for, or a later one. After a large
// step back of the clock, either time can be later than `now`, and then doesn't count.
fn covers_day(saved_until: Moment, calendar: Calendar, asked_at: Moment, now: Moment) -> Bool {
  saved_until <= now and calendar.day_at(saved_until) >= calendar.day_at(min(asked_at, now))
}

// It's the barrier's time, unless arrivals that were run after that have been saved too. Those may
// have taken a game to a later day. A run that's later than `now` is from before a large step back.
fn time_to_show(saved_until: Moment, arrivals_last_run_at: Moment, now: Moment) -> Moment {
  if saved_until < arrivals_last_run_at <= now { arrivals_last_run_at } else { saved_until }
}
