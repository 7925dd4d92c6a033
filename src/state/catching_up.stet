// Bringing a game up to the clock's time, and when its players are refused instead.
part of state

const trips_kept = 100  // for each merchant

// A request runs its own game's arrivals, so long as none on the server is this late.
pub const max_lateness = 5s

// Whether no other game has changed since `was`, and nobody in this one but a leaver has lost
// anything.
spec fn State.has_only_run(self, id: Str, was: State) -> Bool {
  identical(@leavers, was.leavers)
    and @games.differs_only_at(was.games, id)
    and if was.games.row(id) is some(earlier) {
      @games.row(id) is some(game)
        and identical(game.setup, earlier.setup)
        and game.takes_only_from_leavers(was.leavers, earlier)
    } else {
      not @games.has(id)
    }
}

// One step of catching up, which the background job also takes. It runs the earliest of a game's
// arrivals that are due, if there are any. A leaver is taken out after those that were due when
// they left, and before any others.
pub fn State.remove_leavers_and_run_arrivals(edit self, id: Str, now: Moment) {
  claim @has_only_run(id, old self)

  // No day passes after a member has left while they're still in the game.
  claim before Game.run_arrivals(run, time) { (old self).has_no_leaver_before(run, time) }
  claim before Game.remove_player(run, player, time) {
    (old self).has_no_leaver_before(run, time)
      and (old @leavers).row(player) is some(left_at)
      and time == min(left_at, now)
  }

  var game = @games.get(id) else panic("a game that's due is there")
  until = @remove_leavers(id, edit game, now)
  @log_trips(id, game.run_arrivals(until))
  @games.put(id, game)
  @arrivals_last_run_at = now
}

fn State.log_trips(edit self, id: Str, take finished: List<Trip>) {
  for trip in take finished {
    (owner, position) = (copy trip.caravan.plan.owner, trip.position)
    @trips.insert((id, owner, position), Private(owner, trip))
    @trips.remove((id, owner, position - trips_kept))
  }
}

// This asks about every game, since whether one game is behind tells where its caravans are.
fn State.is_far_behind(self, now: Moment) -> Bool {
  @games.all_by(it => it.arrivals.index).through(now - max_lateness).count() > 0
}

// What catching up brings about, and what every reply of play requires.
pub spec fn State.has_no_arrival_due(self, id: Str, now: Moment) -> Bool {
  @games.get(id) is some(game) and not game.is_behind(now)
}

// A game is over as soon as its host has left, though it takes a moment to remove.
fn State.is_running(self, id: Str) -> Bool {
  @games.read(id, game => game.setup.host) is some(host) and not @leavers.has(host)
}

// Fails with 404 or 503 if the game's players can't be answered.
pub fn State.check_answerable(self, id: Str, now: Moment) {
  claim succeeds == (@is_running(id) and not @is_far_behind(now))

  if not @is_running(id) { fail error.not_found() }
  if @is_far_behind(now) { fail catching_up_refusal() }
}

// Runs all of a game's arrivals that are due, so that a player can be answered. It fails with 404
// or 503.
pub fn State.catch_up(edit self, id: Str, now: Moment) {
  claim if succeeds { @has_no_arrival_due(id, now) }
  claim @has_only_run(id, old self)

  // At any moment, either every game is refused or none is.
  claim succeeds == ((old self).is_running(id) and not (old self).is_far_behind(now))
  claim if fails { identical(self, old self) }

  @check_answerable(id, now)
  while @games.read(id, game => game.is_behind(now)) == some(true) {
    invariant @has_only_run(id, old self)

    @remove_leavers_and_run_arrivals(id, now)
  }
}

// A read has to work on a full disk, so it catches up a copy. The job saves those arrivals.
pub fn State.copy_and_catch_up(self, id: Str, now: Moment) -> State {
  claim if succeeds { result.has_no_arrival_due(id, now) }

  var current = copy self
  current.catch_up(id, now)
  current
}

pub fn catching_up_refusal() -> error.Error {
  refusal = error.with_retry_after(error.unavailable(code: "catching_up"), 1s)
  error.with_client_message(refusal, "the server is catching up, so try again in a moment")
}
