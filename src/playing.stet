// The routes for playing a game. Each only catches the game up and passes its inputs to
// replies.stet, which the proof in privacy.stet covers, so put any new logic there.
import server/http { Created, Request, Response, SignedIn }
import server/jobs
import server/private_rows
import server/saved_state
import server/verbs { Verbs }
import ./named_orders { NewCaravan }
import ./replies { NewMerchant, PageSize, TripsView }
import ./save_barrier
import ./snapshot { Snapshot }
import ./state { database }
import ./views { HomeView }

pub fn add_routes(edit router: http.Router<Text>) {
  router.write("POST /games/:id/merchants", join)
  router.read("GET /games/:id/home", show_home)
  router.write("POST /games/:id/caravans", dispatch)
  router.write("POST /games/:id/caravans/:number/stop", stop)
  router.read("GET /games/:id/trips", list_trips)
  router.background(save_barrier.make_when_wanted)
  router.background(
    () => jobs.when_due(
      database,
      s => s.games.times(it => it.arrivals),
      (state, tx, id) => state.remove_leavers_and_run_arrivals(id, tx.now),
    )
  )
}

fn join(caller: SignedIn<Text>, request: Request, id: Str, new: NewMerchant) -> Response {
  database.write(request, caller, (state, tx) => {
    state.catch_up(id, tx.now)
    Created(replies.join(edit state, id, tx.user_id, new, tx.now)).respond()
  })
}

fn show_home(caller: SignedIn<Text>, request: Request, id: Str) -> HomeView {
  Snapshot { state: saved, time: now } = snapshot.for_game(id)
  saved_state.read(
    request,
    saved,
    state => replies.home(state.copy_and_catch_up(id, now), id, caller.id, now),
  )
}

fn dispatch(caller: SignedIn<Text>, request: Request, id: Str, new: NewCaravan) -> Response {
  database.write(request, caller, (state, tx) => {
    state.catch_up(id, tx.now)
    Created(replies.dispatch(edit state, id, tx.user_id, new, tx.now)).respond()
  })
}

fn stop(caller: SignedIn<Text>, request: Request, id: Str, number: Int) -> Response {
  database.write(request, caller, (state, tx) => {
    state.catch_up(id, tx.now)
    http.json_of(200, replies.stop(edit state, id, tx.user_id, number, tx.now))
  })
}

data Paging is http.Query { from: Text = "", limit: PageSize = 20 }

pub fn reader_for(caller: SignedIn<Text>) -> private_rows.Reader {
  claim result.owner == caller.id

  private_rows.read_as(caller.id)
}

fn list_trips(caller: SignedIn<Text>, request: Request, id: Str, paging: Paging) -> TripsView {
  Snapshot { state: saved, time: now } = snapshot.for_game(id)
  saved_state.read(request, saved, state => {
    replies.trips(
      state.copy_and_catch_up(id, now),
      id,
      reader_for(caller),
      paging.from,
      paging.limit,
      now,
    )
  })
}
