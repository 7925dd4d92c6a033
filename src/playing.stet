// The routes for playing a game. Each only passes its inputs to replies.stet, which the proof in
// privacy.stet covers, so put any new logic there.
import json { Json }
import server/http { Created, Request, Response, SignedIn }
import server/jobs
import server/private_rows
import server/verbs { Verbs }
import ./atlas { Name }
import ./named_orders { NewCaravan }
import ./replies { PageSize, TripsView }
import ./state { State, database }
import ./views { HomeView }

pub fn add_routes(edit router: http.Router<Text>) {
  router.write("POST /games/:id/merchants", join)
  router.read("GET /games/:id/home", show_home)
  router.write("POST /games/:id/caravans", dispatch)
  router.read("GET /games/:id/trips", list_trips)
  router.background(
    () => jobs.when_due(database, s => s.games.times(it => it.arrivals), State.run_arrivals)
  )
}

data NewMerchant is Json { home: Name }

fn join(caller: SignedIn<Text>, request: Request, id: Str, new: NewMerchant) -> Response {
  database.write(request, caller, (state, tx) => {
    Created(replies.join(edit state, id, tx.user_id, new.home, tx.now)).respond()
  })
}

fn show_home(caller: SignedIn<Text>, request: Request, id: Str) -> HomeView {
  now = Clock.now()
  database.read(request, state => replies.home(state, id, caller.id, now))
}

fn dispatch(caller: SignedIn<Text>, request: Request, id: Str, new: NewCaravan) -> Response {
  database.write(request, caller, (state, tx) => {
    Created(replies.dispatch(edit state, id, tx.user_id, new, tx.now)).respond()
  })
}

data Paging is http.Query { from: Text = "", limit: PageSize = 20 }

pub fn reader_for(caller: SignedIn<Text>) -> private_rows.Reader {
  claim result.owner == caller.id

  private_rows.read_as(caller.id)
}

fn list_trips(caller: SignedIn<Text>, request: Request, id: Str, paging: Paging) -> TripsView {
  now = Clock.now()
  database.read(
    request,
    state => replies.trips(state, id, reader_for(caller), paging.from, paging.limit, now),
  )
}
