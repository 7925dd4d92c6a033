// The routes for playing a game.
import error
import json { Json }
import server/http { Created, Request, Response, SignedIn }
import server/jobs
import server/private_rows
import server/verbs { Verbs }
import ./atlas { Name, find_town }
import ./named_orders { NewCaravan }
import ./state { State, database }
import ./views { HomeView, TripView, home_view, plan_view, trip_view }

pub fn add_routes(edit router: http.Router<Text>) {
  router.write("POST /games/:id/merchants", join)
  router.read("GET /games/:id/home", show_home)
  router.write("POST /games/:id/caravans", dispatch)
  router.read("GET /games/:id/trips", list_trips)
  router.background(
    () => jobs.when_due(database, s => s.games.times(it => it.arrivals), State.run_arrivals)
  )
}

data NewMerchant is Json { home: Name }

fn join(caller: SignedIn<Text>, request: Request, id: Str, new: NewMerchant) -> Response {
  database.write(request, caller, (state, tx) => {
    var game = error.found(state.games.get(id))
    game.join(tx.user_id, find_town(game.atlas().towns, "home", new.home))
    view = home_view(game, tx.user_id, tx.now)
    state.games.put(id, game)
    Created(view).respond()
  })
}

fn show_home(caller: SignedIn<Text>, request: Request, id: Str) -> HomeView {
  now = Clock.now()
  database.read(request, state => {
    error.found(state.games.read(id, game => home_view(game, caller.id, now)))
  })
}

fn dispatch(caller: SignedIn<Text>, request: Request, id: Str, new: NewCaravan) -> Response {
  database.write(request, caller, (state, tx) => {
    var game = error.found(state.games.get(id))
    plan = game.dispatch(tx.user_id, new.resolve(game.atlas()), tx.now)
    view = plan_view(game.atlas(), plan)
    state.games.put(id, game)
    Created(view).respond()
  })
}

type PageSize = Int where 1 <= it <= 100
data Paging is http.Query { from: Text = "", limit: PageSize = 20 }

data TripsView { trips: List<TripView>, next: Text? }
TripsView is Json { writes_null = true }

pub fn reader_for(caller: SignedIn<Text>) -> private_rows.Reader {
  claim result.owner == caller.id

  private_rows.read_as(caller.id)
}

// The latest to return comes first.
fn list_trips(caller: SignedIn<Text>, request: Request, id: Str, paging: Paging) -> TripsView {
  database.read(request, state => {
    game = error.found(state.games.get(id))
    game.check_player(caller.id)
    rows = state.trips.all().under((id, caller.id)).reversed()
    page = rows.page(paging.from, paging.limit, (_, stored) => {
      trip_view(game.atlas(), try stored.read(reader_for(caller)))
    })

    TripsView { trips: page.items, next: page.next }
  })
}
