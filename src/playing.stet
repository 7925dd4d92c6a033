// The routes for playing a game.
import error
import json { Json }
import server/http { Created, Request, Response, SignedIn }
import server/jobs
import server/saved_state { Tx }
import server/verbs { Verbs }
import ./atlas { Name, find_town }
import ./named_orders { NewCaravan }
import ./state { State, database }
import ./views { HomeView, home_view, plan_view }

pub fn add_routes(edit router: http.Router<Text>) {
  router.write("POST /games/:id/merchants", join)
  router.read("GET /games/:id/home", show_home)
  router.write("POST /games/:id/caravans", dispatch)
  router.background(
    () => jobs.when_due(database, s => s.games.times(it => it.arrivals), run_arrivals)
  )
}

data NewMerchant is Json { home: Name }

fn join(caller: SignedIn<Text>, request: Request, id: Str, new: NewMerchant) -> Response {
  database.write(request, caller, (state, tx) => {
    var game = error.found(state.games.get(id))
    game.join(tx.user_id, find_town(game.atlas().towns, "home", new.home))
    view = home_view(game, tx.user_id, tx.now)
    state.games.put(id, game)
    Created(view).respond()
  })
}

fn show_home(caller: SignedIn<Text>, request: Request, id: Str) -> HomeView {
  now = Clock.now()
  database.read(request, state => {
    error.found(state.games.read(id, game => home_view(game, caller.id, now)))
  })
}

fn dispatch(caller: SignedIn<Text>, request: Request, id: Str, new: NewCaravan) -> Response {
  database.write(request, caller, (state, tx) => {
    var game = error.found(state.games.get(id))
    plan = game.dispatch(tx.user_id, new.resolve(game.atlas()), tx.now)
    view = plan_view(game.atlas(), plan)
    state.games.put(id, game)
    Created(view).respond()
  })
}

fn run_arrivals(edit state: State, edit tx: Tx, id: Str) {
  var game = state.games.get(id) else panic("a game that's due is there")
  game.run_arrivals(tx.now)
  state.games.put(id, game)
}
