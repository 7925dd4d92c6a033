// The routes for setting out a game.
import codec
import json { Json }
import server/http { Created, Request, Response, SignedIn }
import server/verbs { Verbs }
import ./calendar { Calendar, DayLength }
import ./game { Game, Title }
import ./state { database }

pub fn add_routes(edit router: http.Router<Text>) { router.write("POST /games", open) }

data NewGame is Json { title: Title, seconds_per_day: DayLength = 600 }
data Opened is Json { id: Text }

fn open(caller: SignedIn<Text>, request: Request, new: NewGame) -> Response {
  // The id is also the invitation, so it's wholly random.
  id = codec.hex(Random.bytes(16))
  database.write(request, caller, (state, tx) => {
    calendar = Calendar { opened_at: tx.now, seconds_per_day: new.seconds_per_day }
    state.games.insert(id, Game(new.title, tx.user_id, calendar))
    Created(Opened { id }).respond()
  })
}
