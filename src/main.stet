// Old News Caravans, a trading game in which news travels only as fast as the caravans.
// NOTES.md lists what must always hold.

import cores
import settings
import system
import server/auth
import server/config
import server/http
import server/members
import server/private_rows
import server/saved_state
import ./accounts
import ./hosting
import ./playing
import ./privacy
import ./save_barrier { Barriers, Progress }
import ./state { database }
import ./steady_clock { SteadyClock }

// A finished trip can only be read for its owner, once they've signed in.
claim never uses private_rows.read_as except [playing.reader_for]

fn add_routes(edit router: http.Router<Text>) {
  accounts.add_routes(edit router)
  hosting.add_routes(edit router)
  playing.add_routes(edit router)
  router.background(steady_clock.keep_reading)
  router.background(steady_clock.keep_standstill_saved)
  router.health("/healthz", () => true)
}

fn sign_in(request: http.SignInRequest) -> auth.SignIn<Text> {
  members.identify_caller(request, database.members())
}

// HOSTS lists the names that the server answers to, and DATA is the folder for its data.
fn main() {
  system.private_file_modes()  // so that this machine's other users can't read what it saves
  host = settings.host("HOST") else "127.0.0.1"
  port = settings.port("PORT") else 8080

  http_config = http.Config { max_body: 65_536 }

  // Check the settings first, since opening the data may upgrade it, and that can't be undone.
  http_config.validate(host)
  with Clock = SteadyClock {}, saved_state.Store = database.open(), Barriers = Progress() {
    steady_clock.resume_standstill()

    // Up to four cores serve requests. They share what's provided above, and each has its own
    // copy of anything that's created inside this call.
    cores.each(config.core_count(port), _ => {
      http.serve(
        host,
        port,
        http_config,
        sign_in,
        http.coded_errors,
        add_routes,
        store: database.upkeep(),
      )
    })
  }
}
