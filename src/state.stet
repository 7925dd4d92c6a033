// The stored data. Rows are kept in memory, and each change is synced to a log on disk before its
// response is sent.
part state/catching_up, state/leavers, state/quotas, state/rules

import error
import server/private_rows { Private }
import server/saved_state { Tx }
import server/store
import ./game { Game, Trip }

pub data GameIndexes { host: store.Index<Text>, player: store.Index<Text>, arrivals: store.Due }

pub GameIndexes is store.Indexes<Text, Game> {
  fn add_keys(edit self, _id: Text, game: Game) {
    claim every key: Text {
      @host.has(key) == ((old @host).has(key) or key == game.setup.host)
    }

    @host.add(game.setup.host)
    for player in game.players() { @player.add(player) }
    @arrivals.add(game.next_arrival_at())
  }
}

pub type State {
  pub games: store.Table<Text, Game, store.InMemory, GameIndexes> = store.Table(),

  // By game, owner and position.
  pub trips: store.Table<(Text, Text, Int), Private<Trip>> = store.Table(),

  // When each member deleted their account, until they've been taken out of all their games.
  pub leavers: store.Table<Text, Moment> = store.Table(),

  // When arrivals were last run, in any game. It's kept for snapshot.stet, which mustn't answer for
  // an earlier time than a game has been run to.
  pub arrivals_last_run_at: Moment = Moment.epoch(),

  // The time at which the clock is standing still, if it is.
  pub standstill: Moment? = none,
}

pub State is store.Tables { arrivals_last_run_at as "time_reached" }

pub const database = saved_state.Database<State>.new()

pub fn State.end_game(edit self, id: Str) {
  @games.remove(id)
  _ = @trips.remove_range(:under(id))
}
