// Proves that no reply gives away what happened far from a player's home. Nothing calls this code.
//
// Each function makes a reply, swaps the game for any other that's the same at the player's home,
// and makes the reply again. Refusals are compared too. Where there's a `twin`, the second reply is
// made from that, so every other game and every trip's log may differ too. Add one for each new
// route that reads a game.
//
// Both games have caught up, as every reply requires. `State.catch_up` claims that it refuses all
// games alike.
import server/private_rows { Reader }
import ./atlas { TownId }
import ./game { Game }
import ./hosting
import ./named_orders { NewCaravan }
import ./replies { NewMerchant, PageSize }
import ./state { State }

type Outcome<T, E> = replied(T) | refused(E)

fn outcome<T, E>(reply: fn() -> T fails E) -> Outcome<T, E> {
  :replied(reply() catch refusal { return :refused(refusal) })
}

// A player who hasn't joined has no home, so then `town` may be any.
spec fn differ_far_away(game: Game, other: Game, player: Str, town: TownId, now: Moment) -> Bool {
  (game.home_town(player) else town) == town
    and game.is_same_at_home(other, player, town)
    and not game.is_ahead(now)
    and not other.is_ahead(now)
}

pub fn home_tells_nothing(
  state: State,
  edit twin: State,
  id: Str,
  other: Game,
  player: Str,
  town: TownId,
  now: Moment,
) -> ProofOnly<Bool> fails nothing {
  proved require state.has_no_arrival_due(id, now) and not other.is_behind(now)
  claim result

  game = state.games.get(id) else return proof_only(true)
  twin.games.put(id, other)
  before = outcome(() => replies.home(state, id, player, now))
  after = outcome(() => replies.home(twin, id, player, now))
  proof_only(if differ_far_away(game, other, player, town, now) { identical(before, after) })
}

// Both replies are made from the same logs, so this doesn't show that a rival's are kept out.
pub fn trips_tell_nothing(
  edit state: State,
  id: Str,
  other: Game,
  player: Reader,
  town: TownId,
  from: Str,
  limit: PageSize,
  now: Moment,
) -> ProofOnly<Bool> fails nothing {
  proved require state.has_no_arrival_due(id, now) and not other.is_behind(now)
  claim result

  game = state.games.get(id) else return proof_only(true)
  before = outcome(() => replies.trips(state, id, player, from, limit, now))
  state.games.put(id, other)
  after = outcome(() => replies.trips(state, id, player, from, limit, now))
  proof_only(if game.is_same_at_home(other, player.owner, town) { identical(before, after) })
}

pub fn dispatching_tells_nothing(
  edit state: State,
  edit twin: State,
  id: Str,
  other: Game,
  player: Str,
  town: TownId,
  new: NewCaravan,
  now: Moment,
) -> ProofOnly<Bool> fails nothing {
  proved require state.has_no_arrival_due(id, now) and not other.is_behind(now)
  claim result

  game = state.games.get(id) else return proof_only(true)
  twin.games.put(id, other)
  before = outcome(() => replies.dispatch(edit state, id, player, new, now))
  after = outcome(() => replies.dispatch(edit twin, id, player, new, now))
  proof_only(if differ_far_away(game, other, player, town, now) { identical(before, after) })
}

pub fn stopping_tells_nothing(
  edit state: State,
  edit twin: State,
  id: Str,
  other: Game,
  player: Str,
  town: TownId,
  number: Int,
  now: Moment,
) -> ProofOnly<Bool> fails nothing {
  proved require state.has_no_arrival_due(id, now) and not other.is_behind(now)
  claim result

  game = state.games.get(id) else return proof_only(true)
  twin.games.put(id, other)
  before = outcome(() => replies.stop(edit state, id, player, number, now))
  after = outcome(() => replies.stop(edit twin, id, player, number, now))
  proof_only(if differ_far_away(game, other, player, town, now) { identical(before, after) })
}

// The newcomer learns only of the town that they choose, their own quota and their own code.
pub fn joining_tells_nothing(
  edit state: State,
  edit twin: State,
  id: Str,
  other: Game,
  player: Str,
  town: TownId,
  new: NewMerchant,
  now: Moment,
) -> ProofOnly<Bool> fails nothing {
  proved require state.has_no_arrival_due(id, now) and not other.is_behind(now)
  claim result

  game = state.games.get(id) else return proof_only(true)
  twin.games.put(id, other)
  quota_alike =
    state.is_within_playing_quota(player, more: 1) == twin.is_within_playing_quota(player, more: 1)
  before = outcome(() => replies.join(edit state, id, player, new, now))
  after = outcome(() => replies.join(edit twin, id, player, new, now))
  asked_for = game.atlas().towns.find_where(name => name == new.home) else town
  spec invited_alike = game.admits(new.invitation) == other.admits(new.invitation)
  proof_only(
    if asked_for == town
        and invited_alike
        and quota_alike
        and differ_far_away(game, other, player, town, now) {
      identical(before, after)
    }
  )
}

// Here even the player's own town may differ.
pub proof fn map_tells_nothing(id: Str, game: Game, other: Game) {
  require identical(game.setup, other.setup) and identical(game.atlas(), other.atlas())
  claim identical(hosting.view_of(id, game), hosting.view_of(id, other))
}
