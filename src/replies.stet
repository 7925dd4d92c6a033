// What each route of play does and replies, as a function of the stored data, the player and the
// time. privacy.stet proves that none of these gives away what happened far away.
import error
import json { Json }
import server/private_rows { Private, Reader }
import server/store
import ./atlas { Atlas, Name, find_town }
import ./game { Trip }
import ./named_orders { NewCaravan }
import ./state { State }
import ./views { DispatchView, HomeView, TripView, dispatch_view, home_view, trip_view }

pub data NewMerchant is Json { home: Name, invitation: Text? = none }

pub fn join(edit state: State, id: Str, player: Str, new: NewMerchant, now: Moment) -> HomeView {
  proved require state.has_no_arrival_due(id, now)

  var game = error.found(state.games.get(id))
  town = find_town(game.atlas().towns, "home", new.home)

  // Every other refusal comes before the one for a bad invitation.
  game.check_room_for(player)
  state.check_may_join_another(player)
  game.join(player, town, new.invitation)
  view = home_view(game, player, now)
  state.games.put(id, game)
  view
}

pub fn home(state: State, id: Str, player: Str, now: Moment) -> HomeView {
  proved require state.has_no_arrival_due(id, now)

  error.found(state.games.read(id, game => home_view(game, player, now)))
}

pub fn dispatch(
  edit state: State,
  id: Str,
  player: Str,
  new: NewCaravan,
  now: Moment,
) -> DispatchView {
  proved require state.has_no_arrival_due(id, now)

  var game = error.found(state.games.get(id))
  plan = game.dispatch(player, new.resolve(game.atlas()), now)
  view = dispatch_view(game.atlas(), plan)
  state.games.put(id, game)
  view
}

pub data StopView is Json { last_trip: Int }

pub fn stop(edit state: State, id: Str, player: Str, number: Int, now: Moment) -> StopView {
  proved require state.has_no_arrival_due(id, now)

  var game = error.found(state.games.get(id))
  last_trip = game.stop(player, number, now)
  state.games.put(id, game)
  StopView { last_trip }
}

pub type PageSize = Int where 1 <= it <= 100

pub data TripsView { trips: List<TripView>, next: Text? }
pub TripsView is Json { writes_null = true }

// The latest to return comes first.
pub fn trips(
  state: State,
  id: Str,
  player: Reader,
  from: Str,
  limit: PageSize,
  now: Moment,
) -> TripsView {
  proved require state.has_no_arrival_due(id, now)

  game = error.found(state.games.get(id))
  game.check_player(player.owner, now)
  page_of_trips(state.trips, game.atlas(), id, player, from, limit)
}

fn page_of_trips(
  stored: store.Table<(Text, Text, Int), Private<Trip>>,
  atlas: Atlas,
  id: Str,
  player: Reader,
  from: Str,
  limit: PageSize,
) -> TripsView {
  rows = stored.all().under((id, player.owner)).reversed()
  page = rows.page(from, limit, (_, row) => trip_view(atlas, try row.read(player)))
  TripsView { trips: page.items, next: page.next }
}
