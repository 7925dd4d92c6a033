// One game: its world, and the merchants who play in it. The world is private, so a route can show
// only what these functions give out, which is what has reached a merchant's home.
part books

import error
import server/store
import ./assets { Asset, Load }
import ./atlas { Atlas, TownId, max_goods }
import ./calendar { Calendar, Day }
import ./caravan { Caravan }
import ./merchant { Merchant }
import ./news { News }
import ./plan { Dispatch, Plan }
import ./repeating { Ending, Series }
import ./world { Outing, World, is_without }

const max_merchants = 40
const max_caravans_out = 5  // for each merchant

// After an outage a game catches up a little at a time, so that it doesn't hold up the others.
const max_days_per_run = 10

pub type Title = Text where 1 <= it.char_count() <= 80
pub type StartingCoins = Int where 1 <= it <= 1_000_000_000

// What the host chose, apart from the map and the markets.
pub data Setup {
  title: Title,
  host: Text,
  calendar: Calendar,
  starting_coins: StartingCoins,
  caravan_load: Load,
}

pub type Game {
  pub readonly setup: Setup,
  world: World,
  merchants: Map<Text, Merchant> = Map(),
  invitations: Set<Text>? = none,  // the unused codes, or none if the game is open to anyone
}
  claim every method { identical(@setup, old @setup) }

  // Only a join lets anyone in, or changes which codes are unused.
  claim every method except [join] {
    identical(@invitations, old @invitations)
      and every player, _ in @merchants { (old @merchants).has(player) }
  }

  // No coins or goods are lost, spent twice or paid twice, and only a finished trip gains any.
  claim every method {
    if (old self).is_balanced() { @is_balanced() }
  }
  claim every method except [run_arrivals, run_next_arrivals] { @has_gained_by(old self, []) }

  // Only a merchant's own dispatch, or their leaving, takes anything from them.
  claim every method except [dispatch, remove_player] {
    every player, _ in old @merchants { @has_kept(player, old self) }
  }

  // Without a dispatch, a trip only follows one of the same caravan's, on the same terms.
  // `run_arrivals` takes several such steps.
  claim every method except [dispatch, run_arrivals] {
    every plan in @world.plans() {
      any was in (old @world).plans() { identical(plan, was) or plan.follows(was) }
    }
  }

pub Game is store.Row

pub fn Game.new(take setup: Setup, take world: World, take invitations: Set<Text>?) -> Game {
  require world.next_arrival() is none
  claim result.is_balanced()
  claim result.merchants.is_empty() and identical(result.invitations, old invitations)

  Game { setup, world, invitations }
}

pub fn Game.atlas(self) -> read Atlas { @world.atlas }

pub fn Game.players(self) -> List<Text> { @merchants.keys() }

// It doesn't go back on a day whose arrivals have been run, as when the clock is set far back.
fn Game.today(self, now: Moment) -> Day { max(@setup.calendar.day_at(now), @world.day) }

// Whether the game has been run past the clock's day, as when the clock is set far back.
pub spec fn Game.is_ahead(self, now: Moment) -> Bool { @world.day > @setup.calendar.day_at(now) }

pub fn Game.unused_invitations(self, member: Str) -> List<Text> {
  claim succeeds == (member == @setup.host)

  if member != @setup.host {
    fail error.forbidden("only the host can see the invitations", code: "not_host")
  }

  @invitations?.keys() else []
}

pub spec fn Game.admits(self, invitation: Text?) -> Bool {
  unused = @invitations else return true
  invitation is some(code) and unused.has(code)
}

pub fn Game.check_room_for(self, player: Str) {
  if @merchants.has(player) { fail error.conflict("you already play here", code: "joined") }
  if @merchants.size >= max_merchants { fail error.conflict("the game is full", code: "full") }
}

pub fn Game.join(edit self, player: Str, home: TownId, invitation: Text? = none) {
  claim succeeds
    == (not (old @merchants).has(player)
      and (old @merchants).size < max_merchants
      and (old self).admits(invitation))
  claim if fails { identical(self, old self) }

  // It lets in just that player, and uses up just their code, which then admits nobody.
  claim if succeeds {
    every id: Text {
      @merchants.has(id) == (id == player or (old @merchants).has(id))
    }
  }

  claim (@invitations is none) == (old @invitations is none)
  claim if succeeds and @invitations is not none {
    every code: Text {
      @admits(code) == ((old self).admits(code) and invitation != code)
    }
  }

  @check_room_for(player)
  if edit @invitations is some(unused) {
    code = invitation else fail not_invited()
    if not unused.has(code) { fail not_invited() }
    unused.retain(other => other != code)
  }

  @merchants[player] = Merchant(home, @setup.starting_coins)
}

fn not_invited() -> error.Error {
  error.forbidden("you need an unused invitation to this game", code: "not_invited")
}

// This is only for a member who is gone for good. One who could join again would see a second town.
pub fn Game.remove_player(edit self, player: Str, now: Moment) {
  proved require not @is_behind(now)

  // Their caravans vanish today, after all that they were due to trade and tell, and no later.
  claim @world.day == max(old @world.day, @setup.calendar.day_at(now))
  claim every other: Text {
    other == player or identical(@merchants.get(other), (old @merchants).get(other))
  }

  // Meetings on the road are usually left until the next arrival, when these caravans will be gone.
  @world.travel_until(@setup.calendar.day_at(now))
  proof others_keep_their_shares(@world.plans(), player)
  @world.disband(player)
  @merchants.retain((id, _) => id != player)
  prove every plan in @world.plans() {
    plan.owner != player and any was in (old @world).plans() { identical(plan, was) }
  }
}

fn not_playing() -> error.Error { error.forbidden("you haven't joined", code: "not_joined") }

// Call this before showing a player anything that's kept outside the game, such as their trips.
pub fn Game.check_player(self, player: Str, now: Moment) {
  proved require not @is_behind(now)

  if not @merchants.has(player) { fail not_playing() }
}

// Whether all that `player` could know in `town` is the same in both games: the set-up, the map,
// how full the game is, that town, their own coins and goods, the orders that they gave, and when
// their caravans said there that they'd be back. Every other town and merchant may differ, and so
// may where any caravan is, and what it has done and heard.
pub spec fn Game.is_same_at_home(self, other: Game, player: Str, town: TownId) -> Bool {
  identical(@setup, other.setup)
    and identical(@world.atlas, other.world.atlas)
    and @merchants.size == other.merchants.size
    and @world.has_same_town(town, other.world)
    and identical(@merchants.get(player), other.merchants.get(player))
    and identical(
      @world.plans().filter(plan => plan.owner == player),
      other.world.plans().filter(plan => plan.owner == player),
    )
    and identical(@world.known_to(player), other.world.known_to(player))
}

pub spec fn Game.home_town(self, player: Str) -> TownId? { @merchants.get(player)?.home }

// All that a player may know.
pub data Home { today: Day, merchant: Merchant, caravans_out: List<Outing>, news: News }

fn by_number(outings: [Outing]) -> List<Outing> { outings.sorted_by(it => it.plan.number) }

pub fn Game.home_of(self, player: Str, now: Moment) -> Home {
  proved require not @is_behind(now)

  // It's the clock's day, wherever the caravans are, unless the game has been run past that.
  claim if succeeds { result.today == max(@setup.calendar.day_at(now), @world.day) }

  // A player sees no report sooner than a caravan could have brought it.
  claim if succeeds {
    every source, report in result.news.reports {
      report.day + @world.atlas.distance(source, @merchants[player].home) <= result.today
    }
  }

  merchant = @merchants.get(player) else fail not_playing()
  today = @today(now)
  Home {
    today,
    merchant,
    caravans_out: by_number(@world.outings_of(player)),
    news: @world.news_in(merchant.home, today),
  }
}

// The caravan sets out at the next dawn.
pub fn Game.dispatch(edit self, player: Str, wanted: Dispatch, now: Moment) -> Plan {
  proved require not @is_behind(now)

  // It's refused only for one of these reasons, and then it costs nothing.
  claim succeeds
    == ((old @merchants).get(player) is some(was)
      and wanted.cargo.sum() <= @setup.caravan_load
      and was.caravans_out() < max_caravans_out
      and was.can_afford(wanted.purse, wanted.cargo))
  claim if fails { identical(self, old self) }

  // The plan that a caravan is proved to keep is its owner's, with the host's load.
  claim if succeeds {
    result.purse == wanted.purse
      and result.cargo == wanted.cargo
      and result.orders == wanted.orders
      and result.trust_days == wanted.trust_days
      and result.load == @setup.caravan_load
      and result.owner == player
      and result.home == @merchants[player].home
      and result.leaves_on == max(@setup.calendar.day_at(now), @world.day) + 1
  }

  claim if succeeds { result.series?.repeat == wanted.repeat }
  claim if succeeds and result.series is some(series) {
    series.trip == 1 and series.first_purse == wanted.purse
  }

  // That caravan sets out, and its owner pays just what it carries.
  claim if succeeds { @world.has_added(old @world, result) }
  claim if succeeds {
    @merchants[player].has_paid((old @merchants)[player], wanted.purse, wanted.cargo)
  }

  claim every other: Text {
    other == player or identical(@merchants.get(other), (old @merchants).get(other))
  }

  edit merchant = @merchants.get(player) else fail not_playing()
  Dispatch { purse, cargo, orders, trust_days, repeat } = wanted
  load = @setup.caravan_load
  if cargo.sum() > load {
    fail error.bad_request("a caravan carries at most {load} units", code: "overloaded")
  }

  if merchant.caravans_out() >= max_caravans_out {
    fail error.conflict("all {max_caravans_out} of your caravans are out", code: "no_caravan")
  }

  merchant.outfit(purse, cargo)
  plan = Plan {
    owner: player,
    number: merchant.caravans_dispatched,
    home: merchant.home,
    leaves_on: @today(now) + 1,
    load,
    purse,
    cargo,
    orders,
    trust_days,
    series: repeat.map(it => Series { repeat: it, first_purse: purse }),
  }

  @world.dispatch(plan)
  plan
}

spec fn Game.plan_numbered(self, player: Str, number: Int) -> Plan? {
  @world.plans().filter(plan => plan.owner == player).first_where(plan => plan.number == number)
}

// Ends a caravan's repeating, and returns how many trips it will have made in all.
pub fn Game.stop(edit self, player: Str, number: Int, now: Moment) -> Int {
  proved require not @is_behind(now)

  claim succeeds
    == ((old @merchants).has(player)
      and (old self).plan_numbered(player, number)?.series is not none)
  claim if fails { identical(self, old self) }

  // If it has set out, nothing changes but the order that waits for it. If not, it's gone, and its
  // owner has just what it carried.
  claim if succeeds
      and (old self).plan_numbered(player, number) is some(sent)
      and sent.series is some(it) {
    (owner, was) = (@merchants[player], (old @merchants)[player])
    if sent.leaves_on <= max(@setup.calendar.day_at(now), @world.day) {
      result == it.trip
        and identical(@world, old @world)
        and owner.stopping.has(sent.number)
        and every asset: Asset { owner.has_at_home(asset) == was.has_at_home(asset) }
    } else {
      result == it.trip - 1
        and is_without(@world.plans(), (old @world).plans(), sent)
        and was.has_paid(owner, sent.purse, sent.cargo)
    }
  }

  claim every other: Text {
    other == player or identical(@merchants.get(other), (old @merchants).get(other))
  }

  today = @today(now)
  edit merchant = @merchants.get(player) else fail not_playing()
  out = @world.plans_of(player)
  plan = out.first_where(it => it.number == number) else fail error.not_found()
  series =
    plan.series else fail error.conflict("that caravan doesn't repeat", code: "not_repeating")

  if plan.leaves_on <= today {
    merchant.stop_on_return(plan.number)
    return series.trip
  }

  merchant.refund(plan.purse, plan.cargo)
  @world.withdraw(plan)
  series.trip - 1
}

pub fn Game.next_arrival_at(self) -> Moment? { @setup.calendar.dawn_of(try @world.next_arrival()) }

// Whether an arrival is due that hasn't been run.
pub fn Game.is_behind(self, now: Moment) -> Bool {
  @world.next_arrival() is some(day) and day <= @setup.calendar.day_at(now)
}

// A caravan that's back, and the count of its owner's trips that have ended so far.
pub data Trip { caravan: Caravan, returned_on: Day, position: Size, ended: Ending? = none }

// Runs the earliest of the arrivals that are due, and pays the owners of the caravans that return.
pub fn Game.run_arrivals(edit self, now: Moment) -> List<Trip> {
  // No caravan arrives early.
  claim @world.day <= max(old @world.day, @setup.calendar.day_at(now))
  claim @has_gained_by(old self, result)

  var trips = List<Trip>()
  for _ in 0..max_days_per_run {
    invariant every player, _ in old @merchants { @has_kept(player, old self) }

    if not @is_behind(now) { break }
    trips.append(@run_next_arrivals())
  }

  trips
}

fn Game.run_next_arrivals(edit self) -> List<Trip> {
  claim @world.day == ((old @world).next_arrival() else old @world.day)
  claim @has_gained_by(old self, result)

  // Nothing that a player can know changes, and no trip of theirs ends, unless a caravan comes to
  // their home.
  claim if (old self).is_balanced() {
    every player, merchant in old @merchants {
      (old @world).expects(merchant.home, @world.day)
        or (@is_same_at_home(old self, player, merchant.home)
          and every trip in result { trip.caravan.plan.owner != player })
    }
  }

  back_home = @world.run_next_arrivals()
  pay_owners_and_resend(back_home, edit @merchants, edit @world)
}

spec fn tells_only_owners(back_home: [Caravan], world: World, was: World) -> Bool {
  every player: Text {
    back_home.any(caravan => caravan.plan.owner == player)
      or identical(world.known_to(player), was.known_to(player))
  }
}

// Those that go out again keep the order that they had.
fn pay_owners_and_resend(
  back_home: [Caravan],
  edit merchants: Map<Text, Merchant>,
  edit world: World,
) -> List<Trip> {
  claim result.size == back_home.size and every i, trip in result {
    identical(trip.caravan, back_home[i]) and trip.returned_on == world.day
  }

  claim have_been_paid(merchants, old merchants, back_home, world.plans(), (old world).plans())
    and merchants.size == (old merchants).size
  claim are_old_or_repeated(world.plans(), (old world).plans(), back_home)
  claim world.differs_only_in_caravans(old world)
  claim tells_only_owners(back_home, world, old world)

  var trips = List<Trip>()
  for at, caravan in back_home {
    invariant have_been_paid(
      merchants,
      old merchants,
      back_home[..at],
      world.plans(),
      (old world).plans(),
    )
    invariant are_old_or_repeated(world.plans(), (old world).plans(), back_home)
    invariant world.differs_only_in_caravans(old world)
    invariant tells_only_owners(back_home, world, old world)

    edit merchant = merchants[caravan.plan.owner]
    trips.push(pay_owner_and_resend(caravan, edit merchant, edit world))
  }

  trips
}

// Pays in what the caravan has brought, and dispatches it again if it's to repeat. It has just told
// its home town all its news, and is told it again as it leaves.
fn pay_owner_and_resend(caravan: Caravan, edit owner: Merchant, edit world: World) -> Trip {
  claim identical(result.caravan, caravan) and result.returned_on == world.day
  claim world.differs_only_in_caravans(old world) and owner.home == old owner.home
  claim every player: Text {
    player == caravan.plan.owner or identical(world.known_to(player), (old world).known_to(player))
  }

  // It takes nothing from home, and pays in all that it doesn't take out again.
  claim owner.coins >= old owner.coins
  claim every good in 0..max_goods { owner.warehouse[good] >= (old owner.warehouse)[good] }
  claim every asset: Asset {
    player = caravan.plan.owner
    gain = caravan.has_gained(player, asset)
    owner.has_gained(asset) == (old owner).has_gained(asset) + gain
      and owner.has_at_home(asset) + world.plans().sum(plan => plan.took(player, asset))
        == (old owner).has_at_home(asset)
          + (old world).plans().sum(plan => plan.took(player, asset))
          + caravan.plan.took(player, asset)
          + gain
  }

  // It goes out again just if it repeats and hasn't ended, and never once it's been stopped.
  claim if caravan.plan.series is none or result.ended is not none {
    identical(world.plans(), (old world).plans())
  } else {
    world.plans().last() is some(next)
      and identical(world.plans(), (old world).plans() + [next])
      and next.follows(caravan.plan)
      and not (old owner.stopping).has(next.number)
  }

  is_stopped = owner.stopping.has(caravan.plan.number)
  ended = repeating.ending(caravan, is_stopped)
  next = repeating.next_plan(caravan, is_stopped, world.day)
  owner.unload(caravan, next)
  if next is some(plan) { world.dispatch(plan) }
  Trip { caravan, returned_on: world.day, position: owner.trips_ended, ended }
}
