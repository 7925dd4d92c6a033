// A slow, plain model of the game, which random games are compared with. It walks every caravan
// along half a day at a time, and shares no code with the real one: only the records that are given
// to both.
import error
import json
import random
import ./assets { Cargo }
import ./atlas { Atlas, GoodId, Road, TownId, max_goods }
import ./calendar { Calendar }
import ./caravan { Entry, Event }
import ./game { Game, Setup, Trip }
import ./market { Deal, Market, Terms }
import ./orders { Order, Purchase, Sale, Task }
import ./plan { Dispatch }
import ./repeating { Ending, Repeat, TripCount }
import ./state { State }
import ./views { dispatch_view, home_view, trip_view }
import ./world { World }

const town_count = 5
const good_count = 3
const player_count = 4
const load = 9

// A report is the day, and the stock of each good.
data Seen { day: Int, stocks: List<Int> }
type Heard = Map<Int, Seen>

data Walker {
  player: Int,
  number: Int,
  sent: Dispatch,  // with this trip's purse and cargo
  first_purse: Int,
  leaves_on: Int,
  profits: List<Int> = [],  // of its finished trips
  came_back_on: Int = -1,
  coins: Int,
  hold: List<Int>,
  to_try: List<(Int, Int)>,                       // an order's position, and one of its towns
  last_at_home: (Int, List<(Int, Int)>)? = none,  // the day, and what it then had left to try
  bought: Map<Int, Int> = Map(),
  log: List<Entry> = [],
  heard: Heard = Map(),
  from: Int,
  to: Int,
  walked: Int = 0,  // in half days
  length: Int = 0,
  has_left: Bool = false,
  is_stopped: Bool = false,
}

data Model {
  roads: List<Road>,
  homes: List<Int>,           // each player's town
  terms: List<List<Terms?>>,  // none where a town doesn't trade a good
  stocks: List<List<Int>>,
  towns_heard: List<Heard> = List.filled(town_count, Heard()),
  coins: List<Int> = List.filled(player_count, 300),
  warehouses: List<List<Int>> = List.filled(player_count, List.filled(good_count, 0)),
  walkers: List<Walker> = [],
  day: Int = 0,
  numbers_used: List<Int> = List.filled(player_count, 0),
  finished: List<(Int, List<Entry>, Ending?)> = [],
}

fn tell(teller: Heard, edit listener: Heard) {
  for town, seen in teller {
    if seen.day > (listener.get(town)?.day else -1) { listener[town] = seen }
  }
}

fn Model.price(self, town: Int, good: Int, stock: Int) -> Int {
  terms = @terms[town][good] else panic("only a good that's traded has a price")
  terms.price - terms.step * (stock - terms.stock)
}

// The next town on the way, and the length of the road there.
fn Model.road_toward(self, from: Int, goal: Int) -> (Int, Int) {
  var days_to_goal = List.filled(town_count, 9999)
  days_to_goal[goal] = 0
  exits = @roads.flat_map(
    road => List<(Int, Int, Int)>()
      + [(road.from, road.to, road.days), (road.to, road.from, road.days)]
  )
  for _ in 0..town_count {
    for (a, b, days) in exits {
      days_to_goal[a] = min(days_to_goal[a], days + days_to_goal[b])
    }
  }

  best = exits.filter(exit => exit.0 == from).min_by(exit => exit.2 + days_to_goal[exit.1])
  (_, next, days) = best else panic("every town has a road")
  (next, days)
}

// Whether the walker would trade one more unit for this order, in a town that has these stocks.
fn Model.would_trade(self, walker: Walker, task: Task, town: Int, stocks: [Int]) -> Bool {
  match task {
    :buy(it) => {
      if @terms[town][it.good] is none { return false }
      price = @price(town, it.good, stocks[it.good])
      stocks[it.good] > 0 and price <= it.max_price and price <= walker.coins
    }
    :sell(it) => @terms[town][it.good] is not none
      and @price(town, it.good, stocks[it.good] + 1) >= it.min_price
    :visit => true
  }
}

fn Walker.has_more_to_do(self, order: Int) -> Bool {
  match @sent.orders[order].task {
    :buy(it) => (@bought.get(order) else 0) < it.units and @hold.sum() < load and @coins > 0
    :sell(it) => @hold[it.good] > 0
    :visit => true
  }
}

fn Model.trade(edit self, edit walker: Walker, order: Int, town: Int) -> Event {
  task = copy walker.sent.orders[order].task
  (good, change) = match task {
    :buy(it) => (it.good, 1)
    :sell(it) => (it.good, -1)
    :visit => return :visited
  }

  var deal = Deal {}
  while walker.has_more_to_do(order) and @would_trade(walker, task, town, @stocks[town]) {
    stock = @stocks[town][good]
    price = @price(town, good, max(stock, stock - change))
    @stocks[town][good] -= change
    walker.hold[good] += change
    walker.coins -= change * price
    walker.bought.increment(order)
    deal = Deal { units: deal.units + 1, coins: deal.coins + price, last_price: price }
  }

  if change > 0 { :bought(good, deal) } else { :sold(good, deal) }
}

fn Model.visit_town(edit self, edit walker: Walker) {
  here = walker.to
  var goal = @homes[walker.player]
  while walker.to_try.first() is some((order, town)) {
    if walker.has_more_to_do(order) {
      event: Event = if town == here {
        @trade(edit walker, order, here)
      } else if walker.heard.get(town) is some(seen)
          and seen.day > walker.came_back_on
          and @day - seen.day <= (walker.sent.trust_days else 9999)
          and not @would_trade(walker, walker.sent.orders[order].task, town, seen.stocks) {
        :skipped(seen.day)
      } else {
        goal = town
        break
      }

      walker.log.push(Entry { day: @day, order, town, event })
    }

    _ = walker.to_try.remove(0)
  }

  if here == @homes[walker.player] { walker.last_at_home = (@day, walker.to_try) }
  (next, days) = if goal == here { (here, 0) } else { @road_toward(here, goal) }
  walker = Walker { ..walker, from: here, to: next, walked: 0, length: 2 * days, has_left: true }
}

// Walks, road by road, through all the towns that its owner doesn't know it to have dropped.
fn Model.back_by(self, walker: Walker) -> Int {
  (start, to_try) = walker.last_at_home else (walker.leaves_on, towns_to_try(walker.sent))
  home = @homes[walker.player]
  var day = start, here = home
  for goal in to_try.map(it => it.1) + [home] {
    while here != goal {
      (next, days) = @road_toward(here, goal)
      here = next
      day += days
    }
  }

  day
}

fn Model.walk_half_a_day(edit self) {
  for edit walker in @walkers {
    if walker.has_left { walker.walked += 1 }
  }

  others = copy @walkers
  for edit walker in @walkers {
    for other in others {
      is_opposite = other.from == walker.to and other.to == walker.from
      if is_opposite
          and 0 < walker.walked < walker.length
          and walker.walked + other.walked == walker.length {
        tell(other.heard, edit walker.heard)
      }
    }
  }
}

fn Model.seen_in(self, town: Int) -> Seen { Seen { day: @day, stocks: @stocks[town] } }

fn Model.pass_a_day(edit self) {
  for _ in 0..2 { @walk_half_a_day() }
  @day += 1
  for town, edit stocks in @stocks {
    for good, edit stock in stocks {
      terms = @terms[town][good] else continue
      for _ in 0..terms.recovery { stock += (terms.stock - stock).sign() }
    }
  }

  var walkers = replace(edit @walkers, [])
  in_town = walkers.map(walker => walker.leaves_on <= @day and walker.walked == walker.length)
  for i, edit walker in walkers {
    if in_town[i] and walker.to == @homes[walker.player] {
      tell(@towns_heard[walker.to], edit walker.heard)
    }
  }

  others = copy walkers
  for i, edit walker in walkers {
    if not in_town[i] { continue }
    for j, other in others {
      if in_town[j] and other.to == walker.to { tell(other.heard, edit walker.heard) }
    }

    @visit_town(edit walker)
  }

  for i, edit walker in walkers {
    if not in_town[i] { continue }
    walker.heard[walker.from] = @seen_in(walker.from)
    tell(walker.heard, edit @towns_heard[walker.from])
  }

  @walkers = walkers.filter(walker => not walker.is_back())
  for walker in walkers.filter(walker => walker.is_back()) { @welcome(walker) }
}

fn Walker.is_back(self) -> Bool { @has_left and @length == 0 }

fn Walker.reason_to_end(self) -> Ending? {
  repeat = try @sent.repeat
  if @is_stopped { return :stopped }
  if @profits.size == repeat.trips { return :finished }
  n = try repeat.give_up_after
  if @profits.last_items(n).count(profit => profit <= 0) == n { :gave_up } else { none }
}

fn Model.unload(edit self, walker: Walker) {
  @coins[walker.player] += walker.coins
  for good, units in walker.hold { @warehouses[walker.player][good] += units }
}

// One that repeats keeps all that it has heard, and goes to the end of the list.
fn Model.welcome(edit self, take walker: Walker) {
  walker.profits.push(walker.coins - walker.sent.purse)
  ended = walker.reason_to_end()
  @finished.push((@day, walker.log, ended))
  repeat = walker.sent.repeat else return @unload(walker)
  if ended is not none { return @unload(walker) }

  while walker.coins > walker.first_purse {
    walker.coins -= 1
    @coins[walker.player] += 1
  }

  walker.sent.purse = walker.coins
  for good, units in walker.hold { walker.sent.cargo[good] = units }
  @walkers.push(Walker {
    ..walker,
    leaves_on: @day + 1 + repeat.rest_days,
    came_back_on: @day,
    to_try: towns_to_try(walker.sent),
    last_at_home: none,
    bought: Map(),
    log: [],
    has_left: false,
  })
}

fn towns_to_try(sent: Dispatch) -> List<(Int, Int)> {
  var to_try = List<(Int, Int)>()
  for i, order in sent.orders {
    for town in order.towns { to_try.push((i, town)) }
  }

  to_try
}

fn Model.dispatch(edit self, player: Int, sent: Dispatch) {
  @coins[player] -= sent.purse
  hold = List.filled_by(good_count, good => Int(sent.cargo[good]))
  for good, units in hold { @warehouses[player][good] -= units }
  @numbers_used[player] += 1
  home = @homes[player]
  @walkers.push(Walker {
    player,
    number: @numbers_used[player],
    sent,
    first_purse: sent.purse,
    leaves_on: @day + 1,
    coins: sent.purse,
    hold,
    to_try: towns_to_try(sent),
    from: home,
    to: home,
  })
}

type StopReply = last_trip(Int) | refused(status: Int)

fn Model.stop(edit self, player: Int, number: Int) -> StopReply {
  at = @walkers.find_where(it => it.player == player and it.number == number)
    else return :refused(404)
  if @walkers[at].sent.repeat is none { return :refused(409) }
  if @walkers[at].has_left {
    @walkers[at].is_stopped = true
    return :last_trip(@walkers[at].profits.size + 1)
  }

  walker = @walkers.remove(at)
  @unload(walker)
  :last_trip(walker.profits.size)
}

// The player deletes their account, and a newcomer takes their place in the list.
fn Model.replace_player(edit self, player: Int, home: Int) {
  @walkers.retain(walker => walker.player != player)
  @homes[player] = home
  @numbers_used[player] = 0
  @coins[player] = 300
  @warehouses[player] = List.filled(good_count, 0)
}

fn random_stall(edit rng: random.Rng) -> Terms? {
  if rng.below(4) == 0 { return none }
  Terms {
    stock: rng.below(12),
    price: 1 + rng.below(15),
    step: 1 + rng.below(2),
    recovery: rng.below(3),
  }
}

fn random_model(edit rng: random.Rng) -> Model {
  var roads = List<Road>(), terms = List<List<Terms?>>()
  for town in 1..town_count {
    roads.push(Road { from: rng.below(town), to: town, days: 1 + rng.below(6) })
  }

  if not roads.any(road => road.from == 0 and road.to == 4) {
    roads.push(Road { from: 4, to: 0, days: 1 + rng.below(9) })
  }

  for _ in 0..town_count {
    terms.push(List.filled_by(good_count, _ => random_stall(edit rng)))
  }

  // In four games out of five, some players share a home.
  homes = List.filled_by(player_count, _ => Int(rng.below(town_count)))
  Model {
    roads,
    homes,
    terms,
    stocks: terms.map(stalls => stalls.map(it => Int(it?.stock else 0))),
  }
}

fn random_repeat(edit rng: random.Rng) -> Repeat? {
  if rng.below(2) == 0 { return none }
  Repeat {
    trips: 2 + rng.below(5),
    rest_days: if rng.below(2) == 0 { 0 } else { rng.below(9) },
    give_up_after: if rng.below(2) == 0 { none } else { TripCount(1 + rng.below(3)) },
  }
}

fn random_dispatch(edit rng: random.Rng, coins: Int, warehouse: [Int]) -> Dispatch {
  var cargo: Cargo = [0; max_goods], orders = List<Order>()
  for good, units in warehouse { cargo[good] = rng.below(min(units, load / good_count) + 1) }
  for _ in 0..=rng.below(4) {
    good = rng.below(good_count)
    task: Task = match rng.below(5) {
      0 | 1 => :buy(Purchase { good, units: 1 + rng.below(10), max_price: 1 + rng.below(20) })
      2 | 3 => :sell(Sale { good, min_price: 1 + rng.below(15) })
      else => :visit
    }

    choices = 1 + rng.below(3)
    orders.push(Order { task, towns: List.filled_by(choices, _ => TownId(rng.below(town_count))) })
  }

  trust_days = if rng.below(3) == 0 { some(rng.below(10)) } else { none }
  repeat = random_repeat(edit rng)
  Dispatch { purse: rng.below(min(coins, 80) + 1), cargo, orders, trust_days, repeat }
}

fn real_game(model: Model) -> Game {
  atlas = Atlas(["a", "b", "c", "d", "e"], ["salt", "wool", "tin"], model.roads)
  markets = model.terms.map(stalls => {
    var traded = Map<GoodId, Terms>()
    for good, stall in stalls { traded[good] = stall else continue }
    Market(traded)
  })

  calendar = Calendar { opened_at: Moment.epoch(), seconds_per_day: 1 }
  setup = Setup { title: "t", host: "h", calendar, starting_coins: 300, caravan_load: load }
  var game = Game(setup, World(atlas, markets), none)
  for player, home in model.homes { game.join("{player}", home) }
  game
}

// The game as a request finds it, on a server that has no other.
fn as_requested(game: Game, now: Moment) -> Game {
  var state = State {}
  state.games.insert("g", game)
  state.catch_up("g", now)
  state.games.get("g") else panic("it was just added")
}

fn stop_reply(edit game: Game, player: Int, number: Int, now: Moment) -> StopReply {
  :last_trip(game.stop("{player}", number, now) catch refusal { return :refused(refusal.status) })
}

fn expect_same_home(game: Game, model: Model, player: Int, now: Moment) {
  home = game.home_of("{player}", now)
  expect home.today == model.day and home.merchant.coins == model.coins[player]
  own = model.walkers.filter(walker => walker.player == player).sorted_by(walker => walker.number)
  expect home.caravans_out.map(it => Int(it.back_by(game.atlas())))
    == own.map(walker => model.back_by(walker))
  plans = home.caravans_out.map(it => it.plan)
  expect plans.map(plan => Dispatch {
    purse: plan.purse,
    cargo: plan.cargo,
    orders: plan.orders,
    trust_days: plan.trust_days,
    repeat: plan.series?.repeat,
  }) == own.map(walker => walker.sent)

  stopped = own.filter(walker => walker.is_stopped)
  expect home.merchant.stopping.sorted() == stopped.map(walker => Size(walker.number))
  for i, plan in plans {
    expect plan.number == own[i].number and plan.leaves_on == own[i].leaves_on
    series = plan.series else continue
    expect series.trip == own[i].profits.size + 1 and series.profit_so_far == own[i].profits.sum()
  }

  home_town = model.homes[player]
  var heard = copy model.towns_heard[home_town]
  heard[home_town] = model.seen_in(home_town)
  expect home.news.reports.size == heard.size
  for good in 0..good_count {
    expect home.merchant.warehouse[good] == model.warehouses[player][good]
    for town, report in home.news.reports {
      expect report.day == heard[town].day
      expect report.quotes.has(good) == (model.terms[town][good] is not none)
      quote = report.quotes.get(good) else continue
      stock = heard[town].stocks[good]
      expect quote.stock == stock
      expect (quote.buy_at else 0) == if stock > 0 { model.price(town, good, stock) } else { 0 }
      expect (quote.sell_at else 0) == max(0, model.price(town, good, stock + 1))
    }
  }
}

test "a random game goes as the model says" (seed: u64) {
  var rng = random.new(seed), model = random_model(edit rng), game = real_game(model)
  var finished = List<(Int, List<Entry>, Ending?)>()
  while model.day < 100 {
    for _ in 0..rng.below(4) {
      player = rng.below(player_count)
      if model.walkers.count(walker => walker.player == player) == 5 { continue }
      sent = random_dispatch(edit rng, model.coins[player], model.warehouses[player])
      _ = game.dispatch("{player}", sent, Moment.from_seconds(model.day))
      model.dispatch(player, sent)
    }

    if rng.below(2) == 0 {
      player = rng.below(player_count)
      number = model.numbers_used[player] + 1 - rng.below(6)
      reply = stop_reply(edit game, player, number, Moment.from_seconds(model.day))
      expect reply == model.stop(player, number)
    }

    if rng.below(50) == 0 {
      (player, home) = (rng.below(player_count), rng.below(town_count))
      game.remove_player("{player}", Moment.from_seconds(model.day))
      game.join("{player}", home)
      model.replace_player(player, home)
    }

    // Now and then the real game has a lot to catch up on.
    days = if rng.below(10) == 0 { 1 + rng.below(25) } else { 1 }
    for _ in 0..days { model.pass_a_day() }
    now = Moment.from_seconds(model.day)

    // A player who asks before the job has run is shown today, unless an arrival is 5 s late.
    is_late = game.next_arrival_at() is some(due) and now - due >= 5s
    if is_late {
      expect as_requested(game, now) fails error.Error { status: 503, .. }
    } else {
      current = as_requested(game, now)
      for player in 0..player_count { expect_same_home(current, model, player, now) }
    }

    while game.next_arrival_at() is some(due) and due <= now {
      for trip in game.run_arrivals(now) {
        finished.push((trip.returned_on, trip.caravan.log, trip.ended))
      }
    }

    expect finished == model.finished and game.coins_balance() and game.goods_balance(none)
    for player in 0..player_count { expect_same_home(game, model, player, now) }
  }
}

// The real game isn't run at all until the end, so it has all of the leavers to take out.
test "leavers who are taken out late go as the model says they did" (seed: u64) {
  var rng = random.new(seed), model = random_model(edit rng), game = real_game(model)
  for player in 0..player_count {
    for _ in 0..5 {
      sent = random_dispatch(edit rng, model.coins[player], model.warehouses[player])
      _ = game.dispatch("{player}", sent, Moment.epoch())
      model.dispatch(player, sent)
    }
  }

  var state = State {}, leavers = List.filled_by(player_count - 1, i => i + 1)
  state.games.insert("g", game)
  rng.shuffle(edit leavers)
  for player in leavers {
    for _ in 0..rng.below(8) { model.pass_a_day() }
    state.leavers.insert("{player}", Moment.from_seconds(model.day))
    model.replace_player(player, 0)
  }

  while model.day < 60 { model.pass_a_day() }
  now = Moment.from_seconds(model.day)
  for _ in 0..6 + player_count { state.remove_leavers_and_run_arrivals("g", now) }
  game = state.games.get("g") else panic("it was added")
  expect game.players() == ["0"] and game.coins_balance()
  expect_same_home(game, model, 0, now)
}

test "in a random game, back_by never gets later, and no trip outlasts it" (seed: u64) {
  var rng = random.new(seed), game = real_game(random_model(edit rng))
  var shown = Map<(Text, Int, Int), Int>()  // by owner, number and the day that the trip begins
  for day in 0..80 {
    now = Moment.from_seconds(day)
    for trip in game.run_arrivals(now) {
      plan = trip.caravan.plan
      expect trip.returned_on <= shown[(plan.owner, plan.number, plan.leaves_on)]
    }

    for player in game.players() {
      if rng.below(4) == 0 {
        _ = game.dispatch(player, random_dispatch(edit rng, 80, []), now) catch _ {}
      }

      for outing in game.home_of(player, now).caravans_out {
        trip = (player, Int(outing.plan.number), Int(outing.plan.leaves_on))
        back_by = outing.back_by(game.atlas())
        expect day < back_by <= (shown.get(trip) else outing.plan.first_back_by(game.atlas()))
        shown[trip] = back_by
      }
    }
  }
}

// What a player is sent for their home, or for a dispatch, whether that's refused or not.
fn home_reply(game: Game, player: Int, now: Moment) -> Text {
  json.encode(home_view(as_requested(game, now), "{player}", now))
}

fn dispatch_reply(edit game: Game, player: Int, sent: Dispatch, now: Moment) -> Text {
  plan = game.dispatch("{player}", sent, now) catch refusal { return "{refusal}" }
  json.encode(dispatch_view(game.atlas(), plan))
}

fn trips_reply(game: Game, trips: [Trip], player: Int) -> List<Text> {
  own = trips.filter(trip => trip.caravan.plan.owner == "{player}")
  own.map(trip => json.encode(trip_view(game.atlas(), trip)))
}

// From one day on, two games differ: a newcomer to one of them sends caravans from the town `far`.
// The players look at dawn, both before and after that day's arrivals have been run.
test "nobody can tell two games apart before news of the difference could reach them" (seed: u64) {
  var rng = random.new(seed), model = random_model(edit rng)
  var plain = real_game(model), busy = real_game(model)
  (far, differs_from) = (rng.below(town_count), 1 + rng.below(20))
  busy.join("{player_count}", far)
  for day in 0..differs_from + 12 {
    now = Moment.from_seconds(day)
    unaware = List.filled_by(player_count, player => Int(player)).filter(player => {
      day < differs_from + plain.atlas().distance(far, model.homes[player])
    })

    for player in unaware {
      expect home_reply(plain, player, now) == home_reply(busy, player, now)
    }

    (plain_trips, busy_trips) = (plain.run_arrivals(now), busy.run_arrivals(now))
    for player in unaware {
      expect home_reply(plain, player, now) == home_reply(busy, player, now)
      expect trips_reply(plain, plain_trips, player) == trips_reply(busy, busy_trips, player)
    }

    if day + 1 >= differs_from {
      _ = dispatch_reply(edit busy, player_count, random_dispatch(edit rng, 80, []), now)
    }

    (stopper, number) = (rng.below(player_count), 1 + rng.below(3))
    stops =
      (stop_reply(edit plain, stopper, number, now), stop_reply(edit busy, stopper, number, now))
    if unaware.has(stopper) { expect stops.0 == stops.1 }

    // The plain game needs days with no arrivals, for the busy one's to stand out against.
    if rng.below(3) > 0 { continue }
    player = rng.below(player_count)
    merchant = plain.home_of("{player}", now).merchant
    sent = random_dispatch(
      edit rng,
      merchant.coins + 5,
      merchant.warehouse[..good_count].map(it => Int(it)),
    )
    replies =
      (dispatch_reply(edit plain, player, sent, now), dispatch_reply(edit busy, player, sent, now))
    if unaware.has(player) { expect replies.0 == replies.1 }
  }
}
