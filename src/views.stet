// What a player is sent, with names in place of ids. These have their own types, so that a field
// that's added to the stored data isn't sent by accident.
import format { Flat }
import json { Json }
import ./atlas { Atlas }
import ./calendar { Calendar }
import ./caravan { Entry }
import ./game { Game, Home, Trip }
import ./market { Deal, Quote }
import ./merchant { Merchant }
import ./named_orders { NamedOrder, name_order }
import ./plan { Plan }
import ./repeating { Ending, Repeat }
import ./world { Outing }

data QuoteView { stock: Int, buy_at: Int?, sell_at: Int? }
QuoteView is Json { writes_null = true }

fn quote_view(quote: Quote) -> QuoteView {
  QuoteView { stock: quote.stock, buy_at: quote.buy_at, sell_at: quote.sell_at }
}

data ReportView is Json { town: Text, day: Int, days_old: Int, prices: Map<Text, QuoteView> }

// What a caravan takes on a trip, which is shown wherever the caravan is. Only one that repeats has
// `repeat` and `trip`.
data OutfitView is Json {
  purse: Int,
  cargo: Map<Text, Int>,
  trust_days: Int?,
  orders: List<NamedOrder>,
  repeat: Repeat?,
  trip: Int?,
}

// The reply to a dispatch.
pub data DispatchView is Json {
  number: Int,
  leaves_on: Int,
  back_by: Int,
  outfit: Flat<OutfitView>,
}

// An entry in a home's `caravans_out`. Only one that repeats has `stopping` and `profit_so_far`.
data OutingView is Json {
  number: Int,
  leaves_on: Int,
  back_by: Int,
  outfit: Flat<OutfitView>,
  stopping: Bool?,
  profit_so_far: Int?,
}

// A finished trip's `sent`.
data SentView is Json { number: Int, leaves_on: Int, outfit: Flat<OutfitView> }

pub data HomeView is Json {
  day: Int,
  next_dawn: Moment,
  home: Text,
  coins: Int,
  profit: Int,
  warehouse: Map<Text, Int>,
  caravans_out: List<OutingView>,
  news: List<ReportView>,
}

// Leaves out the goods of which there are none.
fn goods_view(atlas: Atlas, units_of: fn(Int) -> Int) -> Map<Text, Int> {
  var goods = Map<Text, Int>()
  for good, name in atlas.goods {
    units = units_of(good)
    if units > 0 { goods[name] = units }
  }

  goods
}

fn outfit_view(atlas: Atlas, plan: Plan) -> Flat<OutfitView> {
  Flat(OutfitView {
    purse: plan.purse,
    cargo: goods_view(atlas, good => plan.cargo[good]),
    trust_days: plan.trust_days,
    orders: plan.orders.map(order => name_order(atlas, order)),
    repeat: plan.series?.repeat,
    trip: plan.series?.trip,
  })
}

pub fn dispatch_view(atlas: Atlas, plan: Plan) -> DispatchView {
  DispatchView {
    number: plan.number,
    leaves_on: plan.leaves_on,
    back_by: plan.first_back_by(atlas),
    outfit: outfit_view(atlas, plan),
  }
}

fn outing_view(atlas: Atlas, outing: Outing, owner: Merchant) -> OutingView {
  plan = outing.plan
  OutingView {
    number: plan.number,
    leaves_on: plan.leaves_on,
    back_by: outing.back_by(atlas),
    outfit: outfit_view(atlas, plan),
    stopping: if plan.series is none { none } else { owner.stopping.has(plan.number) },
    profit_so_far: plan.series?.profit_so_far,
  }
}

fn sent_view(atlas: Atlas, plan: Plan) -> SentView {
  SentView { number: plan.number, leaves_on: plan.leaves_on, outfit: outfit_view(atlas, plan) }
}

pub fn home_view(game: Game, player: Str, now: Moment) -> HomeView {
  proved require not game.is_behind(now)

  describe_home(game.atlas(), game.setup.calendar, game.home_of(player, now))
}

// This isn't given the Game, so it can show only what has reached the home.
fn describe_home(atlas: Atlas, calendar: Calendar, home: Home) -> HomeView {
  news = home.news.reports.map((town, report) => ReportView {
    town: atlas.towns[town],
    day: report.day,
    days_old: home.today - report.day,
    prices: Map.of_pairs(
      report.quotes.map((good, quote) => (Text(atlas.goods[good]), quote_view(quote)))
    ),
  })

  HomeView {
    day: home.today,
    next_dawn: calendar.dawn_of(home.today + 1),
    home: atlas.towns[home.merchant.home],
    coins: home.merchant.coins,
    profit: home.merchant.profit,
    warehouse: goods_view(atlas, good => home.merchant.warehouse[good]),
    caravans_out: home.caravans_out.map(outing => outing_view(atlas, outing, home.merchant)),
    news: news.sorted_by(report => (report.days_old, report.town[..])),
  }
}

type Outcome = bought | sold | no_deal | visited | skipped

data EntryView is Json {
  day: Int,
  town: Text,
  event: Outcome,
  good: Text? = none,
  units: Int? = none,
  coins: Int? = none,
  last_price: Int? = none,
  report_day: Int? = none,
}

fn entry_view(atlas: Atlas, entry: Entry) -> EntryView {
  plain = EntryView { day: entry.day, town: atlas.towns[entry.town], event: :visited }
  match entry.event {
    :bought(good, deal) => plain.with_deal(:bought, atlas.goods[good], deal)
    :sold(good, deal) => plain.with_deal(:sold, atlas.goods[good], deal)
    :visited => plain
    :skipped(report_day) => EntryView { ..plain, event: :skipped, report_day }
  }
}

fn EntryView.with_deal(self, event: Outcome, good: Str, deal: Deal) -> EntryView {
  Deal { units, coins, last_price } = deal
  if units == 0 { return EntryView { ..self, event: :no_deal, good } }
  EntryView { ..self, event, good, units, coins, last_price }
}

pub data TripView {
  sent: SentView,
  returned_on: Int,
  coins: Int,
  profit: Int,
  goods: Map<Text, Int>,
  log: List<EntryView>,
  ended: Ending?,

  // The store ends a page early once its items take too much memory. So the size of this type
  // decides where a page of long logs ends, and this field keeps that where it has always been.
  padding: [Int; 8] = [0; 8],
}

pub TripView is Json { skip padding }

pub fn trip_view(atlas: Atlas, trip: Trip) -> TripView {
  caravan = trip.caravan
  TripView {
    sent: sent_view(atlas, caravan.plan),
    returned_on: trip.returned_on,
    coins: caravan.coins,
    profit: caravan.profit(),
    goods: goods_view(atlas, good => caravan.hold[good]),
    log: caravan.log.map(entry => entry_view(atlas, entry)),
    ended: trip.ended,
  }
}
