// The towns and the caravans between them, and how the days pass. The fields are private, so what
// happens far away can only be learned from a town's news, or from a caravan that's back home.
part world_steps, proofs/world

import server/store
import ./atlas { Atlas, TownId }
import ./calendar { Day }
import ./caravan { Caravan }
import ./market { Market }
import ./news { News, Report, keeps_up_with }
import ./orders { Asset, Plan }

// A town hears the news of every caravan that comes, but tells only its own. If it told strangers
// too, a meeting on the road would teach them nothing that wasn't waiting in the next town.
data Town { market: Market, news: News }

fn Town.note_prices(edit self, id: TownId, today: Day) -> Report {
  claim result.day == today and @market.is_quoted_by(result.quotes, today)

  report = Report { day: today, quotes: Frozen.of(@market.quotes_on(today)) }
  @news.hear(id, report)
  report
}

// One road, from end to end.
data Leg { from: TownId, to: TownId, left_on: Day, arrives_on: Day }

// A trip begins and ends with a leg that goes nowhere.
fn Leg.stay(town: TownId, day: Day) -> Leg {
  Leg { from: town, to: town, left_on: day, arrives_on: day }
}

// When a caravan on this leg passes one that's coming the other way, in half days.
fn Leg.passes(self, other: Leg) -> Int? {
  if @from == @to or @from != other.to or @to != other.from { return none }
  if @left_on >= other.arrives_on or other.left_on >= @arrives_on { return none }
  @left_on + other.arrives_on
}

data Traveler {
  caravan: Caravan,
  leg: Leg,
  news: News,

  // When it said that it would be back by, the last time that it was in its home town. Changing
  // this anywhere else would tell its owner how it's doing there.
  promised: Day? = none,
}

// All that an owner knows of a caravan that's out.
pub data Outing { plan: Plan, promised: Day? }

spec fn Outing.deadline(self, atlas: Atlas) -> Int {
  if @promised is some(day) {
    day
  } else {
    @plan.leaves_on + @plan.days_left(atlas, @plan.home, 0, 0)
  }
}

pub fn Outing.back_by(self, atlas: Atlas) -> Day {
  claim result == @deadline(atlas)

  @promised else @plan.back_by(atlas)
}

fn Traveler.outing(self) -> Outing { Outing { plan: @caravan.plan, promised: @promised } }

// Whether each report has had time to come from its market to `town` by `day`.
spec fn could_be_in_town(atlas: Atlas, news: News, town: TownId, day: Int) -> Bool {
  every source, report in news.reports { report.day + atlas.distance(source, town) <= day }
}

// The same for a place on the road. Either the report was in the last town when the caravan left,
// or it has had time to reach the next town, and to come from there to meet the caravan. Two
// caravans may meet at midday, so this time is in half days.
spec fn could_be_on_road(atlas: Atlas, news: News, leg: Leg, half_day: Int) -> Bool {
  every source, report in news.reports {
    report.day + atlas.distance(source, leg.from) <= leg.left_on
      or report.day + atlas.distance(source, leg.to) + leg.arrives_on <= half_day
  }
}

spec fn towns_are_possible(atlas: Atlas, towns: Map<TownId, Town>, day: Int) -> Bool {
  every id, town in towns { could_be_in_town(atlas, town.news, id, day) }
}

spec fn talk_is_possible(atlas: Atlas, talk: Map<TownId, News>, day: Int) -> Bool {
  every id, said in talk { could_be_in_town(atlas, said, id, day) }
}

spec fn is_possible(atlas: Atlas, traveler: Traveler, half_day: Int) -> Bool {
  leg = traveler.leg
  leg.arrives_on - leg.left_on == atlas.distance(leg.from, leg.to)
    and could_be_on_road(atlas, traveler.news, leg, half_day)
}

spec fn travels_are_possible(atlas: Atlas, travelers: [Traveler], half_day: Int) -> Bool {
  every traveler in travelers { is_possible(atlas, traveler, half_day) }
}

pub type World {
  pub readonly atlas: Atlas,
  pub readonly day: Day = 0,  // the last day whose meetings and arrivals have been run
  towns: Map<TownId, Town>,
  travelers: List<Traveler> = [],  // in the order that they were dispatched
}
  // No news is anywhere sooner than a caravan could have brought it.
  claim towns_are_possible(@atlas, @towns, @day)
  claim travels_are_possible(@atlas, @travelers, 2 * @day)

  // Time goes forward, and never passes an arrival by.
  claim every traveler in @travelers { traveler.leg.arrives_on > @day }
  claim all_have_left(@travelers, @day)
  claim every method { @day >= old @day }

  // The map never changes, and a town changes only on a day when a caravan comes to it.
  claim every method { identical(@atlas, old @atlas) }
  claim every method {
    every id: TownId { (old self).expects(id, @day) or @has_same_town(id, old self) }
  }

  // No town or caravan forgets a report, and only a newer one replaces it.
  claim every method { towns_remember(@towns, old @towns) }
  claim every method except [dispatch] {
    every traveler in @travelers {
      any was in old @travelers { traveler.continues(was) }
    }
  }

  // A caravan is on time when it's dispatched. It then stays so, and its `back_by` never gets
  // later.
  claim every method except [dispatch] {
    every traveler in @travelers {
      any was in old @travelers { traveler.keeps_promise(was, @atlas) }
    }
  }

  // A report begins as a market's true prices on its date, and moves only with the caravans.
  claim every method { towns_were_told(@towns, span_between(old self, self)) }
  claim every method except [dispatch] {
    every traveler in @travelers {
      any was in old @travelers { traveler.was_told(was, span_between(old self, self), @towns) }
    }
  }

pub World is store.Row

// There's a market for each of the atlas's towns, in the same order.
pub fn World.new(take atlas: Atlas, markets: [Market]) -> World {
  require markets.size == atlas.towns.size
  claim result.plans().is_empty()
  claim every _, town in result.towns { town.news.reports.is_empty() }

  var towns = Map<TownId, Town>()
  for id, market in markets { towns[id] = Town { market, news: News() } }
  World { atlas, towns }
}

// Whether the only change is one more caravan, which waits at home and has done and heard nothing.
pub spec fn World.has_added(self, was: World, plan: Plan) -> Bool {
  added = @travelers.last() else return false
  identical(@atlas, was.atlas)
    and @day == was.day
    and identical(@towns, was.towns)
    and identical(@travelers, was.travelers + [added])
    and identical(added.caravan.plan, plan)
    and added.caravan.log.is_empty()
    and added.promised is none
    and added.news.reports.is_empty()
    and added.leg.to == plan.home
    and added.leg.arrives_on == plan.leaves_on
}

pub fn World.dispatch(edit self, take plan: Plan) {
  require plan.leaves_on > @day
  claim @has_added(old self, old plan) and identical(@plans(), (old self).plans() + [old plan])
  claim @travelers.last() is some(added) and added.is_on_time(@atlas)
  claim every owner: Text {
    owner == old plan.owner or identical(@known_to(owner), (old self).known_to(owner))
  }

  leg = Leg.stay(plan.home, plan.leaves_on)
  @travelers.push(Traveler { caravan: Caravan(plan), leg, news: News() })
}

// Moves on toward `day`, as far as it can without running an arrival. Caravans still meet on the
// way.
pub fn World.travel_until(edit self, day: Day) {
  claim @day <= max(old @day, day) and identical(@plans(), (old self).plans())
  claim @day >= day or (old self).next_arrival() == some(@day + 1)

  until = if @next_arrival() is some(arrival) { min(day, arrival - 1) } else { day }
  if until <= @day { return }
  meet_on_roads(@atlas, @day, until, edit @travelers)
  @day = until
}

// The owner's caravans vanish, with the news that they carry.
pub fn World.disband(edit self, owner: Str) {
  claim identical(@plans(), (old self).plans().filter(plan => plan.owner != owner))

  @travelers.retain(traveler => traveler.caravan.plan.owner != owner)
}

// Takes out a caravan that's still waiting at home.
pub fn World.withdraw(edit self, plan: Plan) {
  require plan.leaves_on > @day
  claim @differs_only_in_caravans(old self)
  claim is_without(@plans(), (old self).plans(), plan)

  at = @travelers.find_where(it => it.caravan.plan == plan) else panic("it has been dispatched")
  _ = @travelers.remove(at)
}

// The plans of the caravans that are out, which their owners knew when they sent them.
pub fn World.plans_of(self, owner: Str) -> List<Plan> {
  claim identical(result, @plans().filter(plan => plan.owner == owner))

  @travelers.filter_map(it => if it.caravan.plan.owner == owner { it.caravan.plan } else { none })
}

pub fn World.outings_of(self, owner: Str) -> List<Outing> {
  claim identical(result, @known_to(owner))

  @travelers.filter_map(it => if it.caravan.plan.owner == owner { it.outing() } else { none })
}

pub fn World.next_arrival(self) -> Day? {
  claim (result is none) == @travelers.is_empty()
  claim if result is some(day) {
    day > @day and (every traveler in @travelers { day <= traveler.leg.arrives_on })
  }

  @travelers.map(traveler => traveler.leg.arrives_on).min()
}

// What somebody who lives in a town knows: what it has heard, and its own prices.
pub fn World.news_in(self, id: TownId, today: Day) -> News {
  require today >= @day
  claim could_be_in_town(@atlas, result, id, today)
  claim keeps_up_with(result, @towns[id].news)
  claim every source, report in result.reports {
    @towns[id].news.has(source, report)
      or (source == id
        and report.day == today
        and @towns[id].market.is_quoted_by(report.quotes, today))
  }

  var town = copy @towns[id]
  _ = town.note_prices(id, today)
  town.news
}

// Moves on to the next day on which any caravan arrives. Returns those whose trips end that day.
pub fn World.run_next_arrivals(edit self) -> List<Caravan> {
  claim @day == ((old self).next_arrival() else old @day)
  claim @travelers.size + result.size == (old @travelers).size

  // A trip ends only at home, and no caravan is lost or comes back twice.
  claim every caravan in result {
    any was in old @travelers {
      identical(was.caravan.plan, caravan.plan) and was.leg.reaches(caravan.plan.home, @day)
    }
  }

  claim are_split((old self).plans(), @plans(), result)

  // It ends by the day that was last shown for it.
  claim every caravan in result {
    any was in old @travelers {
      identical(was.caravan.plan, caravan.plan)
        and if was.is_on_time(@atlas) { @day <= was.outing().deadline(@atlas) }
    }
  }

  // An owner learns nothing of their caravans unless one of them comes to its home town.
  claim every owner: Text {
    comes_home(old @travelers, owner, @day)
      or identical(@known_to(owner), (old self).known_to(owner))
  }

  today = @next_arrival() else return []
  run_day(@atlas, @day, today, edit @towns, edit @travelers)
  proof distant_days_tell_nothing(today, @travelers, old @travelers)
  @day = today
  end_trips(today, edit @travelers)
}

// No caravan arrives anywhere between `since` and `today`.
fn run_day(
  atlas: Atlas,
  since: Day,
  today: Day,
  edit towns: Map<TownId, Town>,
  edit travelers: List<Traveler>,
) {
  proved require since < today and every traveler in travelers { traveler.leg.arrives_on >= today }
  proved require towns_are_possible(atlas, towns, since) and all_have_left(travelers, since)
  proved require travels_are_possible(atlas, travelers, 2 * since)
  claim is_possible_at_dawn(atlas, today, towns, travelers)
  claim all_continue(travelers, old travelers) and towns_remember(towns, old towns)
  claim all_have_left(travelers, today) and promise_only_at_home(today, travelers, old travelers)
  claim only_arrivals_act(atlas, today, towns, travelers, old towns, old travelers)
  claim all_keep_promises(atlas, travelers, old travelers)

  spec span = Span { since, until: today, towns: old towns, travelers: old travelers }
  claim towns_were_told(towns, span)
  claim every i, traveler in travelers { traveler.was_told((old travelers)[i], span, towns) }

  meet_on_roads(atlas, since, today, edit travelers)
  talk = meet_in_towns(atlas, today, towns, travelers)
  spec arrived = travelers
  trade_in_turn(atlas, today, talk, edit towns, edit travelers)
  spec leaving = travelers
  spec traded = towns
  close_markets(atlas, today, edit towns, edit travelers)
  proof day_adds_up(span, arrived, talk, leaving, traded, travelers, towns)
}

// Takes out the caravans that arrived today and haven't set out again.
fn end_trips(today: Day, edit travelers: List<Traveler>) -> List<Caravan> {
  claim travelers.size + result.size == (old travelers).size
  claim are_split(plans_in(old travelers), plans_in(travelers), result)
  claim every owner: Text {
    result.any(caravan => caravan.plan.owner == owner)
      or identical(outings_in(travelers, owner), outings_in(old travelers, owner))
  }

  claim every caravan in result {
    any was in old travelers {
      identical(caravan, was.caravan) and was.leg.arrives_on == today
    }
  }

  claim every traveler in travelers {
    traveler.leg.arrives_on != today and any was in old travelers { identical(traveler, was) }
  }

  var back_home = List<Caravan>()
  for traveler in replace(edit travelers, []) {
    if traveler.leg.arrives_on == today {
      back_home.push(traveler.caravan)
    } else {
      travelers.push(traveler)
    }
  }

  back_home
}

// Two caravans, by their positions in the list, that pass each other.
data Meeting { half_day: Int, first: Size, second: Size }

fn meetings_between(since: Day, until: Day, legs: [Leg]) -> List<Meeting> {
  claim every meeting in result {
    meeting.first < meeting.second < legs.size
      and 2 * since < meeting.half_day <= 2 * until
      and legs[meeting.first].passes(legs[meeting.second]) == some(meeting.half_day)
  }

  claim every i in 1..result.size { result[i - 1].half_day <= result[i].half_day }

  var meetings = List<Meeting>()
  for second, leg in legs {
    for first in 0..second {
      half_day = legs[first].passes(leg) else continue
      if 2 * since < half_day <= 2 * until { meetings.push(Meeting { half_day, first, second }) }
    }
  }

  meetings.sort_by_int(meeting => meeting.half_day)
  meetings
}

// The order matters, since what a caravan learns at one meeting it tells at the next. Caravans that
// go the same way have the same speed, so they only meet in towns.
fn meet_on_roads(atlas: Atlas, since: Day, until: Day, edit travelers: List<Traveler>) {
  proved require since <= until and travels_are_possible(atlas, travelers, 2 * since)
  claim travels_are_possible(atlas, travelers, 2 * until)
  claim all_continue(travelers, old travelers)
  claim every i, traveler in travelers { traveler.leg == (old travelers)[i].leg }
  claim only_news_differs(travelers, old travelers)
  claim heard_only_on_roads(travelers, old travelers, since, until)

  legs = travelers.map(traveler => traveler.leg)
  meetings = meetings_between(since, until, legs)
  for at, meeting in meetings {
    invariant all_continue(travelers, old travelers) and only_news_differs(travelers, old travelers)
    invariant travels_are_possible(
      atlas,
      travelers,
      if at == 0 { 2 * since } else { meetings[at - 1].half_day },
    )

    spec before = travelers
    swap_news(meeting, edit travelers)
    proof meeting_is_possible(atlas, meeting, travelers, before)
    proof meeting_adds_nothing(meeting, travelers, before, old travelers, since, until)
  }
}

fn swap_news(meeting: Meeting, edit travelers: List<Traveler>) {
  claim have_met(meeting, travelers, old travelers)
  claim all_continue(travelers, old travelers) and only_news_differs(travelers, old travelers)

  travelers.edit_two(meeting.first, meeting.second, (first, second) => {
    first.news.learn_from(second.news)
    second.news.learn_from(first.news)
  })
}

// What holds between the parts of a day's business.
spec fn is_possible_at_dawn(
  atlas: Atlas,
  today: Int,
  towns: Map<TownId, Town>,
  travelers: [Traveler],
) -> Bool {
  towns_are_possible(atlas, towns, today)
    and travels_are_possible(atlas, travelers, 2 * today)
    and every traveler in travelers { traveler.leg.arrives_on >= today }
}

// Returns what's said in each town by the caravans that arrive there today, and by the townspeople
// if one of those is their own. This comes before any trading, so they all decide on the same news.
fn meet_in_towns(
  atlas: Atlas,
  today: Day,
  towns: Map<TownId, Town>,
  travelers: [Traveler],
) -> Map<TownId, News> {
  proved require is_possible_at_dawn(atlas, today, towns, travelers)
  claim talk_is_possible(atlas, result, today)
  claim is_talk_of(result, today, towns, travelers)

  var talk = Map<TownId, News>()
  for traveler in travelers {
    invariant talk_is_possible(atlas, talk, today)

    if traveler.leg.arrives_on != today { continue }
    here = traveler.leg.to
    edit said = talk.get_or_insert(here, News())
    said.learn_from(traveler.news)
    if traveler.caravan.plan.home == here { said.learn_from(towns[here].news) }
  }

  talk
}

fn trade_in_turn(
  atlas: Atlas,
  today: Day,
  talk: Map<TownId, News>,
  edit towns: Map<TownId, Town>,
  edit travelers: List<Traveler>,
) {
  proved require is_possible_at_dawn(atlas, today, towns, travelers)
  proved require talk_is_possible(atlas, talk, today)
  claim is_possible_at_dawn(atlas, today, towns, travelers)
  claim all_continue(travelers, old travelers) and towns_remember(towns, old towns)
  claim only_arrivals_act(atlas, today, towns, travelers, old towns, old travelers)
  claim have_traded(today, talk, towns, travelers, old towns, old travelers)
  claim promise_only_at_home(today, travelers, old travelers)
  claim all_keep_promises(atlas, travelers, old travelers)

  for edit traveler in travelers {
    if traveler.leg.arrives_on != today { continue }
    here = traveler.leg.to
    edit town = towns[here]
    town.market.catch_up(today)
    traveler.news.learn_from(talk[here])
    traveler.leg =
      call_at(atlas, here, today, edit traveler.caravan, edit town.market, traveler.news)
    if here == traveler.caravan.plan.home {
      traveler.promised = today + traveler.caravan.days_from_home(atlas)
    }
  }
}

// Lets a caravan trade and decide, and returns its next leg.
fn call_at(
  atlas: Atlas,
  here: TownId,
  today: Day,
  edit caravan: Caravan,
  edit market: Market,
  news: News,
) -> Leg {
  // A caravan decides only by reports that could have reached it.
  proved require could_be_in_town(atlas, news, here, today)
  proved require market.is_as_of(today)
  claim result.from == here and result.left_on == today
  claim result.arrives_on == today + atlas.distance(here, result.to)
  claim result.goes_on(atlas, caravan.plan)
  claim result.arrives_on + caravan.days_left(atlas, result.to)
    <= today + caravan.days_left(atlas, here)
  claim caravan.days_left(atlas, here) <= (old caravan).days_left(atlas, here)

  goal = caravan.do_business(here, today, edit market, news) else caravan.plan.home
  if goal == here { return Leg.stay(here, today) }
  to = atlas.next_town(here, goal)
  proof caravan.no_detour_is_quicker(atlas, to, goal)
  Leg { from: here, to, left_on: today, arrives_on: today + atlas.distance(here, to) }
}

// This comes after all trading, so that a market has only one report for the day.
fn close_markets(
  atlas: Atlas,
  today: Day,
  edit towns: Map<TownId, Town>,
  edit travelers: List<Traveler>,
) {
  proved require is_possible_at_dawn(atlas, today, towns, travelers)
  claim is_possible_at_dawn(atlas, today, towns, travelers)
  claim all_continue(travelers, old travelers) and towns_remember(towns, old towns)
  claim every id: TownId {
    identical(towns.get(id), (old towns).get(id))
      or any traveler in old travelers { traveler.leg.leaves(id, today) }
  }

  claim have_closed(today, towns, travelers, old towns, old travelers)
  claim only_news_differs(travelers, old travelers)

  for edit traveler in travelers {
    if traveler.leg.left_on != today { continue }
    here = traveler.leg.from
    edit town = towns[here]
    traveler.news.hear(here, town.note_prices(here, today))
    town.news.learn_from(traveler.news)
  }
}
