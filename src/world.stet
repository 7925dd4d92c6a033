// The towns and the caravans between them, and how the days pass. The fields are private, so what
// happens far away can only be learned from a town's news, or from a caravan that's back home.
//
// world/steps.stet has the steps of a day, and world/specs.stet the spec functions that claims use.
part world/steps, world/specs, proofs/world

import server/store
import ./assets { Asset }
import ./atlas { Atlas, TownId }
import ./calendar { Day }
import ./caravan { Caravan }
import ./market { Market }
import ./news { News, Report, keeps_up_with }
import ./plan { Plan }

// A town hears the news of every caravan that comes, but tells only its own. If it told strangers
// too, a meeting on the road would teach them nothing that wasn't waiting in the next town.
data Town { market: Market, news: News }

fn Town.note_prices(edit self, id: TownId, today: Day) -> Report {
  claim result.day == today and @market.is_quoted_by(result.quotes, today)

  report = Report { day: today, quotes: Frozen.of(@market.quotes_on(today)) }
  @news.hear(id, report)
  report
}

// One road, from end to end.
data Leg { from: TownId, to: TownId, left_on: Day, arrives_on: Day }

// A trip begins and ends with a leg that goes nowhere.
fn Leg.stay(town: TownId, day: Day) -> Leg {
  Leg { from: town, to: town, left_on: day, arrives_on: day }
}

// When a caravan on this leg passes one that's coming the other way, in half days.
fn Leg.passes(self, other: Leg) -> Int? {
  if @from == @to or @from != other.to or @to != other.from { return none }
  if @left_on >= other.arrives_on or other.left_on >= @arrives_on { return none }
  @left_on + other.arrives_on
}

data Traveler {
  caravan: Caravan,
  leg: Leg,
  news: News,

  // Its `back_by`, as it was counted afresh the last time that it was in its home town. Changing
  // this anywhere else would tell its owner how it's doing there.
  //
  // It's none if the caravan hasn't set out, or if it was saved on the road before there was
  // `back_by` and hasn't been home since. Either way, its plan's `first_back_by` stands.
  recounted_back_by: Day? = none,
}

Traveler is store.Row { recounted_back_by as "promised" }

// All that an owner knows of a caravan that's out.
pub data Outing { plan: Plan, recounted_back_by: Day? }

pub fn Outing.back_by(self, atlas: Atlas) -> Day {
  claim result == @specified_back_by(atlas)

  @recounted_back_by else @plan.first_back_by(atlas)
}

fn Traveler.outing(self) -> Outing {
  Outing { plan: @caravan.plan, recounted_back_by: @recounted_back_by }
}

pub type World {
  pub readonly atlas: Atlas,
  pub readonly day: Day = 0,  // the last day whose meetings and arrivals have been run
  towns: Map<TownId, Town>,
  travelers: List<Traveler> = [],  // in the order that they were dispatched
}
  // No news is anywhere sooner than a caravan could have brought it.
  claim towns_are_possible(@atlas, @towns, @day)
  claim travels_are_possible(@atlas, @travelers, 2 * @day)

  // Time goes forward, and never passes an arrival by.
  claim every traveler in @travelers { traveler.leg.arrives_on > @day }
  claim all_have_left(@travelers, @day)
  claim every method { @day >= old @day }

  // The map never changes, and a town changes only on a day when a caravan comes to it.
  claim every method { identical(@atlas, old @atlas) }
  claim every method {
    every id: TownId { (old self).expects(id, @day) or @has_same_town(id, old self) }
  }

  // No town or caravan forgets a report, and only a newer one replaces it.
  claim every method { towns_remember(@towns, old @towns) }
  claim every method except [dispatch] {
    every traveler in @travelers {
      any was in old @travelers { traveler.continues(was) }
    }
  }

  // A caravan is on time when it's dispatched. It then stays so, and its `back_by` never gets
  // later.
  claim every method except [dispatch] {
    every traveler in @travelers {
      any was in old @travelers { traveler.keeps_back_by(was, @atlas) }
    }
  }

  // A report begins as a market's true prices on its date, and moves only with the caravans.
  claim every method { towns_were_told(@towns, span_between(old self, self)) }
  claim every method except [dispatch] {
    every traveler in @travelers {
      any was in old @travelers { traveler.was_told(was, span_between(old self, self), @towns) }
    }
  }

pub World is store.Row

// There's a market for each of the atlas's towns, in the same order.
pub fn World.new(take atlas: Atlas, markets: [Market]) -> World {
  require markets.size == atlas.towns.size
  claim result.plans().is_empty()
  claim every _, town in result.towns { town.news.reports.is_empty() }

  var towns = Map<TownId, Town>()
  for id, market in markets { towns[id] = Town { market, news: News() } }
  World { atlas, towns }
}

pub fn World.dispatch(edit self, take plan: Plan) {
  require plan.leaves_on > @day
  claim @has_added(old self, old plan) and identical(@plans(), (old self).plans() + [old plan])
  claim @travelers.last() is some(added) and added.is_on_time(@atlas)
  claim every owner: Text {
    owner == old plan.owner or identical(@known_to(owner), (old self).known_to(owner))
  }

  leg = Leg.stay(plan.home, plan.leaves_on)
  @travelers.push(Traveler { caravan: Caravan(plan), leg, news: News() })
}

// Moves on toward `day`, as far as it can without running an arrival. Caravans still meet on the
// way.
pub fn World.travel_until(edit self, day: Day) {
  claim @day <= max(old @day, day) and identical(@plans(), (old self).plans())
  claim @day >= day or (old self).next_arrival() == some(@day + 1)

  until = if @next_arrival() is some(arrival) { min(day, arrival - 1) } else { day }
  if until <= @day { return }
  meet_on_roads(@atlas, @day, until, edit @travelers)
  @day = until
}

// The owner's caravans vanish, with the news that they carry.
pub fn World.disband(edit self, owner: Str) {
  claim identical(@plans(), (old self).plans().filter(plan => plan.owner != owner))

  @travelers.retain(traveler => traveler.caravan.plan.owner != owner)
}

// Takes out a caravan that's still waiting at home.
pub fn World.withdraw(edit self, plan: Plan) {
  require plan.leaves_on > @day
  claim @differs_only_in_caravans(old self)
  claim is_without(@plans(), (old self).plans(), plan)

  at = @travelers.find_where(it => it.caravan.plan == plan) else panic("it has been dispatched")
  _ = @travelers.remove(at)
}

// The plans of the caravans that are out, which their owners knew when they sent them.
pub fn World.plans_of(self, owner: Str) -> List<Plan> {
  claim identical(result, @plans().filter(plan => plan.owner == owner))

  @travelers.filter_map(it => if it.caravan.plan.owner == owner { it.caravan.plan } else { none })
}

pub fn World.outings_of(self, owner: Str) -> List<Outing> {
  claim identical(result, @known_to(owner))

  @travelers.filter_map(it => if it.caravan.plan.owner == owner { it.outing() } else { none })
}

pub fn World.next_arrival(self) -> Day? {
  claim (result is none) == @travelers.is_empty()
  claim if result is some(day) {
    day > @day and (every traveler in @travelers { day <= traveler.leg.arrives_on })
  }

  @travelers.map(traveler => traveler.leg.arrives_on).min()
}

// What somebody who lives in a town knows: what it has heard, and its own prices.
pub fn World.news_in(self, id: TownId, today: Day) -> News {
  require today >= @day
  claim could_be_in_town(@atlas, result, id, today)
  claim keeps_up_with(result, @towns[id].news)
  claim every source, report in result.reports {
    @towns[id].news.has(source, report)
      or (source == id
        and report.day == today
        and @towns[id].market.is_quoted_by(report.quotes, today))
  }

  var town = copy @towns[id]
  _ = town.note_prices(id, today)
  town.news
}

// Moves on to the next day on which any caravan arrives. Returns those whose trips end that day.
pub fn World.run_next_arrivals(edit self) -> List<Caravan> {
  claim @day == ((old self).next_arrival() else old @day)
  claim @travelers.size + result.size == (old @travelers).size

  // A trip ends only at home, and no caravan is lost or comes back twice.
  claim every caravan in result {
    any was in old @travelers {
      identical(was.caravan.plan, caravan.plan) and was.leg.reaches(caravan.plan.home, @day)
    }
  }

  claim are_split((old self).plans(), @plans(), result)

  // It ends by the day that was last shown for it.
  claim every caravan in result {
    any was in old @travelers {
      identical(was.caravan.plan, caravan.plan)
        and if was.is_on_time(@atlas) { @day <= was.outing().specified_back_by(@atlas) }
    }
  }

  // An owner learns nothing of their caravans unless one of them comes to its home town.
  claim every owner: Text {
    comes_home(old @travelers, owner, @day)
      or identical(@known_to(owner), (old self).known_to(owner))
  }

  today = @next_arrival() else return []
  run_day(@atlas, @day, today, edit @towns, edit @travelers)
  proof distant_days_tell_nothing(today, @travelers, old @travelers)
  @day = today
  take_out_returned(today, edit @travelers)
}
