// The steps of a day on which caravans arrive: they meet on the roads and in the towns, trade in
// turn, and note the closing prices.
part of world

// No caravan arrives anywhere between `since` and `today`.
fn run_day(
  atlas: Atlas,
  since: Day,
  today: Day,
  edit towns: Map<TownId, Town>,
  edit travelers: List<Traveler>,
) {
  proved require since < today and every traveler in travelers { traveler.leg.arrives_on >= today }
  proved require towns_are_possible(atlas, towns, since) and all_have_left(travelers, since)
  proved require travels_are_possible(atlas, travelers, 2 * since)
  claim is_possible_at_dawn(atlas, today, towns, travelers)
  claim all_continue(travelers, old travelers) and towns_remember(towns, old towns)
  claim all_have_left(travelers, today) and recount_only_at_home(today, travelers, old travelers)
  claim only_arrivals_act(atlas, today, towns, travelers, old towns, old travelers)
  claim all_keep_back_by(atlas, travelers, old travelers)

  spec span = Span { since, until: today, towns: old towns, travelers: old travelers }
  claim towns_were_told(towns, span)
  claim every i, traveler in travelers { traveler.was_told((old travelers)[i], span, towns) }

  meet_on_roads(atlas, since, today, edit travelers)
  talk = meet_in_towns(atlas, today, towns, travelers)
  spec arrived = travelers
  trade_in_turn(atlas, today, talk, edit towns, edit travelers)
  spec leaving = travelers
  spec traded = towns
  close_markets(atlas, today, edit towns, edit travelers)
  proof day_adds_up(span, arrived, talk, leaving, traded, travelers, towns)
}

// Takes out the caravans that arrived today and haven't set out again.
fn take_out_returned(today: Day, edit travelers: List<Traveler>) -> List<Caravan> {
  claim travelers.size + result.size == (old travelers).size
  claim are_split(plans_in(old travelers), plans_in(travelers), result)
  claim every owner: Text {
    result.any(caravan => caravan.plan.owner == owner)
      or identical(outings_in(travelers, owner), outings_in(old travelers, owner))
  }

  claim every caravan in result {
    any was in old travelers {
      identical(caravan, was.caravan) and was.leg.arrives_on == today
    }
  }

  claim every traveler in travelers {
    traveler.leg.arrives_on != today and any was in old travelers { identical(traveler, was) }
  }

  var back_home = List<Caravan>()
  for traveler in replace(edit travelers, []) {
    if traveler.leg.arrives_on == today {
      back_home.push(traveler.caravan)
    } else {
      travelers.push(traveler)
    }
  }

  back_home
}

// Two caravans, by their positions in the list, that pass each other.
data Meeting { half_day: Int, first: Size, second: Size }

fn meetings_between(since: Day, until: Day, legs: [Leg]) -> List<Meeting> {
  claim every meeting in result {
    meeting.first < meeting.second < legs.size
      and 2 * since < meeting.half_day <= 2 * until
      and legs[meeting.first].passes(legs[meeting.second]) == some(meeting.half_day)
  }

  claim every i in 1..result.size { result[i - 1].half_day <= result[i].half_day }

  var meetings = List<Meeting>()
  for second, leg in legs {
    for first in 0..second {
      half_day = legs[first].passes(leg) else continue
      if 2 * since < half_day <= 2 * until { meetings.push(Meeting { half_day, first, second }) }
    }
  }

  meetings.sort_by_int(meeting => meeting.half_day)
  meetings
}

// The order matters, since what a caravan learns at one meeting it tells at the next. Caravans that
// go the same way have the same speed, so they only meet in towns.
fn meet_on_roads(atlas: Atlas, since: Day, until: Day, edit travelers: List<Traveler>) {
  proved require since <= until and travels_are_possible(atlas, travelers, 2 * since)
  claim travels_are_possible(atlas, travelers, 2 * until)
  claim all_continue(travelers, old travelers)
  claim every i, traveler in travelers { traveler.leg == (old travelers)[i].leg }
  claim only_news_differs(travelers, old travelers)
  claim heard_only_on_roads(travelers, old travelers, since, until)

  legs = travelers.map(traveler => traveler.leg)
  meetings = meetings_between(since, until, legs)
  for at, meeting in meetings {
    invariant all_continue(travelers, old travelers) and only_news_differs(travelers, old travelers)
    invariant travels_are_possible(
      atlas,
      travelers,
      if at == 0 { 2 * since } else { meetings[at - 1].half_day },
    )

    spec before = travelers
    swap_news(meeting, edit travelers)
    proof meeting_is_possible(atlas, meeting, travelers, before)
    proof meeting_adds_nothing(meeting, travelers, before, old travelers, since, until)
  }
}

fn swap_news(meeting: Meeting, edit travelers: List<Traveler>) {
  claim have_met(meeting, travelers, old travelers)
  claim all_continue(travelers, old travelers) and only_news_differs(travelers, old travelers)

  travelers.edit_two(meeting.first, meeting.second, (first, second) => {
    first.news.learn_from(second.news)
    second.news.learn_from(first.news)
  })
}

// Returns what's said in each town by the caravans that arrive there today, and by the townspeople
// if one of those is their own. This comes before any trading, so they all decide on the same news.
fn meet_in_towns(
  atlas: Atlas,
  today: Day,
  towns: Map<TownId, Town>,
  travelers: [Traveler],
) -> Map<TownId, News> {
  proved require is_possible_at_dawn(atlas, today, towns, travelers)
  claim talk_is_possible(atlas, result, today)
  claim is_talk_of(result, today, towns, travelers)

  var talk = Map<TownId, News>()
  for traveler in travelers {
    invariant talk_is_possible(atlas, talk, today)

    if traveler.leg.arrives_on != today { continue }
    here = traveler.leg.to
    edit said = talk.get_or_insert(here, News())
    said.learn_from(traveler.news)
    if traveler.caravan.plan.home == here { said.learn_from(towns[here].news) }
  }

  talk
}

fn trade_in_turn(
  atlas: Atlas,
  today: Day,
  talk: Map<TownId, News>,
  edit towns: Map<TownId, Town>,
  edit travelers: List<Traveler>,
) {
  proved require is_possible_at_dawn(atlas, today, towns, travelers)
  proved require talk_is_possible(atlas, talk, today)
  claim is_possible_at_dawn(atlas, today, towns, travelers)
  claim all_continue(travelers, old travelers) and towns_remember(towns, old towns)
  claim only_arrivals_act(atlas, today, towns, travelers, old towns, old travelers)
  claim have_traded(today, talk, towns, travelers, old towns, old travelers)
  claim recount_only_at_home(today, travelers, old travelers)
  claim all_keep_back_by(atlas, travelers, old travelers)

  for edit traveler in travelers {
    if traveler.leg.arrives_on != today { continue }
    here = traveler.leg.to
    edit town = towns[here]
    town.market.catch_up(today)
    traveler.news.learn_from(talk[here])
    traveler.leg =
      call_at(atlas, here, today, edit traveler.caravan, edit town.market, traveler.news)
    if here == traveler.caravan.plan.home {
      traveler.recounted_back_by = today + traveler.caravan.days_from_home(atlas)
    }
  }
}

// Lets a caravan trade and decide, and returns its next leg.
fn call_at(
  atlas: Atlas,
  here: TownId,
  today: Day,
  edit caravan: Caravan,
  edit market: Market,
  news: News,
) -> Leg {
  // A caravan decides only by reports that could have reached it.
  proved require could_be_in_town(atlas, news, here, today)
  proved require market.is_as_of(today)
  claim result.from == here and result.left_on == today
  claim result.arrives_on == today + atlas.distance(here, result.to)
  claim result.goes_on(atlas, caravan.plan)
  claim result.arrives_on + caravan.days_left(atlas, result.to)
    <= today + caravan.days_left(atlas, here)
  claim caravan.days_left(atlas, here) <= (old caravan).days_left(atlas, here)

  goal = caravan.do_business(here, today, edit market, news) else caravan.plan.home
  if goal == here { return Leg.stay(here, today) }
  to = atlas.next_town(here, goal)
  proof caravan.no_detour_is_quicker(atlas, to, goal)
  Leg { from: here, to, left_on: today, arrives_on: today + atlas.distance(here, to) }
}

// This comes after all trading, so that a market has only one report for the day.
fn close_markets(
  atlas: Atlas,
  today: Day,
  edit towns: Map<TownId, Town>,
  edit travelers: List<Traveler>,
) {
  proved require is_possible_at_dawn(atlas, today, towns, travelers)
  claim is_possible_at_dawn(atlas, today, towns, travelers)
  claim all_continue(travelers, old travelers) and towns_remember(towns, old towns)
  claim every id: TownId {
    identical(towns.get(id), (old towns).get(id))
      or any traveler in old travelers { traveler.leg.leaves(id, today) }
  }

  claim have_closed(today, towns, travelers, old towns, old travelers)
  claim only_news_differs(travelers, old travelers)

  for edit traveler in travelers {
    if traveler.leg.left_on != today { continue }
    here = traveler.leg.from
    edit town = towns[here]
    traveler.news.hear(here, town.note_prices(here, today))
    town.news.learn_from(traveler.news)
  }
}
