// What each part of a day does to the news, and how the parts add up to what World claims.
part of world

spec fn have_met(meeting: Meeting, travelers: [Traveler], was: [Traveler]) -> Bool {
  opaque
  Meeting { first, second, .. } = meeting
  travelers.size == was.size
    and first < was.size
    and second < was.size
    and every i, traveler in travelers {
      traveler.leg == was[i].leg and every source, report in traveler.news.reports {
        was[i].news.has(source, report)
          or (i == first and was[second].news.has(source, report))
          or (i == second and was[first].news.has(source, report))
      }
    }
}

spec fn is_real(meeting: Meeting, travelers: [Traveler]) -> Bool {
  meeting.first < meeting.second < travelers.size
    and travelers[meeting.first].leg.passes(travelers[meeting.second].leg) == some(meeting.half_day)
}

proof fn meeting_is_possible(
  atlas: Atlas,
  meeting: Meeting,
  travelers: [Traveler],
  before: [Traveler],
) {
  require is_real(meeting, before) and have_met(meeting, travelers, before)
  require travels_are_possible(atlas, before, meeting.half_day)
  claim travels_are_possible(atlas, travelers, meeting.half_day)
  claim every i, traveler in travelers { traveler.leg == before[i].leg }
}

spec fn heard_only_on_roads(
  travelers: [Traveler],
  was: [Traveler],
  since: Int,
  until: Int,
) -> Bool {
  opaque
  travelers.size == was.size and every i, traveler in travelers {
    traveler.leg == was[i].leg and every source, report in traveler.news.reports {
      was[i].may_carry(was, since, until, source, report)
    }
  }
}

proof fn meeting_adds_nothing(
  meeting: Meeting,
  travelers: [Traveler],
  before: [Traveler],
  was: [Traveler],
  since: Int,
  until: Int,
) {
  require is_real(meeting, before) and have_met(meeting, travelers, before)
  require 2 * since < meeting.half_day <= 2 * until
  require heard_only_on_roads(before, was, since, until)
  require was.size == before.size
  require was[meeting.second].leg.passes(was[meeting.first].leg) == some(meeting.half_day)
  claim heard_only_on_roads(travelers, was, since, until)

  (first, second) = (was[meeting.first].leg, was[meeting.second].leg)
  prove every source, report in before[meeting.first].news.reports {
    is_on_road(second, was, source, report)
  }

  prove every source, report in before[meeting.second].news.reports {
    is_on_road(first, was, source, report)
  }
}

spec fn is_talk_of(
  talk: Map<TownId, News>,
  today: Int,
  towns: Map<TownId, Town>,
  travelers: [Traveler],
) -> Bool {
  every here, said in talk {
    every source, report in said.reports {
      is_told_by(here, today, towns, travelers, source, report) or any traveler in travelers {
        traveler.leg.reaches(here, today) and traveler.news.has(source, report)
      }
    }
  }
}

spec fn have_traded(
  today: Int,
  talk: Map<TownId, News>,
  towns: Map<TownId, Town>,
  travelers: [Traveler],
  old_towns: Map<TownId, Town>,
  old_travelers: [Traveler],
) -> Bool {
  (every id, town in towns {
    old_towns.get(id) is some(was) and identical(town.news, was.news)
  })
    and travelers.size == old_travelers.size
    and every i, traveler in travelers {
      was = old_travelers[i]
      if was.leg.arrives_on == today {
        traveler.leg.leaves(was.leg.to, today)
          and talk.get(was.leg.to) is some(said)
          and every source, report in traveler.news.reports {
            was.news.has(source, report) or said.has(source, report)
          }
      } else {
        identical(traveler, was)
      }
    }
}

spec fn towns_have_closed(
  today: Int,
  towns: Map<TownId, Town>,
  old_towns: Map<TownId, Town>,
  leaving: [Traveler],
) -> Bool {
  every id, town in towns {
    old_towns.get(id) is some(was)
      and identical(town.market, was.market)
      and every source, report in town.news.reports {
        was.news.has(source, report)
          or is_seen_in(id, today, old_towns, source, report)
          or any traveler in leaving {
            traveler.leg.leaves(id, today) and traveler.news.has(source, report)
          }
      }
  }
}

spec fn Traveler.has_noted_prices(
  self,
  was: Traveler,
  today: Int,
  towns: Map<TownId, Town>,
) -> Bool {
  @leg == was.leg and every source, report in @news.reports {
    was.news.has(source, report)
      or (was.leg.left_on == today and is_seen_in(was.leg.from, today, towns, source, report))
  }
}

spec fn have_closed(
  today: Int,
  towns: Map<TownId, Town>,
  travelers: [Traveler],
  old_towns: Map<TownId, Town>,
  old_travelers: [Traveler],
) -> Bool {
  towns_have_closed(today, towns, old_towns, old_travelers)
    and travelers.size == old_travelers.size
    and every i, traveler in travelers {
      traveler.has_noted_prices(old_travelers[i], today, old_towns)
    }
}

proof fn day_adds_up(
  span: Span,
  arrived: [Traveler],
  talk: Map<TownId, News>,
  leaving: [Traveler],
  traded: Map<TownId, Town>,
  travelers: [Traveler],
  towns: Map<TownId, Town>,
) {
  (since, until) = (span.since, span.until)

  require since < until and all_have_left(span.travelers, since)
  require all_continue(arrived, span.travelers) and all_continue(travelers, span.travelers)
  require heard_only_on_roads(arrived, span.travelers, since, until)
  require is_talk_of(talk, until, span.towns, arrived)
  require have_traded(until, talk, traded, leaving, span.towns, arrived)
  require have_closed(until, towns, travelers, traded, leaving)
  require towns_remember(towns, traded)

  claim towns_were_told(towns, span)
  claim every i, traveler in travelers { traveler.was_told(span.travelers[i], span, towns) }

  prove every here, said in talk {
    every source, report in said.reports {
      span.brings(here, source, report)
        or is_told_by(here, until, span.towns, span.travelers, source, report)
    }
  }

  prove every i, traveler in leaving {
    (traveler.leg.left_on == until) == (span.travelers[i].leg.arrives_on == until)
  }

  prove every traveler in leaving {
    if traveler.leg.left_on == until {
      every source, report in traveler.news.reports {
        span.brings(traveler.leg.from, source, report)
          or is_told_by(traveler.leg.from, until, span.towns, span.travelers, source, report)
      }
    }
  }
}

proof fn distant_days_tell_nothing(today: Int, travelers: [Traveler], was: [Traveler]) {
  require all_continue(travelers, was) and recount_only_at_home(today, travelers, was)
  claim every owner: Text {
    comes_home(was, owner, today) or identical(outings_in(travelers, owner), outings_in(was, owner))
  }

  if was.is_empty() { return }
  last = was.size - 1
  distant_days_tell_nothing(today, travelers[..last], was[..last])
  prove identical(was, was[..last] + [was[last]])
}
