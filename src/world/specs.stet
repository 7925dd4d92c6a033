// The spec functions in which the world's claims say where news can be, and what may change from
// one day to the next.
part of world

// Whether each report has had time to come from its market to `town` by `day`.
spec fn could_be_in_town(atlas: Atlas, news: News, town: TownId, day: Int) -> Bool {
  every source, report in news.reports { report.day + atlas.distance(source, town) <= day }
}

// The same for a place on the road. Either the report was in the last town when the caravan left,
// or it has had time to reach the next town, and to come from there to meet the caravan. Two
// caravans may meet at midday, so this time is in half days.
spec fn could_be_on_road(atlas: Atlas, news: News, leg: Leg, half_day: Int) -> Bool {
  every source, report in news.reports {
    report.day + atlas.distance(source, leg.from) <= leg.left_on
      or report.day + atlas.distance(source, leg.to) + leg.arrives_on <= half_day
  }
}

spec fn towns_are_possible(atlas: Atlas, towns: Map<TownId, Town>, day: Int) -> Bool {
  every id, town in towns { could_be_in_town(atlas, town.news, id, day) }
}

spec fn talk_is_possible(atlas: Atlas, talk: Map<TownId, News>, day: Int) -> Bool {
  every id, said in talk { could_be_in_town(atlas, said, id, day) }
}

spec fn is_possible(atlas: Atlas, traveler: Traveler, half_day: Int) -> Bool {
  leg = traveler.leg
  leg.arrives_on - leg.left_on == atlas.distance(leg.from, leg.to)
    and could_be_on_road(atlas, traveler.news, leg, half_day)
}

spec fn travels_are_possible(atlas: Atlas, travelers: [Traveler], half_day: Int) -> Bool {
  every traveler in travelers { is_possible(atlas, traveler, half_day) }
}

// What holds between the parts of a day's business.
spec fn is_possible_at_dawn(
  atlas: Atlas,
  today: Int,
  towns: Map<TownId, Town>,
  travelers: [Traveler],
) -> Bool {
  towns_are_possible(atlas, towns, today)
    and travels_are_possible(atlas, travelers, 2 * today)
    and every traveler in travelers { traveler.leg.arrives_on >= today }
}

spec fn towns_remember(towns: Map<TownId, Town>, was: Map<TownId, Town>) -> Bool {
  every id, earlier in was {
    towns.get(id) is some(town) and keeps_up_with(town.news, earlier.news)
  }
}

// Whether this is the same caravan later on, with news that's no older.
spec fn Traveler.continues(self, was: Traveler) -> Bool {
  identical(@caravan.plan, was.caravan.plan) and keeps_up_with(@news, was.news)
}

spec fn all_continue(travelers: [Traveler], was: [Traveler]) -> Bool {
  travelers.size == was.size and every i, traveler in travelers { traveler.continues(was[i]) }
}

spec fn Leg.leaves(self, town: TownId, day: Int) -> Bool { @from == town and @left_on == day }
spec fn Leg.reaches(self, town: TownId, day: Int) -> Bool { @to == town and @arrives_on == day }

spec fn Leg.shares_road(self, other: Leg) -> Bool {
  (@from == other.from and @to == other.to) or (@from == other.to and @to == other.from)
}

spec fn Leg.is_face_to_face(self, other: Leg, half_day: Int) -> Bool {
  length = 2 * (@arrives_on - @left_on)
  walked = half_day - 2 * @left_on
  @from != @to
    and @from == other.to
    and @to == other.from
    and 0 < walked < length
    and walked + (half_day - 2 * other.left_on) == length
}

// Two caravans pass just when both are out on one road, and have walked all of it between them.
pub proof fn passing_is_meeting(leg: Leg, other: Leg, half_day: Int) {
  require leg.arrives_on - leg.left_on == other.arrives_on - other.left_on
  claim (leg.passes(other) == some(half_day)) == leg.is_face_to_face(other, half_day)
}

// Only a caravan that's waiting at home has a leg that begins after `day`.
spec fn all_have_left(travelers: [Traveler], day: Int) -> Bool {
  every traveler in travelers {
    traveler.leg.left_on <= day or traveler.leg.left_on == traveler.leg.arrives_on
  }
}

// Some days with no arrival before the last, and how things stood when they began.
spec data Span { since: Int, until: Int, towns: Map<TownId, Town>, travelers: [Traveler] }

spec fn span_between(was: World, now: World) -> Span {
  Span { since: was.day, until: now.day, towns: was.towns, travelers: was.travelers }
}

// Whether this caravan has the report already, or else passes another during these days, on a road
// where some caravan has it.
spec fn Traveler.may_carry(
  self,
  travelers: [Traveler],
  since: Int,
  until: Int,
  source: TownId,
  report: Report,
) -> Bool {
  @news.has(source, report)
    or (passes_another(@leg, travelers, since, until)
      and is_on_road(@leg, travelers, source, report))
}

spec fn passes_another(leg: Leg, travelers: [Traveler], since: Int, until: Int) -> Bool {
  any other in travelers {
    leg.passes(other.leg) is some(half_day) and 2 * since < half_day <= 2 * until
  }
}

spec fn is_on_road(leg: Leg, travelers: [Traveler], source: TownId, report: Report) -> Bool {
  any carrier in travelers {
    carrier.leg.shares_road(leg) and carrier.news.has(source, report)
  }
}

// Whether the report is of `here`, is dated today, and has the prices that its market has now.
spec fn is_seen_in(
  here: TownId,
  today: Int,
  towns: Map<TownId, Town>,
  source: TownId,
  report: Report,
) -> Bool {
  source == here
    and report.day == today
    and towns.get(here) is some(town)
    and town.market.is_quoted_by(report.quotes, today)
}

spec fn Span.brings(self, here: TownId, source: TownId, report: Report) -> Bool {
  any traveler in @travelers {
    traveler.leg.reaches(here, @until)
      and traveler.may_carry(@travelers, @since, @until, source, report)
  }
}

// Whether the town has the report, and one of its own caravans comes today to be told.
spec fn is_told_by(
  here: TownId,
  today: Int,
  towns: Map<TownId, Town>,
  travelers: [Traveler],
  source: TownId,
  report: Report,
) -> Bool {
  towns.get(here) is some(town) and town.news.has(source, report) and any traveler in travelers {
    traveler.leg.reaches(here, today) and traveler.caravan.plan.home == here
  }
}

// Whether each report in each town was there already, was made there today, or came with a caravan.
spec fn towns_were_told(towns: Map<TownId, Town>, span: Span) -> Bool {
  opaque
  every id, town in towns {
    span.towns.get(id) is some(was) and every source, report in town.news.reports {
      was.news.has(source, report)
        or is_seen_in(id, span.until, towns, source, report)
        or span.brings(id, source, report)
    }
  }
}

// Whether this caravan has gone on from where it `was`, and got each of its reports on the way.
spec fn Traveler.was_told(self, was: Traveler, span: Span, towns: Map<TownId, Town>) -> Bool {
  here = was.leg.to
  has_arrived = was.leg.arrives_on == span.until
  identical(@caravan.plan, was.caravan.plan)
    and (if has_arrived { @leg.leaves(here, span.until) } else { @leg == was.leg })
    and every source, report in @news.reports {
      was.may_carry(span.travelers, span.since, span.until, source, report)
        or (has_arrived
          and (is_seen_in(here, span.until, towns, source, report)
            or span.brings(here, source, report)
            or is_told_by(here, span.until, span.towns, span.travelers, source, report)))
    }
}

// Whether a caravan is due in the town on that day.
pub spec fn World.expects(self, id: TownId, day: Int) -> Bool {
  any traveler in @travelers { traveler.leg.reaches(id, day) }
}

pub spec fn World.has_same_town(self, id: TownId, other: World) -> Bool {
  identical(@towns.get(id), other.towns.get(id))
}

pub spec fn World.differs_only_in_caravans(self, other: World) -> Bool {
  identical(@atlas, other.atlas) and @day == other.day and identical(@towns, other.towns)
}

// Whether the only change is one more caravan, which waits at home and has done and heard nothing.
pub spec fn World.has_added(self, was: World, plan: Plan) -> Bool {
  added = @travelers.last() else return false
  identical(@atlas, was.atlas)
    and @day == was.day
    and identical(@towns, was.towns)
    and identical(@travelers, was.travelers + [added])
    and identical(added.caravan.plan, plan)
    and added.caravan.log.is_empty()
    and added.recounted_back_by is none
    and added.news.reports.is_empty()
    and added.leg.to == plan.home
    and added.leg.arrives_on == plan.leaves_on
}

spec fn plans_in(travelers: [Traveler]) -> [Plan] {
  travelers.map(traveler => traveler.caravan.plan)
}

// Those of all the caravans that are out.
pub spec fn World.plans(self) -> [Plan] { plans_in(@travelers) }

spec fn outings_in(travelers: [Traveler], owner: Str) -> [Outing] {
  travelers.map(traveler => traveler.outing()).filter(outing => outing.plan.owner == owner)
}

pub spec fn World.known_to(self, owner: Str) -> [Outing] { outings_in(@travelers, owner) }

spec fn comes_home(travelers: [Traveler], owner: Str, day: Int) -> Bool {
  any traveler in travelers {
    traveler.caravan.plan.owner == owner and traveler.leg.reaches(traveler.caravan.plan.home, day)
  }
}

// What `Outing.back_by` has to return.
spec fn Outing.specified_back_by(self, atlas: Atlas) -> Int {
  if @recounted_back_by is some(day) {
    day
  } else {
    @plan.leaves_on + @plan.days_left(atlas, @plan.home, 0, 0)
  }
}

// Whether it could still go through all the towns that it has left, and be home by its `back_by`.
spec fn Traveler.is_on_time(self, atlas: Atlas) -> Bool {
  @leg.arrives_on + @caravan.days_left(atlas, @leg.to) <= @outing().specified_back_by(atlas)
}

spec fn Traveler.keeps_back_by(self, was: Traveler, atlas: Atlas) -> Bool {
  identical(@caravan.plan, was.caravan.plan)
    and if was.is_on_time(atlas) {
      @is_on_time(atlas)
        and @outing().specified_back_by(atlas) <= was.outing().specified_back_by(atlas)
    }
}

spec fn all_keep_back_by(atlas: Atlas, travelers: [Traveler], was: [Traveler]) -> Bool {
  travelers.size == was.size
    and every i, traveler in travelers { traveler.keeps_back_by(was[i], atlas) }
}

spec fn only_news_differs(travelers: [Traveler], was: [Traveler]) -> Bool {
  travelers.size == was.size and every i, traveler in travelers {
    identical(traveler.caravan, was[i].caravan)
      and traveler.leg == was[i].leg
      and traveler.recounted_back_by == was[i].recounted_back_by
  }
}

spec fn recount_only_at_home(today: Int, travelers: [Traveler], was: [Traveler]) -> Bool {
  travelers.size == was.size and every i, traveler in travelers {
    traveler.recounted_back_by == was[i].recounted_back_by
      or was[i].leg.reaches(was[i].caravan.plan.home, today)
  }
}

// Whether the caravans that were out are just those that still are, and those that are back.
pub spec fn are_split(were_out: [Plan], still_out: [Plan], back: [Caravan]) -> Bool {
  (every caravan in back {
    any plan in were_out { identical(plan, caravan.plan) }
  })
    and (every plan in still_out {
      any was in were_out { identical(plan, was) }
    })
    and (every owner: Text {
      back.any(caravan => caravan.plan.owner == owner)
        or identical(
          still_out.filter(plan => plan.owner == owner),
          were_out.filter(plan => plan.owner == owner),
        )
    })
    and every owner: Text {
      every asset: Asset {
        were_out.sum(plan => plan.took(owner, asset))
          == still_out.sum(plan => plan.took(owner, asset))
            + back.sum(caravan => caravan.plan.took(owner, asset))
      }
    }
}

// Whether the caravans that were out are just those that still are, and the one that's `gone`.
pub spec fn is_without(still_out: [Plan], were_out: [Plan], gone: Plan) -> Bool {
  any at, plan in were_out {
    identical(plan, gone) and identical(still_out, were_out[..at] + were_out[at + 1..])
  }
}

// Whether the leg is along one of the host's roads and takes its days, or else ends the trip at
// home.
spec fn Leg.goes_on(self, atlas: Atlas, plan: Plan) -> Bool {
  if @arrives_on == @left_on { return @from == plan.home }
  any road in atlas.roads {
    road.joins(@from, @to) and road.days == @arrives_on - @left_on
  }
}

spec fn only_arrivals_act(
  atlas: Atlas,
  today: Int,
  towns: Map<TownId, Town>,
  travelers: [Traveler],
  old_towns: Map<TownId, Town>,
  old_travelers: [Traveler],
) -> Bool {
  (every id: TownId {
    identical(towns.get(id), old_towns.get(id))
      or any traveler in old_travelers { traveler.leg.reaches(id, today) }
  })
    and travelers.size == old_travelers.size
    and every i, traveler in travelers {
      was = old_travelers[i]
      if was.leg.arrives_on == today {
        traveler.leg.leaves(was.leg.to, today) and traveler.leg.goes_on(atlas, was.caravan.plan)
      } else {
        traveler.leg == was.leg
      }
    }
}
