// A caravan's terms for repeating, and whether one that's back home goes out again, and with what.
import ./calendar { Day }
import ./caravan { Caravan }
import ./market { Coins }
import ./plan { Plan }

pub type TripCount = Int where 1 <= it <= 100
pub type MostTrips = Int where 2 <= it <= 100
pub type RestDays = Int where 0 <= it <= 1000

// A player sends this, and is shown it, just as it is.
pub data Repeat { trips: MostTrips, rest_days: RestDays = 0, give_up_after: TripCount? = none }

// How far a repeating caravan has got, as of the start of a trip.
pub data Series {
  repeat: Repeat,
  first_purse: Coins,
  trip: TripCount = 1,
  last_return: Day? = none,
  profit_so_far: Int = 0,
  bad_trips: Size = 0,  // how many of the latest, in a row, made no profit
} where trip <= repeat.trips

pub type Ending = stopped | finished | gave_up

fn bad_trips_after(series: Series, profit: Int) -> Size {
  if profit > 0 { 0 } else { series.bad_trips + 1 }
}

// Why this trip is a repeating caravan's last. It's none for any other trip.
pub fn ending(caravan: Caravan, is_stopped: Bool) -> Ending? {
  claim if caravan.plan.series is some(it) {
    has_finished = it.trip == it.repeat.trips
    gives_up = caravan.coins <= caravan.plan.purse
      and it.repeat.give_up_after is some(n)
      and it.bad_trips + 1 >= n
    (result == :stopped) == is_stopped
      and (result == :finished) == (has_finished and not is_stopped)
      and (result is none) == not (is_stopped or has_finished or gives_up)
  } else {
    result is none
  }

  series = try caravan.plan.series
  if is_stopped { return :stopped }
  if series.trip == series.repeat.trips { return :finished }
  give_up_after = try series.repeat.give_up_after
  if bad_trips_after(series, caravan.profit()) >= give_up_after { :gave_up } else { none }
}

pub fn next_plan(caravan: Caravan, is_stopped: Bool, today: Day) -> Plan? {
  claim (result is none) == (caravan.plan.series is none or ending(caravan, is_stopped) is not none)
  claim if result is some(next) {
    not is_stopped
      and next.follows(caravan.plan)
      and next.purse <= caravan.coins
      and next.cargo == caravan.hold
  }

  series = try caravan.plan.series
  if ending(caravan, is_stopped) is not none { return none }
  Plan {
    ..caravan.plan,
    leaves_on: today + 1 + series.repeat.rest_days,
    purse: min(caravan.coins, series.first_purse),
    cargo: caravan.hold,
    series: Series {
      ..series,
      trip: series.trip + 1,
      last_return: today,
      profit_so_far: series.profit_so_far + caravan.profit(),
      bad_trips: bad_trips_after(series, caravan.profit()),
    },
  }
}
