// A game's time, which is counted in whole days from its opening. Everything happens at dawn.

// There are fewer seconds than this between any two Moments, and a day lasts at least one.
pub type Day = Int where 0 <= it <= 1 << 42

pub type DayLength = Int where 1 <= it <= 604_800  // in seconds, so up to a week

pub data Calendar { opened_at: Moment, seconds_per_day: DayLength }

// If the clock is set back to before the opening, it's still day 0.
pub fn Calendar.day_at(self, now: Moment) -> Day {
  claim if now >= @opened_at {
    length = @seconds_per_day * 1000
    result * length <= now.ms() - @opened_at.ms() < (result + 1) * length
  }

  if now < @opened_at { return 0 }
  (now.ms() - @opened_at.ms()) / (@seconds_per_day * 1000)
}

pub fn Calendar.dawn_of(self, day: Day) -> Moment {
  @opened_at + Duration.from_seconds(day * @seconds_per_day)
}

test "a day begins at its dawn, and not a millisecond sooner" {
  calendar = Calendar { opened_at: Moment.from_ms(1234), seconds_per_day: each(1, 60, 604_800) }
  day = each(1, 2, 100_000)
  expect calendar.day_at(calendar.dawn_of(day)) == day
  expect calendar.day_at(calendar.dawn_of(day) - 1ms) == day - 1
  expect calendar.day_at(Moment.epoch()) == 0
}
