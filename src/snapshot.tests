fn at(seconds: Int) -> Moment { Moment.from_seconds(seconds) }

const minute_days = Calendar { opened_at: Moment.epoch(), seconds_per_day: 60 }

test "a barrier covers a read from its own day, even once that day is over" {
  expect covers_day(at(60), minute_days, asked_at: at(119), now: at(119))
  expect covers_day(at(60), minute_days, asked_at: at(119), now: at(130))
  expect not covers_day(at(59), minute_days, asked_at: at(60), now: at(60))
}

test "times from before a large step back of the clock don't count" {
  expect not covers_day(at(900), minute_days, asked_at: at(70), now: at(70))
  expect covers_day(at(65), minute_days, asked_at: at(900), now: at(70))
  expect time_to_show(at(65), arrivals_last_run_at: at(900), now: at(70)) == at(65)
}

test "a snapshot is for the later of its barrier and the last arrivals that were run" {
  expect time_to_show(at(65), arrivals_last_run_at: at(60), now: at(130)) == at(65)
  expect time_to_show(at(65), arrivals_last_run_at: at(120), now: at(130)) == at(120)
}
