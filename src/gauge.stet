// A number that all cores share without a lock, and that can be raised and lowered.
//
// It's one of the process's counters, which are made for lending out a limited supply: `take` adds
// to one, `keep` makes that outlast the task, and `give` subtracts. Only this file has to know
// that.

// `counter` comes from `serving.Counters`.
pub data Gauge { counter: Int }

pub fn Gauge.value(self) -> Int { ProcessCounters.count(@counter) }

pub fn Gauge.lower_by(self, amount: Int) { ProcessCounters.give(@counter, amount) }

pub fn Gauge.clear(self) { @lower_by(@value()) }

// Makes it at least `wanted`, and returns what it then is.
pub fn Gauge.raise_to(self, wanted: Int) -> Int {
  loop {
    current = @value()
    if current >= wanted { return current }

    // This is refused if another core has raised it meanwhile.
    if ProcessCounters.take(@counter, wanted - current, wanted) {
      ProcessCounters.keep(@counter, wanted - current)
      return wanted
    }
  }
}
