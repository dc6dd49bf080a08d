// Clients send and get times as a stopwatch shows them, in seconds to the hundredth.
import error
import ../ability { believable_run, Millis, Run }
import ../plan { Effort, Meters }
import ../split { believable_split, Split }

pub type Hundredths = Decimal(2)
pub type Seconds = Hundredths where 0 <= it <= 1_000_000

pub fn seconds_of(millis: Millis) -> Seconds { Hundredths.units(millis / 10) }

const unbelievable = "isn't a believable time for that distance"

pub fn timed_run(at: Moment, meters: Meters, seconds: Seconds) -> Run {
  error.check_field("seconds", believable_run(at, meters, seconds.units * 10), unbelievable)
}

pub fn timed_split(effort: Effort, seconds: Seconds) -> Split {
  error.check_field("seconds", believable_split(effort, seconds.units * 10), unbelievable)
}
