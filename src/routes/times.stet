// Clients send and get times as a stopwatch shows them, in seconds to the hundredth.
import error
import ../ability { believable_run, Millis, Run }
import ../plan { Meters }

pub type Hundredths = Decimal(2)
pub type Seconds = Hundredths where 0 <= it <= 1_000_000

pub fn seconds_of(millis: Millis) -> Seconds { Hundredths.units(millis / 10) }

pub fn timed_run(at: Moment, meters: Meters, seconds: Seconds) -> Run {
  run = believable_run(at, meters, seconds.units * 10)
  error.check_field("seconds", run, "isn't a believable time for that distance")
}
