// A session as it's to be run: where, when, and each rep's distance, pace and rest.
import json { Json }

pub const max_meters = 100_000
pub const max_reps = 100

pub type Meters = Int where 1 <= it <= max_meters

// Seconds per kilometer, so lower is faster. The range runs from beyond the 100 m record to a
// stroll.
pub type Pace = Int where fastest_pace <= it <= slowest_pace
pub const fastest_pace = 90
pub const slowest_pace = 1_200

pub type Rest = Int where 0 <= it <= 3_600

// The rest comes after the rep, so the last one's doesn't matter.
pub data Rep is Json { meters: Meters, pace: Pace, rest_seconds: Rest = 0 }

pub type Reps = List<Rep>
  where 1 <= it.size <= max_reps and it.sum(rep => rep.meters) <= max_meters,
    "must be 1 to 100 reps, of at most 100 km in all"

pub type ReliefSpacing = Int where 100 <= it <= max_meters

pub data Plan { place: Text, starts_at: Moment, relief_every: ReliefSpacing, reps: List<Rep> }

pub fn Plan.meters(self) -> Int { @reps.sum(rep => rep.meters) }

// A distance that's run without a break, at one pace.
pub data Effort { starts_at: Moment, meters: Meters, pace: Pace }

// A place in a rep, in meters from its start.
pub type Point = Int where 0 <= it <= max_meters

pub data Span { from: Point, to: Point } where from < to

pub fn Span.meters(self) -> Meters { @to - @from }
