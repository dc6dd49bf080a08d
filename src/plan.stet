// A session as it's to be run: where, when, and each rep's distance, pace and rest.
import json { Json }

pub const max_meters = 100_000
pub const max_reps = 100

pub type Meters = Int where 1 <= it <= max_meters

// Seconds per kilometer, so lower is faster. The range runs from beyond the 100 m record to a
// stroll.
pub type Pace = Int where fastest_pace <= it <= slowest_pace
pub const fastest_pace = 90
pub const slowest_pace = 1_200

pub type Rest = Int where 0 <= it <= 3_600

// The rest comes after the rep, so the last one's doesn't matter.
pub data Rep is Json { meters: Meters, pace: Pace, rest_seconds: Rest = 0 }

pub type Reps = List<Rep>
  where 1 <= it.size <= max_reps and it.sum(rep => rep.meters) <= max_meters,
    "must be 1 to 100 reps, of at most 100 km in all"

pub type ReliefSpacing = Int where 100 <= it <= max_meters

pub data Plan { place: Text, starts_at: Moment, relief_every: ReliefSpacing, reps: List<Rep> }

pub fn Plan.meters(self) -> Int { @reps.sum(rep => rep.meters) }

// A distance that's run without a break, at one pace.
pub data Effort { starts_at: Moment, meters: Meters, pace: Pace }

// Meters times seconds per kilometer is milliseconds, so no time is ever rounded.
pub fn Effort.duration(self) -> Duration { Duration.from_ms(@meters * @pace) }

// A place in a rep, in meters from its start.
pub type Point = Int where 0 <= it <= max_meters

pub data Span { from: Point, to: Point } where from < to

pub fn Span.meters(self) -> Meters { @to - @from }

// The part of a session that one pacemaker could lead. It never crosses a rest. Reps count from 0.
pub data Leg { rep: Size, span: Span }

// Whether the leg is in the plan, and begins and ends where pacemakers can relieve each other:
// every `relief_every` meters from the rep's start, and at its end.
pub fn Plan.has_leg(self, leg: Leg) -> Bool {
  rep = @reps.get(leg.rep) else return false
  Span { from, to } = leg.span
  to <= rep.meters and from % @relief_every == 0 and (to % @relief_every == 0 or to == rep.meters)
}

pub fn Plan.next_relief_point(self, rep: Size, after: Point) -> Point {
  min((after / @relief_every + 1) * @relief_every, @reps[rep].meters)
}

// When a leg is run, and how hard, if the group keeps to the plan.
pub fn Plan.effort(self, leg: Leg) -> Effort {
  require leg.rep < @reps.size

  pace = @reps[leg.rep].pace
  earlier_reps = @reps[..leg.rep].sum(rep => rep.meters * rep.pace + rep.rest_seconds * 1_000)
  starts_at = @starts_at + Duration.from_ms(earlier_reps + leg.span.from * pace)
  Effort { starts_at, meters: leg.span.meters(), pace }
}
