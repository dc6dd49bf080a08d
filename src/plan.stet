// A session as it's to be run: where, when, and each rep's distance, pace and rest. stretch.stet
// says how its Span, Leg and Effort relate to the stretches that pacemakers claim.
import json { Json }

pub const max_meters = 100_000
pub const max_reps = 100

pub type Meters = Int where 1 <= it <= max_meters

// Seconds per kilometer, so lower is faster. The range runs from beyond the 100 m record to a
// stroll.
pub type Pace = Int where fastest_pace <= it <= slowest_pace
pub const fastest_pace = 90
pub const slowest_pace = 1_200

pub type Rest = Int where 0 <= it <= 3_600

// The rest comes after the rep, so the last one's doesn't matter.
pub data Rep is Json { meters: Meters, pace: Pace, rest_seconds: Rest = 0 }

pub type Reps = List<Rep>
  where 1 <= it.size <= max_reps and it.sum(rep => rep.meters) <= max_meters,
    "must be 1 to 100 reps, of at most 100 km in all"

// No leg starts this long after its plan does. `starts_within_the_session` proves it.
pub const longest_session = 7 * 24h

pub type ReliefSpacing = Int where 100 <= it <= max_meters

pub data Plan { place: Text, starts_at: Moment, relief_every: ReliefSpacing, reps: List<Rep> }

pub fn Plan.meters(self) -> Int { @reps.sum(rep => rep.meters) }

// Whether this plan has the other's distances up to its finish, and that's one of the other's
// relief points. So only its last rep may be shorter, and a plan is a start of itself.
pub fn Plan.is_start_of(self, other: Plan) -> Bool {
  @reps.size <= other.reps.size and every i, rep in @reps {
    rep.meters == other.reps[i].meters
      or (i == @reps.size - 1
        and rep.meters < other.reps[i].meters
        and rep.meters % other.relief_every == 0)
  }
}

// How far this plan goes in that rep, which is nowhere if it has finished by then.
pub fn Plan.meters_in(self, rep: Size) -> Point {
  if rep < @reps.size { @reps[rep].meters } else { 0 }
}

// This plan's paces and rests, over the other's distances. Where the other adds a rep, it gives the
// pace, and the rest before it.
pub fn Plan.resized_to(self, other: Plan) -> Plan {
  reps = List.filled_by(other.reps.size, i => {
    wanted = other.reps[i]
    own = @reps.get(i) else return wanted
    is_before_added = i + 1 == @reps.size and i + 1 < other.reps.size
    rest_seconds = if is_before_added { wanted.rest_seconds } else { own.rest_seconds }
    Rep { meters: wanted.meters, pace: own.pace, rest_seconds }
  })

  Plan { place: @place, starts_at: @starts_at, relief_every: @relief_every, reps }
}

// A distance that's run without a break, at one pace.
pub data Effort { starts_at: Moment, meters: Meters, pace: Pace }

// Meters times seconds per kilometer is milliseconds, so no time is ever rounded.
pub fn Effort.duration(self) -> Duration {
  claim result.micros() * 1_000 == @meters * @pace * 1_000_000  // 1,000 m take `pace` seconds.

  Duration.from_ms(@meters * @pace)
}

// A place in a rep, in meters from its start.
pub type Point = Int where 0 <= it <= max_meters

pub data Span { from: Point, to: Point } where from < to

pub fn Span.meters(self) -> Meters { @to - @from }

pub fn Span.meters_before(self, end: Point) -> Point { min(@to, end) - min(@from, end) }

pub spec fn Span.covers(self, meter: Int) -> Bool { @from <= meter < @to }

// The part of a session that one pacemaker could lead. It never crosses a rest. Reps count from 0.
pub data Leg { rep: Size, span: Span }

// Whether the leg is in the plan, and begins and ends where pacemakers can relieve each other:
// every `relief_every` meters from the rep's start, and at its end.
pub fn Plan.has_leg(self, leg: Leg) -> Bool {
  claim result
    == (leg.rep < @reps.size
      and @can_relieve_at(leg.rep, leg.span.from)
      and @can_relieve_at(leg.rep, leg.span.to))

  rep = @reps.get(leg.rep) else return false
  Span { from, to } = leg.span
  to <= rep.meters and from % @relief_every == 0 and (to % @relief_every == 0 or to == rep.meters)
}

spec fn Plan.can_relieve_at(self, rep: Int, point: Int) -> Bool {
  @reps.get(rep) is some(found)
    and (point == found.meters or (point < found.meters and point % @relief_every == 0))
}

pub fn Plan.next_relief_point(self, rep: Size, after: Point) -> Point {
  min((after / @relief_every + 1) * @relief_every, @reps[rep].meters)
}

// When a leg is run, and how hard, if the group keeps to the plan.
pub fn Plan.effort(self, leg: Leg) -> Effort {
  require leg.rep < @reps.size <= max_reps
  claim never panics
  claim result.meters == leg.span.to - leg.span.from and result.pace == @reps[leg.rep].pace
  claim result.starts_at >= @starts_at

  pace = @reps[leg.rep].pace
  earlier_reps = @reps[..leg.rep].sum(rep => rep.meters * rep.pace + rep.rest_seconds * 1_000)
  starts_at = @starts_at + Duration.from_ms(earlier_reps + leg.span.from * pace)
  Effort { starts_at, meters: leg.span.meters(), pace }
}

// When the last rep is finished, if the group keeps to the plan.
pub fn Plan.ends_at(self) -> Moment {
  rep = @reps.size - 1
  last = @effort(Leg { rep, span: Span { from: 0, to: @reps[rep].meters } })
  last.starts_at + last.duration()
}

// The first leg starts with the plan, and each later one as the one before it ends, or after the
// rest between their reps. That fixes every leg's start, without the sum that `effort` uses.
pub proof fn timetable_joins_up(plan: Plan, leg: Leg, next: Leg) {
  require plan.is_within_limits() and leg.rep < plan.reps.size and next.rep < plan.reps.size
  claim if leg.rep == 0 and leg.span.from == 0 { plan.effort(leg).starts_at == plan.starts_at }
  claim if next.rep == leg.rep and next.span.from == leg.span.to {
    plan.effort(next).starts_at == plan.effort(leg).starts_at + plan.effort(leg).duration()
  }

  claim if next.rep == leg.rep + 1
      and leg.span.to == plan.reps[leg.rep].meters
      and next.span.from == 0 {
    plan.effort(next).starts_at
      == plan.effort(leg).starts_at
        + plan.effort(leg).duration()
        + plan.reps[leg.rep].rest_seconds * 1s
  }
}

// Whether the reps are no more, and no longer, than a coach may post.
pub spec fn Plan.is_within_limits(self) -> Bool {
  @reps.size <= max_reps and @reps.sum(rep => rep.meters) <= max_meters
}

// Groups are found by their start, so a search for stretches has to know how late one can be.
pub proof fn starts_within_the_session(plan: Plan, leg: Leg) {
  require plan.is_within_limits() and leg.rep < plan.reps.size
  claim plan.effort(leg).starts_at - plan.starts_at < longest_session

  time_is_bounded(plan.reps[..leg.rep])
}

proof fn time_is_bounded(reps: [Rep]) {
  claim reps.sum(rep => rep.meters * rep.pace + rep.rest_seconds * 1_000)
    <= reps.sum(rep => rep.meters) * slowest_pace + reps.size * 3_600_000
}

// Of two starts of one plan, the one with fewer meters is nowhere longer than the other.
pub proof fn shorter_start_is_within(short: Plan, long: Plan, plan: Plan) {
  require short.is_start_of(plan) and long.is_start_of(plan)
  require short.reps.sum(rep => rep.meters) <= long.reps.sum(rep => rep.meters)
  claim short.reps.size <= long.reps.size
  claim every i, rep in short.reps { rep.meters <= long.reps[i].meters }

  meters_of_start(short, plan)
  meters_of_start(long, plan)
}

pub proof fn start_is_within_limits(start: Plan, plan: Plan) {
  require start.is_start_of(plan) and plan.is_within_limits()
  claim start.is_within_limits()

  meters_of_start(start, plan)
}

proof fn meters_of_start(start: Plan, plan: Plan) {
  require start.is_start_of(plan)
  claim if start.reps.last() is some(last) {
    start.reps.sum(rep => rep.meters)
      == plan.reps[..start.reps.size - 1].sum(rep => rep.meters) + last.meters
  }
}
