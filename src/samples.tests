// Values for the tests that need no server.
import ./ability { Form, Run }
import ./group { Group }
import ./judging { GroupRow }
import ./pacemaker { Pacemaker }
import ./plan { Leg, Meters, Pace, Plan, Point, Rep, Span }
import ./stretch { Duty }
import ./workout { Leeway, PaceLeeway, Workout }

pub const morning = Moment.from_seconds(1_800_000_000)

// Reps at one pace with 90 s of rest, and relief every lap.
pub fn intervals(count: Size, meters: Meters, pace: Pace) -> Plan {
  reps = List.filled(count, Rep { meters, pace, rest_seconds: 90 })
  Plan { place: "kamariny", starts_at: morning, relief_every: 400, reps }
}

// Reps of these lengths, with 90 s of rest and relief every lap.
pub fn over(distances: [Meters], pace: Pace = 180) -> Plan {
  reps = distances.map(meters => Rep { meters, pace, rest_seconds: 90 })
  Plan { place: "kamariny", starts_at: morning, relief_every: 400, reps }
}

pub fn workout_over(distances: [Meters], pace: Pace = 180, id: Str = "workout") -> Workout {
  Workout { ..workout_at(pace, id: id), wanted: over(distances, pace) }
}

// 3 x 1000 m.
pub fn workout_at(pace: Pace, leeway: PaceLeeway = 3, id: Str = "workout") -> Workout {
  wanted = intervals(3, 1_000, pace)
  Workout { id, coach: "ann", athlete: "Faith", wanted, leeway: Leeway { pace: leeway } }
}

pub fn leg(rep: Size, from: Point, to: Point) -> Leg { Leg { rep, span: Span { from, to } } }

// A pacemaker with one recent result, who needs 180 s of recovery for each kilometer.
pub fn runner(id: Str, meters: Meters, pace: Pace) -> Pacemaker {
  run = Run { at: morning - 48h, meters, millis: meters * pace }
  Pacemaker { id, rate: 100, form: Form { runs: [run] }, recovery: 180 }
}

pub fn row(group: Group) -> GroupRow { GroupRow { id: "group", group } }

// Gives the pacemaker the leg, or fails with the refusal.
pub fn assign(
  edit group: Group,
  pacemaker: Pacemaker,
  wanted: Leg,
  stretch_id: Str,
  now: Moment,
) -> Duty {
  assigned = row(group).assign(pacemaker, wanted, stretch_id, now)
  group = assigned.group
  assigned.duty
}
