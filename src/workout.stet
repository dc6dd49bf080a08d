// What a coach asks for, and which plans will do for it.
import json { Json }
import unicode
import ./plan { fastest_pace, Pace, Plan, Rest, slowest_pace }

pub type PaceLeeway = Int where 0 <= it <= 120
pub type StartLeeway = Int where 0 <= it <= 120

// How far a group's plan may be from the workout, either way.
pub data Leeway is Json {
  pace: PaceLeeway = 3,
  rest_seconds: Rest = 15,
  start_minutes: StartLeeway = 15,
}

pub data Workout { id: Text, coach: Text, athlete: Text, wanted: Plan, leeway: Leeway }

// Whether this workout could share the plan, as far as the shorter of them goes. That leaves out
// the paces, which a group can still agree on.
pub fn Workout.matches(self, plan: Plan) -> Bool {
  claim if result { @wanted.is_start_of(plan) or plan.is_start_of(@wanted) }

  if place_key(plan.place) != place_key(@wanted.place) { return false }
  if plan.relief_every != @wanted.relief_every { return false }
  if (plan.starts_at - @wanted.starts_at).abs() > @leeway.start_minutes * 1m { return false }
  if not (@wanted.is_start_of(plan) or plan.is_start_of(@wanted)) { return false }

  // A rest only matters if they'd share the rep after it.
  every i in 0..@shared_reps(plan) - 1 {
    (plan.reps[i].rest_seconds - @wanted.reps[i].rest_seconds).abs() <= @leeway.rest_seconds
  }
}

// Two spellings of one place have the same key. Phones curl apostrophes, and double spaces.
fn place_key(place: Str) -> Text {
  unicode.name_key(unicode.words(place).join(" ").replace("‘", "'").replace("’", "'"))
}

pub spec fn Workout.runs(self, rep: Int, meter: Int) -> Bool {
  @wanted.reps.get(rep) is some(wanted) and meter < wanted.meters
}

fn Workout.shared_reps(self, plan: Plan) -> Size { min(@wanted.reps.size, plan.reps.size) }

pub fn Workout.allows_paces_of(self, plan: Plan) -> Bool {
  every i in 0..plan.reps.size { @allows_pace(i, plan.reps[i].pace) }
}

// A workout has no say in a rep that it doesn't run.
pub fn Workout.allows_pace(self, rep: Size, pace: Int) -> Bool {
  wanted = @wanted.reps.get(rep) else return true
  wanted.pace - @leeway.pace <= pace <= wanted.pace + @leeway.pace
}

// How far the plan's paces are from the targets, over the reps that they share.
pub fn Workout.pace_difference(self, plan: Plan) -> Int {
  var total = 0
  for i in 0..@shared_reps(plan) { total += (plan.reps[i].pace - @wanted.reps[i].pace).abs() }
  total
}

pub fn longest(workouts: [Workout]) -> read Workout? {
  claim (result is none) == workouts.is_empty()
  claim if result is some(found) {
    workouts.has(found) and every workout in workouts {
      workout.wanted.reps.sum(rep => rep.meters) <= found.wanted.reps.sum(rep => rep.meters)
    }
  }

  workouts.max_by(workout => workout.wanted.meters())
}

// The pace at which those of these workouts that run a rep would run it together: the mean of their
// targets, or the nearest to it that they all allow.
pub fn shared_pace(workouts: [Workout], rep: Size) -> Pace? {
  require any workout in workouts { rep < workout.wanted.reps.size }
  claim if result is some(pace) {
    every workout in workouts { workout.allows_pace(rep, pace) }
  }

  // They're never kept apart if some pace would suit them all.
  claim every pace: Pace {
    if every workout in workouts { workout.allows_pace(rep, pace) } { result is not none }
  }

  var fastest: Int = fastest_pace, slowest: Int = slowest_pace, total = 0, runners = 0
  for at, workout in workouts {
    invariant every pace: Pace {
      (fastest <= pace <= slowest) == every i in 0..at { workouts[i].allows_pace(rep, pace) }
    }

    target = workout.wanted.reps.get(rep)?.pace else continue
    fastest = max(fastest, target - workout.leeway.pace)
    slowest = min(slowest, target + workout.leeway.pace)
    total += target
    runners += 1
  }

  if fastest > slowest { return none }
  mean = total.ceil_div(runners)  // A fraction goes to the slower pace.
  Pace(mean.clamp(fastest, slowest))
}

// The plan with each rep at the workouts' shared pace, or none if some rep has none.
pub fn with_shared_paces(plan: Plan, workouts: [Workout]) -> Plan? {
  require any workout in workouts { workout.wanted.reps.size == plan.reps.size }
  claim if result is some(agreed) {
    every workout in workouts { workout.allows_paces_of(agreed) }
  }

  // Only the paces change.
  claim if result is some(agreed) {
    agreed.starts_at == plan.starts_at
      and agreed.place == plan.place
      and agreed.relief_every == plan.relief_every
      and agreed.reps.size == plan.reps.size
      and every i, rep in agreed.reps {
        rep.meters == plan.reps[i].meters and rep.rest_seconds == plan.reps[i].rest_seconds
      }
  }

  var agreed = copy plan
  for i in 0..plan.reps.size { agreed.reps[i].pace = try shared_pace(workouts, i) }
  agreed
}
