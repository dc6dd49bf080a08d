// Workouts that are run together, to one plan.
import server/store
import ./lineup { Lineup }
import ./plan { Plan }
import ./workout { with_shared_paces, Workout }

pub const max_workouts = 30

// A group keeps the start and the rests of its first workout. Only its paces move as others come.
pub type Group {
  pub readonly plan: Plan,
  pub readonly workouts: List<Workout>,
  pub readonly lineups: List<Lineup>,
}
  // Every athlete runs the distances that their coach posted, at paces that the coach allowed.
  // allow(slow-guard): a group has at most 30 workouts of 100 reps
  claim every workout in @workouts {
    workout.wanted.reps.size == @plan.reps.size and every i, rep in @plan.reps {
      rep.meters == workout.wanted.reps[i].meters
        and (rep.pace - workout.wanted.reps[i].pace).abs() <= workout.leeway.pace
    }
  }

  // Each rep has a lineup of its own length.
  claim @lineups.size == @plan.reps.size
    and every i, rep in @plan.reps { @lineups[i].meters == rep.meters }

pub Group is store.Row, Equal

pub fn Group.new(take first: Workout) -> Group {
  lineups = first.wanted.reps.map(rep => Lineup(rep.meters))
  Group { plan: first.wanted, workouts: [first], lineups }
}

// The group as it would be with one more workout, or none if that doesn't fit.
pub fn Group.joined_by(self, workout: Workout) -> Group? {
  claim if result is some(joined) { joined.workouts == @workouts + [workout] }

  if @workouts.size >= max_workouts or not workout.matches(@plan) { return none }
  workouts = @workouts + [workout]
  Group { plan: try with_shared_paces(@plan, workouts), workouts, lineups: @lineups }
}

// The group as it would be without this workout, or none if nobody would be left.
pub fn Group.without(self, workout_id: Str) -> Group? {
  claim if result is some(left) {
    left.workouts == @workouts.filter(workout => workout.id != workout_id)
  }

  workouts = @workouts.filter(workout => workout.id != workout_id)
  if workouts.is_empty() { return none }
  plan = with_shared_paces(@plan, workouts) else panic("those who stay already share a pace")
  Group { plan, workouts, lineups: @lineups }
}

pub fn Group.has_started(self, now: Moment) -> Bool { @plan.starts_at <= now }
