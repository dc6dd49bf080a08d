// How a workout joins a group, and how it's withdrawn. This is a part of group.stet, since only
// that module can build a Group.
part of group

const max_workouts = 30

// The group as it would be with one more workout, or none if that doesn't fit.
pub fn Group.joined_by(self, workout: Workout) -> Group? {
  proved require workout.wanted.is_within_limits()
  claim if result is some(joined) { joined.workouts == @workouts + [workout] }
  claim if result is some(joined) { joined.keeps_plan_of(self) }
  claim if result is some(joined) {
    every duty: Duty { joined.has_duty(duty) == @has_duty(duty) }
  }

  if @workouts.size >= max_workouts or not workout.matches(@plan) { return none }
  workouts = @workouts + [workout]
  plan = if @plan.is_start_of(workout.wanted) { @plan.resized_to(workout.wanted) } else { @plan }
  lineups = @lineups_for(plan)
  if not has_leaders(lineups) {
    return Group { plan: try with_shared_paces(plan, workouts), workouts, lineups }
  }

  if workout.allows_paces_of(plan) { Group { plan, workouts, lineups } } else { none }
}

// The group as it would be without this workout, or none if nobody would be left.
pub fn Group.without(self, workout_id: Str) -> Group? {
  claim (result is none) == every workout in @workouts { workout.id == workout_id }
  claim if result is some(left) {
    left.workouts == @workouts.filter(workout => workout.id != workout_id)
  }

  claim if result is some(left) { left.keeps_plan_of(self) }

  // Just the stretches that go past the new finish are lost, and the others are as they were.
  claim if result is some(left) {
    every duty: Duty {
      left.has_duty(duty) == (@has_duty(duty) and duty.is_within(left.plan))
    }
  }

  workouts = @workouts.filter(workout => workout.id != workout_id)
  wanted = (try longest(workouts)).wanted
  proof @longest_goes_furthest(workouts, wanted)
  plan = @plan.resized_to(wanted)
  proof start_is_within_limits(plan, @plan)
  lineups = @lineups_for(plan)
  if has_leaders(lineups) { return Group { plan, workouts, lineups } }
  settled = with_shared_paces(plan, workouts) else panic("those who stay already share a pace")
  proof start_is_within_limits(settled, @plan)
  Group { plan: settled, workouts, lineups }
}

// Whether this group starts as the other does, with the same rest before each rep that both have.
// If anyone has a stretch in it, those reps have the same paces too.
spec fn Group.keeps_plan_of(self, was: Group) -> Bool {
  shared = min(@plan.reps.size, was.plan.reps.size)
  @plan.starts_at == was.plan.starts_at
    and @plan.place == was.plan.place
    and @plan.relief_every == was.plan.relief_every
    and every i in 0..shared - 1 { @plan.reps[i].rest_seconds == was.plan.reps[i].rest_seconds }
    and if has_leaders(@lineups) {
      every i in 0..shared { @plan.reps[i].pace == was.plan.reps[i].pace }
    }
}

// The lineups at this plan's distances, with the stretches that are within them.
fn Group.lineups_for(self, plan: Plan) -> List<Lineup> {
  List.filled_by(plan.reps.size, i => {
    meters = plan.reps[i].meters
    if @lineups.get(i) is some(lineup) { lineup.resized_to(meters) } else { Lineup(meters) }
  })
}
