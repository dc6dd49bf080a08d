// The replies that several routes share. They have types of their own, so that a field that's added
// to a stored row isn't sent by accident.
import json { Json }
import ../group { Group }
import ../state { State }

data WorkoutView is Json { id: Text, athlete: Text, coach: Text }
data RepView is Json { rep: Int, meters: Int, pace: Int, rest_seconds: Int }

pub data GroupView is Json {
  id: Text,
  place: Text,
  starts_at: Moment,
  relief_every_meters: Int,
  meters: Int,
  workouts: List<WorkoutView>,
  reps: List<RepView>,
}

pub fn group_view(state: State, id: Str, group: Group) -> GroupView {
  plan = group.plan
  GroupView {
    id,
    place: plan.place,
    starts_at: plan.starts_at,
    relief_every_meters: plan.relief_every,
    meters: plan.meters(),
    workouts: group.workouts.map(workout => {
      WorkoutView { id: workout.id, athlete: workout.athlete, coach: state.name_of(workout.coach) }
    }),
    reps: List.filled_by(plan.reps.size, i => rep_view(group, i)),
  }
}

fn rep_view(group: Group, index: Int) -> RepView {
  rep = group.plan.reps[index]
  RepView { rep: index + 1, meters: rep.meters, pace: rep.pace, rest_seconds: rep.rest_seconds }
}
