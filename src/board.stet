// The changes that coaches make to the board. These take a plain State and the time, so that tests
// can call them with no server.
import error
import ./group { Group }
import ./state { State }
import ./workout { Workout }

const booking_horizon = 366 * 24h
const max_upcoming_groups = 1_000  // for each coach

// Puts the workout in the group that suits it best, or else in a new one with the id `new_id`.
// Returns the group's id.
pub fn post_workout(edit state: State, workout: Workout, new_id: Str, now: Moment) -> Text {
  proved require workout.wanted.is_within_limits()

  if not (now < workout.wanted.starts_at <= now + booking_horizon) {
    fail error.with_field(error.bad_request("must be in the coming year"), "starts_at")
  }

  upcoming = state.groups.all_by(it => it.coach).under(workout.coach).after((workout.coach, now))
  if upcoming.count() >= max_upcoming_groups {
    fail error.conflict("you have workouts in too many upcoming groups", code: "over_quota")
  }

  if best_group(state, workout, now) is some((id, joined)) {
    state.groups.put(id, joined)
    return id
  }

  state.groups.insert(new_id, Group(workout))
  new_id
}

// Finds the group whose paces are nearest the workout's, of those that it could join, and returns
// it with the workout added. A tie goes to the earlier start, and then to the older group.
fn best_group(state: State, workout: Workout, now: Moment) -> (Text, Group)? {
  (start, leeway) = (workout.wanted.starts_at, workout.leeway.start_minutes * 1m)
  var best: (Text, Group)? = none, least_difference = 0
  for row in state.groups.all_by(it => it.start).from(start - leeway).through(start + leeway) {
    group = row.value()
    if group.has_started(now) { continue }
    joined = group.joined_by(workout) else continue
    difference = workout.pace_difference(group.plan)
    if best is none or difference < least_difference {
      best = (row.key(), joined)
      least_difference = difference
    }
  }

  best
}

// A group goes with its last workout.
pub fn withdraw_workout(edit state: State, group_id: Str, workout_id: Str, now: Moment) {
  group = state.group(group_id)
  if group.has_started(now) {
    fail error.conflict("its group has started", code: "started")
  }

  match group.without(workout_id) {
    some(left) => state.groups.put(group_id, left)
    none => state.groups.remove(group_id)
  }
}
