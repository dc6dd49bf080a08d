// The changes that coaches make to the board. These take a plain State and the time, so that tests
// can call them with no server.
import error
import ./group { Group }
import ./state { State }
import ./stretch { Booking, Duty }
import ./workout { Workout }

const booking_horizon = 366 * 24h
const max_upcoming_groups = 1_000  // for each coach

// Puts the workout in the group that suits it best, or else in a new one with the id `new_id`.
// Returns the group's id.
pub fn post_workout(
  edit state: State,
  workout: Workout,
  new_id: Str,
  now: Moment,
  max_groups: Int = max_upcoming_groups,
) -> Text {
  proved require workout.wanted.is_within_limits()
  claim if succeeds {
    state.groups.row(result) is some(group) and group.workouts.has(workout)
  }

  claim if succeeds {
    every booking: Booking {
      state.has_booking(booking) == (old state).has_booking(booking)
    }
  }

  if not (now < workout.wanted.starts_at <= now + booking_horizon) {
    fail error.with_field(error.bad_request("must be in the coming year"), "starts_at")
  }

  best = best_group(state, workout, now)
  is_already_in = best is some((id, _)) and state.group(id).has_coach(workout.coach)
  upcoming = state.groups.all_by(it => it.coach).under(workout.coach).after((workout.coach, now))
  if not is_already_in and upcoming.count() >= max_groups {
    fail error.conflict("you have workouts in too many upcoming groups", code: "over_quota")
  }

  if best is some((id, joined)) {
    state.groups.put(id, joined)
    return id
  }

  state.groups.insert(new_id, Group(workout))
  new_id
}

// Finds the group with which the workout would run the most meters in company, of those that it
// could join, and returns it with the workout added. A tie goes to the nearest paces, then to the
// earlier start, and then to the older group.
fn best_group(state: State, workout: Workout, now: Moment) -> (Text, Group)? {
  proved require workout.wanted.is_within_limits()
  claim if result is some((id, joined)) { is_join(state, workout, id, joined) }

  (start, leeway) = (workout.wanted.starts_at, workout.leeway.start_minutes * 1m)
  var best: (Text, Group)? = none, best_rank = (0, 0)
  for row in state.groups.all_by(it => it.start).from(start - leeway).through(start + leeway) {
    group = row.value()
    if group.has_started(now) { continue }
    joined = group.joined_by(workout) else continue
    in_company = min(workout.wanted.meters(), group.plan.meters())
    rank = (in_company, -workout.pace_difference(group.plan))
    if best is none or rank > best_rank {
      best = (row.key(), joined)
      best_rank = rank
    }
  }

  best
}

spec fn is_join(state: State, workout: Workout, id: Str, joined: Group) -> Bool {
  state.groups.row(id) is some(group)
    and joined.workouts == group.workouts + [workout]
    and every duty: Duty { joined.has_duty(duty) == group.has_duty(duty) }
}

// A group shrinks to its longest workout that's left, and goes with its last.
pub fn withdraw_workout(edit state: State, group_id: Str, workout_id: Str, now: Moment) {
  group = state.group(group_id)
  if group.has_started(now) {
    fail error.conflict("its group has started", code: "started")
  }

  left = group.without(workout_id)

  // There can only be a split by now if the clock has been set back.
  loses_a_split = group.duties().any(duty => {
    duty.stretch.split is not none and not (left is some(kept) and duty.is_within(kept.plan))
  })

  if loses_a_split {
    fail error.conflict("a split has been reported", code: "reported")
  }

  match left {
    some(kept) => state.groups.put(group_id, kept)
    none => state.groups.remove(group_id)
  }
}
