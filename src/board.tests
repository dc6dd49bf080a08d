import ./samples { morning, workout_at }

const night = morning - 8h

fn post_at(edit state: State, starts_at: Moment, coach: Str = "ann", now: Moment = night) {
  id = "{coach} {starts_at}"
  var workout = Workout { ..workout_at(180, id: id), coach }
  workout.wanted.starts_at = starts_at
  _ = post_workout(edit state, workout, id, now)
}

test "a workout starts within 366 days" {
  var state = State {}
  expect post_at(edit state, night + each(1ms, 366 * 24h)) succeeds
  expect post_at(edit state, night + each(0s, 366 * 24h + 1ms)) fails error.Error {
    status: 400,
    ..,
  }
}

test "a coach may be in 1,000 upcoming groups" {
  var state = State {}
  for hours in 1..=1_000 { post_at(edit state, morning + 1h * hours) }
  expect post_at(edit state, morning - 1h) fails error.Error { status: 409, .. }
  expect post_at(edit state, morning + 1h + 1m) succeeds  // She's already in that group.
  expect post_at(edit state, morning - 1h, coach: "bo") succeeds
  expect post_at(edit state, morning + 90m, now: morning + 61m) succeeds
}
