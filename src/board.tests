import ./samples { morning, workout_at }

const night = morning - 8h

fn post_at(edit state: State, starts_at: Moment, coach: Str = "ann", now: Moment = night) {
  id = "{coach} {starts_at}"
  var workout = Workout { ..workout_at(180, id: id), coach }
  workout.wanted.starts_at = starts_at
  _ = post_workout(edit state, workout, id, now)
}

test "a workout starts within 366 days" {
  var state = State {}
  expect post_at(edit state, night + each(1ms, 366 * 24h)) succeeds
  expect post_at(edit state, night + each(0s, 366 * 24h + 1ms)) fails error.Error {
    status: 400,
    ..,
  }
}

test "a coach may be in 1,000 upcoming groups" {
  var state = State {}
  for hours in 1..=1_000 { post_at(edit state, morning + 1h * hours) }
  expect post_at(edit state, morning - 1h) fails error.Error { status: 409, .. }
  expect post_at(edit state, morning + 1h + 1m) succeeds  // She's already in that group.
  expect post_at(edit state, morning - 1h, coach: "bo") succeeds
  expect post_at(edit state, morning + 90m, now: morning + 61m) succeeds
}

test "groups that were saved under two spellings stay apart, and a newcomer joins the older" {
  var state = State {}
  for (id, place) in [("1", "St  Patrick’s"), ("2", "St Patrick‘s")] {
    var saved = workout_at(180, id: id)
    saved.wanted.place = place
    state.groups.put(id, Group(saved))
  }

  var workout = workout_at(180)
  workout.wanted.place = "St Patrick's"
  expect post_workout(edit state, workout, "3", night) == "1"
  expect state.group("1").workouts.size == 2 and state.group("2").workouts.size == 1
}

type Slot = Int where 0 <= it <= 4

// Workouts share a group just if they're for the same hour.
test "a workout is refused just if it would put its coach in too many groups" (
  posts: List<(Bool, Slot)>,
) {
  var state = State {}, booked = Set<(Text, Slot)>()
  for i, (is_anns, slot) in posts.first_items(30) {
    coach: Text = if is_anns { "ann" } else { "bo" }
    var workout = Workout { ..workout_at(180, id: "{i}"), coach }
    workout.wanted.starts_at = morning + 1h * slot
    if booked.count(other => other.0 == coach and other.1 != slot) < 2 {
      expect post_workout(edit state, workout, "{i}", night, max_groups: 2) succeeds
      booked.add((coach, slot))
    } else {
      expect post_workout(edit state, workout, "{i}", night, max_groups: 2) fails error.Error {
        status: 409,
        ..,
      }
    }
  }
}
