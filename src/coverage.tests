import ./samples { assign, leg, morning, runner, workout_at, workout_over }

test "a stretch that goes past an athlete's finish counts for them as far as that" {
  var group = Group(workout_at(184)).joined_by(workout_over([1_000, 800])) else panic("it fits")
  for i, wanted in [leg(0, 0, 400), leg(1, 400, 1_000), leg(2, 0, 400)] {
    _ = assign(edit group, runner("kip", 5_000, 180), wanted, "{i}", morning - 8h)
  }

  expect group.workouts.map(workout => claimed_meters_of(group, workout.wanted)) == [1_400, 800]
}
