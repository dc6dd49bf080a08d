import ./samples { assign, leg, morning, runner, workout_at, workout_over }

const night = morning - 8h

// Kip leads the first lap.
fn led_group() -> Group {
  var group = Group(workout_at(180))
  _ = assign(edit group, runner("kip", 5_000, 180), leg(0, 0, 400), "first", night)
  group
}

test "once a stretch is claimed, a workout joins at the group's pace or not at all" {
  group = led_group()
  expect group.joined_by(workout_at(183))?.plan == some(group.plan)
  expect group.joined_by(workout_at(184)) is none
}

test "once a stretch is claimed, a withdrawal leaves the pace alone" {
  group = led_group().joined_by(workout_at(183, id: "second")) else panic("it fits")
  expect group.without("workout")?.plan == some(group.plan)
}

test "a group holds 30 workouts" {
  var group = Group(workout_at(180))
  for _ in 1..30 {
    group = group.joined_by(workout_at(180)) else panic("there's room")
  }

  expect group.joined_by(workout_at(180)) is none
}

test "the pace stays while anyone has a stretch, and once the group has started" {
  var group = led_group().joined_by(workout_at(182, id: "second")) else panic("it fits")
  second = assign(edit group, runner("tum", 5_000, 180), leg(1, 0, 400), "second", night)
  group.release(group.duty("first"), night)
  expect group.plan == led_group().plan

  (now, pace) = each((morning - 1ms, 181), (morning, 180))
  group.release(second, now)
  expect group.plan.reps.all(rep => rep.pace == pace)
}

fn Group.paces(self) -> List<Int> { @plan.reps.map(rep => rep.pace) }

test "a shorter workout has to allow only the fixed paces that it would run" {
  var finisher = workout_at(180)
  finisher.wanted.reps[2].pace = 160
  var group = Group(finisher)
  _ = assign(edit group, runner("kip", 5_000, 180), leg(0, 0, 400), "first", night)
  expect group.joined_by(workout_over([1_000, 1_000], 183))?.plan == some(group.plan)
  expect group.joined_by(workout_over([1_000, 1_000, 400], 183)) is none
}

// 3 x 1000 m at 184 with 1000 and 800 m at 180, and a stretch on each of these legs.
fn mixed_group(legs: [Leg]) -> Group {
  var group =
    Group(workout_at(184, id: "long")).joined_by(workout_over([1_000, 800])) else panic("it fits")
  for i, wanted in legs {
    _ = assign(edit group, runner("kip", 5_000, 180), wanted, "{i}", night)
  }

  group
}

test "a group shrinks to the longest that's left, and loses each stretch that goes further" {
  group = mixed_group([leg(1, 0, 400), leg(1, 400, 1_000), leg(2, 0, 400)])
  left = group.without("long") else panic("one is left")
  expect left.plan.reps.map(rep => rep.meters) == [1_000, 800] and left.paces() == [182, 182]
  expect left.duties() == [group.duty("0")]

  expect group.without("workout")?.duties() == some(group.duties())
  expect group.without("workout")?.plan == some(group.plan)
}

test "a stretch that ends at the new finish stays, and with none left the paces are settled afresh" {
  (to, paces) = each((800, [182, 182]), (1_000, [180, 180]))
  expect mixed_group([leg(1, 400, to)]).without("long")?.paces() == some(copy paces[..])
}

test "a longer workout gives the rest before each rep that it adds, and the earlier rests stay" {
  var short = workout_over([1_000, 800]), long = workout_over([1_000, 1_000, 1_000], 184)
  short.wanted.reps[1].rest_seconds = 600
  for edit rep in long.wanted.reps { rep.rest_seconds = 100 }
  group = Group(short).joined_by(long) else panic("it fits")
  expect group.plan.reps.map(rep => (rep.meters, rep.pace, rep.rest_seconds))
    == [(1_000, 182, 90), (1_000, 182, 100), (1_000, 184, 100)]
}

test "in a led group, a longer workout leaves the stretches alone and fixes the paces that it adds" {
  group = led_group()
  longer = group.joined_by(workout_over(List.filled(4, 1_000), 183)) else panic("it fits")
  expect longer.paces() == [180, 180, 180, 183] and longer.duties() == group.duties()
  expect longer.joined_by(workout_over(List.filled(4, 1_000), 181))?.plan == some(longer.plan)
  expect longer.joined_by(workout_over(List.filled(4, 1_000), 179)) is none
  expect group.joined_by(workout_over(List.filled(4, 1_000), 184)) is none
}
