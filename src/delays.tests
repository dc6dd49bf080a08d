import ./samples { assign, leg, morning, runner, workout_at }
import ./split { Split }

// 3 x 1000 m at 180 s per km, with these pacemakers' splits.
fn timed_group(splits: [(Str, Leg, Split)]) -> Group {
  var group = Group(workout_at(180))
  for i, (name, led, split) in splits {
    duty = assign(edit group, runner(name, 5_000, 180), led, "{i}", morning - 8h)
    group.report(duty, split)
  }

  group
}

test "a split delays its own stretch and the later ones, even if it held the pace" {
  millis: Millis = each(72_010, 73_440, 960_000)
  group = timed_group([("kip", leg(1, 400, 800), :timed(millis))])
  expect add_up_delay(group, "kip", each(leg(0, 800, 1_000), leg(1, 0, 400))) == 0
  for later in [leg(1, 400, 800), leg(1, 800, 1_000), leg(2, 0, 400)] {
    expect add_up_delay(group, "kip", later) == millis - 72_000
  }
}

test "a fast split, a drop-out and another pacemaker's delay neither add nor take off" {
  group = timed_group([
    ("kip", leg(0, 0, 400), :timed(75_000)),
    ("tum", leg(0, 400, 1_000), :timed(200_000)),
    ("kip", leg(1, 0, 1_000), :timed(150_000)),
    ("kip", leg(2, 0, 400), :dropped_out),
    ("kip", leg(2, 800, 1_000), :timed(38_000)),
  ])

  expect add_up_delay(group, "kip", each(leg(1, 0, 1_000), leg(2, 0, 400))) == 3_000
  expect add_up_delay(group, "kip", leg(2, 800, 1_000)) == 5_000
}
