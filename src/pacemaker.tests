import ./ability { Millis }
import ./samples { morning }

// He leads a kilometer from `morning` for 180 s, and then needs 120 s.
fn kip(delay: Millis = 0) -> Pacemaker {
  effort = Effort { starts_at: morning, meters: 1_000, pace: 180 }
  Pacemaker {
    id: "kip",
    rate: 100,
    form: Form {},
    recovery: 120,
    commitments: [Commitment { group_id: "first", effort, delay }],
  }
}

// 400 m takes 60 s, and then 48 s of recovery.
fn lap(group_id: Str, after: Duration, delay: Millis = 0) -> Commitment {
  effort = Effort { starts_at: morning + after, meters: 400, pace: 150 }
  Commitment { group_id, effort, delay }
}

test "a commitment waits for the recovery from an earlier one" {
  group_id = each("first", "second")
  expect kip().is_rested_for(lap(group_id, 300s))
  expect not kip().is_rested_for(lap(group_id, each(0s, 60s, 180s, 300s - 1ms)))
}

test "a commitment leaves its own recovery before a later one" {
  group_id = each("first", "second")
  expect kip().is_rested_for(lap(group_id, -108s))
  expect not kip().is_rested_for(lap(group_id, each(-107s, -60s, -1s)))
}

test "recovery before another group counts from a late finish, whichever is claimed last" {
  delay: Millis = each(10, 3_600, 2_220_000)
  late = Duration.from_ms(delay)
  expect kip(delay).is_rested_for(lap("second", 300s + late))
  expect not kip(delay).is_rested_for(lap("second", 300s + late - 1ms))
  expect kip().is_rested_for(lap("second", -108s - late, delay))
  expect not kip().is_rested_for(lap("second", -108s - late + 1ms, delay))
}

test "the timetable stands in the same group" {
  expect kip(60_000).is_rested_for(lap("first", 300s, 60_000))
  expect not kip(60_000).is_rested_for(lap("first", 300s - 1ms, 60_000))
}
