import ./samples { morning }

// He leads a kilometer from `morning` for 180 s, and then needs 120 s.
fn kip(split: Split? = none) -> Pacemaker {
  effort = Effort { starts_at: morning, meters: 1_000, pace: 180 }
  Pacemaker {
    id: "kip",
    rate: 100,
    form: Form {},
    recovery: 120,
    commitments: [Commitment { group_id: "first", effort, split }],
  }
}

// 400 m takes 60 s, and then 48 s of recovery.
fn lap(after: Duration) -> Effort {
  Effort { starts_at: morning + after, meters: 400, pace: 150 }
}

test "an effort waits for the recovery from an earlier duty" {
  expect kip().is_rested_for(each("first", "second"), lap(300s))
  expect not kip().is_rested_for(each("first", "second"), lap(each(0s, 60s, 180s, 300s - 1ms)))
}

test "an effort leaves its own recovery before a later duty" {
  expect kip().is_rested_for(each("first", "second"), lap(-108s))
  expect not kip().is_rested_for(each("first", "second"), lap(each(-107s, -60s, -1s)))
}

test "recovery before another group counts from a late finish, even one that held the pace" {
  millis: Millis = each(180_010, 183_600, 2_400_000)
  rested_at = Duration.from_ms(millis) + 120s
  expect kip(:timed(millis)).is_rested_for("second", lap(rested_at))
  expect not kip(:timed(millis)).is_rested_for("second", lap(rested_at - 1ms))
}

test "the timetable stands in the same group, after a fast split and after a drop-out" {
  (split, group_id): (Split, Str) =
    each((:timed(240_000), "first"), (:timed(150_000), "second"), (:dropped_out, "second"))
  expect kip(split).is_rested_for(group_id, lap(300s))
  expect not kip(split).is_rested_for(group_id, lap(300s - 1ms))
}
