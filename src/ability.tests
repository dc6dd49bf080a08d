import ./samples { morning }

fn effort(meters: Meters, pace: Pace) -> Effort { Effort { starts_at: morning, meters, pace } }

// 5 km in 15:00, which is 180 s per km.
fn race(ago: Duration) -> Run { Run { at: morning - ago, meters: 5_000, millis: 900_000 } }

test "a run vouches for anything no longer and no faster" {
  form = Form { runs: [race(24h)] }
  expect form.can_hold(effort(5_000, 180)) and form.can_hold(effort(400, 240))
  expect not form.can_hold(effort(5_001, 240))
  expect not form.can_hold(effort(400, 179))
  expect not Form {}.can_hold(effort(1, 1_200))
}

test "a short fast run and a long slow one don't add up to a long fast one" {
  sprint = Run { at: morning - 24h, meters: 400, millis: 56_000 }
  expect not Form { runs: [race(24h), sprint] }.can_hold(effort(800, 170))
}

test "a run counts for 90 days, and not before it's run" {
  expect Form { runs: [race(90 * 24h)] }.can_hold(effort(1_000, 180))
  expect not Form { runs: [race(90 * 24h + 1s)] }.can_hold(effort(1_000, 180))
  expect not Form { runs: [race(-1s)] }.can_hold(effort(1_000, 180))
}

test "a miss rules out anything as hard, until a later run" {
  miss = Miss { at: morning - 24h, meters: 1_000, pace: 185 }
  form = Form { runs: [race(48h)], misses: [miss] }
  expect not form.can_hold(effort(1_000, 185)) and not form.can_hold(effort(2_000, 180))
  expect form.can_hold(effort(800, 180)) and form.can_hold(effort(2_000, 186))
  expect not Form { runs: [race(24h)], misses: [miss] }.can_hold(effort(1_000, 185))
  expect Form { runs: [race(1h), race(48h)], misses: [miss] }.can_hold(effort(1_000, 185))
}

test "a run that one miss spares is still overruled by another, in any order" {
  jog = Miss { at: morning - 24h, meters: 1_000, pace: 215, spared_pace: 180 }
  collapse = Miss { at: morning - each(36h, 12h), meters: 1_000, pace: 250 }
  runs: List<Run> = [Run { ..race(30h), millis: 1_000_000 }, race(48h)]
  expect Form { runs, misses: [jog] }.can_hold(effort(1_000, 210))
  misses: List<Miss> = each([jog, collapse], [collapse, jog])
  expect not Form { runs, misses }.can_hold(effort(1_000, 210))
}

test "a time with a misplaced point isn't believed" {
  expect believable_run(morning, 1_000, 180_000) is not none
  expect believable_run(morning, 1_000, each(-1, 0, 18_000, 18_000_000, Int.max_value())) is none
}
