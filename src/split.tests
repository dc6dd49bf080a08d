import ./plan { Pace }
import ./samples { morning, runner }

const kilometer = Effort { starts_at: morning, meters: 1_000, pace: 180 }

test "a split within 2% is paid in full, one outside it by half, and a drop-out not at all" {
  expect Split.timed(each(176_400, 180_000, 183_600)).pay(kilometer, 101) == 101
  expect Split.timed(each(176_390, 183_610)).pay(kilometer, 101) == 51
  expect Split.dropped_out.pay(kilometer, 101) == 0
}

test "a time under 80% of the target is believed only on a stretch under 100 m" {
  (short, shorter) = (Effort { ..kilometer, meters: 100 }, Effort { ..kilometer, meters: 99 })
  expect believable_split(short, 14_400) == :timed(14_400)
  expect believable_split(short, 14_390) is none
  expect believable_split(shorter, 7_920) == :timed(7_920)
}

test "a split is held to the limits for a race too" {
  expect believable_split(Effort { ..kilometer, meters: 99 }, 7_910) is none
  expect believable_split(Effort { ..kilometer, pace: 90 }, 79_990) is none
  expect believable_split(kilometer, 2_400_010) is none
}

expect fee_for(100, 400) == 40 and fee_for(100, 195) == 20 and fee_for(100, 194) == 19

// What someone who had run 5 km at 180 s per km can hold on the day after this split.
fn can_hold_after(split: Split, meters: Meters, pace: Pace) -> Bool {
  var form = runner("kip", 5_000, 180).form
  if split.run(kilometer) is some(run) { form.runs.push(run) }
  if split.miss(kilometer) is some(miss) { form.misses.push(miss) }
  form.can_hold(Effort { starts_at: morning + 24h, meters, pace })
}

test "a fast split raises the ability, at that distance" {
  expect can_hold_after(:timed(175_000), 1_000, 175)
  expect not can_hold_after(:timed(175_000), 1_001, 175)
}

test "a slow split lowers the ability to the pace that was run" {
  expect not can_hold_after(:timed(190_000), each(1_000, 5_000), 189)
  expect can_hold_after(:timed(190_000), each(1_000, 5_000), 190)
  expect can_hold_after(:timed(190_000), 800, 180)
  expect not can_hold_after(:timed(2_400_000), 1_000, 1_200)
}

test "a split that held the pace lowers nothing" {
  expect can_hold_after(:timed(183_600), 5_000, 180)
}

test "dropping out rules out that pace at that distance" {
  expect not can_hold_after(:dropped_out, 1_000, 180)
  expect can_hold_after(:dropped_out, 1_000, 181) and can_hold_after(:dropped_out, 800, 180)
}

test "a slow split counts against nothing within 1 s, or under 100 m, though a drop-out does" {
  (short, shorter) = (Effort { ..kilometer, meters: 100 }, Effort { ..kilometer, meters: 99 })
  expect Split.timed(19_000).miss(short) is none and Split.timed(19_010).miss(short) is not none
  expect Split.timed(200_000).miss(shorter) is none
  expect Split.dropped_out.miss(shorter) is not none
}

test "a split within 10% spares a run that was 30 s per km faster, and a drop-out doesn't" {
  fast = Run { at: morning - each(24h, 0s), meters: 5_000, millis: 750_000 }
  expect Split.timed(198_000).miss(kilometer)?.overrules(fast) == false
  expect Split.timed(198_000).miss(kilometer)?.overrules(Run { ..fast, millis: 750_010 }) == true
  expect Split.timed(198_010).miss(kilometer)?.overrules(fast) == true
  expect Split.dropped_out.miss(kilometer)?.overrules(fast) == true
}
