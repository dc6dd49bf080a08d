import ./group { Group }
import ./samples { assign, leg, morning, row, runner, workout_at }
import ./stretch { Commitment }

const night = morning - 8h

test "a rep is split into the longest stretches that the pacemaker can hold" {
  group = Group(workout_at(180))
  expect offers(row(group), runner("kip", 5_000, 180), night)
    == [leg(0, 0, 1_000), leg(1, 0, 1_000), leg(2, 0, 1_000)]
  expect offers(row(group), runner("kip", 800, 180), night)[..2]
    == [leg(0, 0, 800), leg(0, 800, 1_000)]
  expect offers(row(group), runner("kip", 200, 180), night)[..2]
    == [leg(0, 800, 1_000), leg(1, 800, 1_000)]
  expect offers(row(group), runner("kip", 5_000, 181), night).is_empty()
}

test "offers go around claimed stretches, recovery and the past" {
  var group = Group(workout_at(180)), kip = runner("kip", 5_000, 180)
  _ = assign(edit group, kip, leg(0, 0, 1_000), "first", night)
  kip.commitments.push(Commitment {
    group_id: "group",
    effort: group.plan.effort(leg(0, 0, 1_000)),
  })

  // He has recovered at 360 s, and the second rep passes its relief points at 270, 342 and 414 s.
  expect offers(row(group), kip, night) == [leg(1, 800, 1_000), leg(2, 0, 1_000)]
  expect offers(row(group), kip, morning + 540s) == [leg(2, 400, 1_000)]
}

type Reach = Int where 100 <= it <= 1_100
type Lap = Int where 0 <= it <= 8

test "no leg that could be claimed is left out of the offers" (
  reach: Reach,
  claimed: List<(Lap, Bool)>,
) {
  var group = Group(workout_at(180)), kip = runner("kip", reach, 180)
  laps = List.filled_by(9, i => leg(i / 3, i % 3 * 400, min(i % 3 * 400 + 400, 1_000)))
  for (lap, is_kips) in claimed {
    _ = assign(edit group, runner("tum", 5_000, 180), laps[lap], "{lap}", night) catch _ {
      continue
    }

    if is_kips {
      kip.commitments.push(Commitment { group_id: "group", effort: group.plan.effort(laps[lap]) })
    }
  }

  offered = offers(row(group), kip, night)
  for lap in laps {
    if row(group).refusal(kip, lap, night) is not none { continue }
    expect offered.count(
      offer => offer.rep == lap.rep and offer.span.from <= lap.span.from < offer.span.to
    ) == 1
  }
}
