import ./samples { assign, leg, morning, row, runner, workout_at }

const night = morning - 8h

test "each refusal names its reason" {
  var group = Group(workout_at(180))
  _ = assign(edit group, runner("kip", 5_000, 180), leg(0, 0, 400), "first", night)
  tum = runner("tum", 600, 180)
  expect row(group).refusal(tum, leg(0, 400, 1_000), night) is none
  expect row(group).refusal(tum, leg(0, 400, 900), night) == :not_at_relief_points
  expect row(group).refusal(tum, leg(0, 0, 400), night) == :taken
  expect row(group).refusal(tum, leg(1, 0, 800), night) == :beyond_ability
  expect row(group).refusal(tum, leg(0, 400, 800), morning + 72s) == :started
  expect row(group).refusal(tum, leg(0, 400, 800), morning + 71s) is none

  lap = Commitment { group_id: "group", effort: group.plan.effort(leg(0, 0, 400)) }
  tired = Pacemaker { ..tum, commitments: [lap] }
  expect row(group).refusal(tired, leg(0, 400, 800), night) == :needs_recovery
}
