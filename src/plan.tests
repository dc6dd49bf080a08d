import ./samples { intervals, leg, morning, over }

test "a leg runs between relief points, or to the end of its rep" {
  plan = intervals(3, 1_000, 180)
  expect plan.has_leg(leg(0, 0, 400)) and plan.has_leg(leg(2, 800, 1_000))
  expect not plan.has_leg(leg(0, 0, 500)) and not plan.has_leg(leg(0, 200, 400))
  expect not plan.has_leg(leg(0, 800, 1_200)) and not plan.has_leg(leg(3, 0, 400))
}

test "a leg starts after the reps, the rests and the meters before it" {
  var plan = intervals(3, 1_000, 180)
  plan.reps[2].pace = 170
  expect plan.effort(leg(0, 0, 400)) == Effort { starts_at: morning, meters: 400, pace: 180 }

  last = plan.effort(leg(2, 400, 1_000))
  expect last == Effort { starts_at: morning + 270s * 2 + 68s, meters: 600, pace: 170 }
  expect last.duration() == 102s
}

test "a start has the same distances, and finishes at a relief point or the end of a rep" {
  plan = over([1_000, 1_000, 1_000])
  starts: List<List<Meters>> = [[400], [1_000], [1_000, 800], [1_000, 1_000, 1_000]]
  for distances in starts { expect over(distances).is_start_of(plan) }

  others: List<List<Meters>> = [
    [500],
    [1_200],
    [800, 1_000],
    [1_000, 900],
    [1_000, 2_000],
    [1_000, 1_000, 1_000, 400],
  ]
  for distances in others { expect not over(distances).is_start_of(plan) }
}
