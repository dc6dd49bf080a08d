import ./pacemaker { Pacemaker }
import ./plan { Leg }
import ./samples { assign, leg, morning, runner, workout_over }
import ./split { Rate, Split }

// As for a group's first stretch.
fn divide_first(amount: Shillings, meters: [Point]) -> List<Int> {
  var given = List.filled(meters.size, 0)
  divide(amount, meters, edit given)
}

test "an amount is divided by meters, and the shillings left over go to the first" {
  expect divide_first(100, [1_000, 1_000]) == [50, 50]
  expect divide_first(100, [1_000, 1_000, 1_000]) == [34, 33, 33]
  expect divide_first(2, [400, 400, 400]) == [1, 1, 0]
  expect divide_first(0, [400, 1_000]) == [0, 0]
}

test "a shilling left over goes to the first, even if its own share was exact" {
  expect divide_first(125, [1_000, 400]) == [90, 35]
  expect divide_first(10, [800, 400, 400]) == [6, 2, 2]
}

test "no shilling goes to someone with no meters" {
  expect divide_first(101, [0, 400, 0, 400, 400]) == [0, 34, 0, 34, 33]
}

test "the shillings left over go one each to those who've been given the fewest" {
  var given: List<Int> = [5, 0, 2, 0, 2]
  expect divide(6, [400, 400, 400, 0, 400], edit given) == [1, 2, 2, 0, 1]
  expect given == [5, 1, 3, 0, 2]
}

// 1000 and 400 m, then 3 x 1000 m, and then 1000 and 800 m.
fn mixed_group() -> Group {
  group = Group(workout_over([1_000, 400], id: "short"))
      .joined_by(workout_over([1_000, 1_000, 1_000], id: "long"))
    else panic("it fits")
  group.joined_by(workout_over([1_000, 800], id: "middle")) else panic("it fits")
}

fn lead(edit group: Group, wanted: Leg, rate: Rate = 100) -> Duty {
  kip = Pacemaker { ..runner("kip", 100_000, 180), rate }
  assign(edit group, kip, wanted, "{group.duties().size}", morning - 8h)
}

test "a workout pays for just the meters of a stretch that it runs" {
  var group = mixed_group()
  expect divide_bill(group) == [0, 0, 0]
  _ = lead(edit group, leg(2, 0, 1_000))
  expect divide_bill(group) == [0, 100, 0]

  // The first athlete steps off where this stretch begins.
  _ = lead(edit group, leg(1, 400, 1_000), rate: 101)
  expect divide_bill(group) == [0, 137, 24]
}

test "each stretch is rounded by itself, and its leftover goes to the next in turn" {
  var group = mixed_group()
  for from in [0, 400] { _ = lead(edit group, leg(0, from, from + 400)) }
  expect divide_bill(group) == [27, 27, 26]
}

test "a stretch costs its pay once it has a split" {
  var group = mixed_group()
  duty = lead(edit group, leg(0, 0, 1_000), rate: 125)
  (split, costs) = each(
    (Split.timed(180_000), [42, 42, 41]),
    (Split.timed(170_000), [21, 21, 21]),
    (Split.timed(190_000), [21, 21, 21]),
    (Split.dropped_out, [0, 0, 0]),
  )

  group.report(duty, split)
  expect divide_bill(group) == costs[..]
}

test "the dearest stretch is divided among a full group" {
  workout = workout_over([100_000])
  var group = Group(workout)
  for _ in 1..30 { group = group.joined_by(workout) else panic("there's room") }

  _ = lead(edit group, leg(0, 0, 100_000), rate: 100_000)
  expect divide_bill(group) == List.filled(10, 333_334) + List.filled(20, 333_333)
}
