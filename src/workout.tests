import ./samples { intervals, workout_at, workout_over }

fn matches_after(change: fn(edit Plan)) -> Bool {
  workout = workout_at(180)
  var plan = copy workout.wanted
  change(edit plan)
  workout.matches(plan)
}

test "a plan needs the same place and relief points, and one has to be a start of the other" {
  expect matches_after(plan => plan.reps[0].pace = 300)
  expect not matches_after(plan => plan.place = "moiben road")
  expect not matches_after(plan => plan.relief_every = 200)
  expect not matches_after(plan => plan.reps[2].meters = 1_001)
  expect not matches_after(plan => plan.reps[2].meters = 900)
  expect not matches_after(plan => plan.reps[1].meters = 800)
  expect matches_after(plan => plan.reps[2].meters = 800)
  expect matches_after(plan => plan.reps.truncate(2))
  expect matches_after(plan => plan.reps.push(plan.reps[0]))
}

// Each list has ways to type one thing, and no two lists have the same thing.
const typings: List<List<Text>> = [
  [" ", "  ", "\t", "\r\n", "\u{a0}", " \u{202f}\u{2003}", "\u{3000}"],
  ["'", "‘", "’"],
  ["s", "S"],
  ["é", "É", "e\u{301}"],
  ["."],
  ["-"],
  ["`"],
  ["”"],
]

// What's typed, and two ways to type it.
type Keystroke = (u8, u8, u8)

fn typed(keys: [Keystroke], way: fn(Keystroke) -> u8) -> Text {
  inside = keys.map(key => {
    ways = typings[key.0 % typings.size]
    ways[way(key) % ways.size]
  })

  "a{inside.join("")}z"
}

fn are_one_place(a: Str, b: Str) -> Bool {
  var workout = workout_at(180)
  workout.wanted.place = a
  workout.matches(Plan { ..workout.wanted, place: b })
}

test "a place is the same however it's typed, and another if anything is added" (
  keys: List<Keystroke>,
) {
  (one, other) = (typed(keys, key => key.1), typed(keys, key => key.2))
  expect are_one_place(one, other)
  for ways in typings {
    for added in ways { expect not are_one_place("a{one}", "a{added}{other}") }
  }
}

test "the start and the rests may move by the leeway, and no further" {
  sign = each(-1, 1)
  expect matches_after(plan => plan.starts_at += 15m * sign)
  expect not matches_after(plan => plan.starts_at += (15m + 1s) * sign)
  expect matches_after(plan => plan.reps[1].rest_seconds += 15 * sign)
  expect not matches_after(plan => plan.reps[1].rest_seconds += 16 * sign)
  expect matches_after(plan => plan.reps[2].rest_seconds = 0)
}

test "the shared pace is the mean, or the nearest that everyone allows" {
  expect shared_pace([workout_at(180)], 0) == 180
  expect shared_pace([workout_at(180), workout_at(184)], 0) == 182
  expect shared_pace([workout_at(180), workout_at(181)], 0) == 181
  expect shared_pace([workout_at(180, leeway: 0), workout_at(190, leeway: 10)], 0) == 180
  expect shared_pace([workout_at(180), workout_at(186)], 0) == 183
  expect shared_pace([workout_at(180), workout_at(187)], 0) is none
  expect shared_pace([workout_at(90, leeway: 120)], 0) == 90
}

test "each rep has its own pace, and one that can't be shared keeps workouts apart" {
  plan = intervals(3, 1_000, 180)
  var finisher = workout_at(180)
  finisher.wanted.reps[2].pace = 176
  agreed = with_shared_paces(plan, [workout_at(180), finisher]) else panic("they can share")
  expect agreed.reps.map(rep => rep.pace) == [180, 180, 178]

  finisher.wanted.reps[2].pace = 170
  expect with_shared_paces(plan, [workout_at(180), finisher]) is none
}

test "a pace is shared only among the workouts that run some of its rep" {
  workouts = [workout_at(184), workout_over([1_000, 400], 180)]
  expect shared_pace(workouts, 1) == 182 and shared_pace(workouts, 2) == 184
}

test "the rest at which a workout steps off needn't suit it" {
  var plan = intervals(3, 1_000, 180)
  plan.reps[1].rest_seconds = 600
  expect workout_over([1_000, 1_000]).matches(plan)
  expect not workout_over([1_000, 1_000, 400]).matches(plan)
}
