import ./ability { Run }
import ./group { Group }
import ./samples { assign, intervals, leg, morning, runner, workout_at }
import ./state { Person, Terms }
import ./workout { Workout }

const night = morning - 8h

// Kip has one result, of 5 km at 180 s per km.
fn camp() -> State {
  var state = State {}
  state.people.put("kip", Person { name: "kip", role: :pacemaker(Terms { rate: 100 }) })
  state.results.put(("kip", "race"), Run { at: morning - 48h, meters: 5_000, millis: 900_000 })
  state
}

test "a pacemaker may have 1,000 upcoming stretches" {
  var state = camp()
  for day in 0..=10 {
    var workout = Workout { ..workout_at(180, id: "{day}"), wanted: intervals(100, 100, 180) }
    workout.wanted.starts_at += 24h * day
    var group = Group(workout)
    for rep in 0..if day < 10 { 100 } else { 0 } {
      _ = assign(edit group, runner("kip", 5_000, 180), leg(rep, 0, 100), "{day} {rep}", night)
    }

    state.groups.put("{day}", group)
  }

  expect claim_stretch(edit state, "kip", "10", leg(0, 0, 100), "more", night) fails error.Error {
    status: 409,
    ..,
  }

  expect claim_stretch(edit state, "kip", "10", leg(0, 0, 100), "more", morning) succeeds
}

test "a saved split counts, though it's under 80% of its target" {
  var state = camp(), group = Group(workout_at(180))
  duty = assign(edit group, runner("kip", 5_000, 180), leg(0, 0, 1_000), "first", night)
  group.report(duty, :timed(108_000))
  state.groups.put("group", group)
  expect load_pacemaker(state, "kip", morning + 1h).form.best_pace(1_000, morning + 1h) == 108
  expect group.duty("first").pay() == 50
}
