// These tests break each rule in `State.rules` on purpose. The routes never do, so nothing else
// would notice if a rule were weakened or removed.

import ./samples { assign, leg, morning, runner, workout_at }

fn camp() -> State {
  var state = State {}
  state.people.put("ann", Person { name: "ann", role: :coach })
  state.people.put("kip", pacemaker(rate: 100))
  state.groups.put("group", Group(workout_at(180)))
  state
}

fn pacemaker(rate: Rate) -> Person { Person { name: "kip", role: :pacemaker(Terms { rate }) } }

fn is_allowed(user_id: Str, make_edit: fn(edit State)) -> Bool {
  is_allowed_from(camp(), user_id, make_edit)
}

fn is_allowed_from(before: State, user_id: Str, make_edit: fn(edit State)) -> Bool {
  role = if user_id == "manager" { access.manager_role } else { 0 }
  var after = copy before, tx = saved_state.fake_tx(user_id, Moment.epoch(), role)
  make_edit(edit after)
  saved_state.run_rules(before, after, edit tx)
  tx.broken_rule is none
}

test "only the manager enrolls people and sets rates" {
  expect is_allowed("manager", state => state.people.put("kip", pacemaker(rate: 200)))
  expect not is_allowed("kip", state => state.people.put("kip", pacemaker(rate: 200)))
  expect not is_allowed("ann", state => state.people.put("new", pacemaker(rate: 100)))
}

test "nobody sets their own rate" {
  expect not is_allowed("manager", state => state.people.put("manager", pacemaker(rate: 100)))
}

test "nobody changes role or is forgotten" {
  expect not is_allowed("manager", state => state.people.put("ann", pacemaker(rate: 100)))
  expect not is_allowed("manager", state => state.people.put("kip", Person {
    name: "kip",
    role: :coach,
  }))

  expect not is_allowed("manager", state => state.people.remove("kip"))
}

test "only its coach or the manager posts or withdraws a workout" {
  expect is_allowed("manager", state => state.groups.remove("group"))
  expect is_allowed("ann", state => state.groups.remove("group"))
  expect not is_allowed("bo", state => state.groups.remove("group"))
  expect not is_allowed("bo", state => state.groups.put("new", Group(workout_at(180, id: "new"))))
}

test "only a coach records or removes a result" {
  run = Run { at: morning, meters: 1_000, millis: 180_000 }
  expect is_allowed("ann", state => state.results.put(("kip", "race"), run))
  expect not is_allowed("kip", state => state.results.put(("kip", "race"), run))
}

fn give_kip_a_lap(edit state: State) {
  var group = state.group("group")
  _ = assign(edit group, runner("kip", 5_000, 180), leg(1, 0, 400), "lap", morning)
  state.groups.put("group", group)
}

test "a pacemaker gets a stretch only by claiming it" {
  expect is_allowed("kip", state => give_kip_a_lap(edit state))
  expect not is_allowed("ann", state => give_kip_a_lap(edit state))
}

fn report_the_lap(edit state: State) {
  var group = state.group("group")
  group.report(group.duty("lap"), :timed(72_000))
  state.groups.put("group", group)
}

test "nobody reports their own split" {
  var before = camp()
  give_kip_a_lap(edit before)
  expect is_allowed_from(before, "ann", state => report_the_lap(edit state))
  expect not is_allowed_from(before, "kip", state => report_the_lap(edit state))
}

test "a reported stretch stays" {
  var before = camp()
  give_kip_a_lap(edit before)
  expect is_allowed_from(before, "ann", state => state.groups.remove("group"))
  report_the_lap(edit before)
  expect not is_allowed_from(before, "ann", state => state.groups.remove("group"))
}

test "a pacemaker sets their own recovery" {
  rested = Person { name: "kip", role: :pacemaker(Terms { rate: 100, recovery: 600 }) }
  expect is_allowed("kip", state => state.people.put("kip", rested))
  expect not is_allowed("ann", state => state.people.put("kip", rested))
}
