// Runs generated mornings on the server and on model.tests, and compares them after every step.
import json { Json }
import random
import server/scenarios { kill, move_clock, Reply, start, TestClient, wait }
import ./model { Group, Led, Leeway, Model, ninety_days, now, Outcome, Plan, Rep, Timed, Workout }
import ./replies {
  Ability, items, Leader, Opening, Openings, Piece, record_of, released_ids, ShownGroup, ShownRep,
  ShownWorkout,
}
import ./scenes {
  claim_leg, coach, id_of, log_in, pacemaker, post, record_race, refusal, set_rate, with_server,
}

const coach_names: List<Text> = ["ann", "bo"]
const runner_names: List<Text> = ["kip", "tum"]

// `reached` names the outcomes that have come up.
data Morning {
  manager: TestClient,
  coaches: List<TestClient>,
  runners: List<TestClient>,
  rng: random.Rng,
  model: Model = Model {},
  reached: Set<Text> = Set(),
}

fn Morning.one_of(edit self, choices: [Int]) -> Int { choices[@rng.below(choices.size)] }

// Sessions start on the five minutes, so that starts often tie, or are just a leeway apart.
fn mark(count: Int) -> Int { (now() / 300_000 + count) * 300_000 }

// Mostly alike, so that each thing that can keep two workouts apart often does so alone.
fn Morning.draw_workout(edit self) -> Workout {
  distances: List<Int> = match @rng.below(8) {
    0 => [1_000, 1_000]
    1 => [1_000, 1_205, 800]
    2 => [1_000, 800]
    3 => [1_000, 1_205, 400]
    else => [1_000, 1_205, 600]
  }

  pace = @one_of([178, 180, 181, 184, 187])
  var reps = List<Rep>()
  for i, meters in distances {
    rest_seconds = 60 + 30 * i + @one_of([0, 0, 0, 0, 0, 0, 0, 0, 0, 15, 16])
    reps.push(Rep { meters, pace: pace - 2 * i + @one_of([0, 0, 1]), rest_seconds })
  }

  place = match @rng.below(10) {
    0 => "Moiben"
    1 => "KAMARINY"
    else => "Kamariny"
  }

  at = mark(@one_of([1, 1, 2, 2, 3, 4, 8]))
  relief_every = @one_of([400, 400, 400, 400, 400, 400, 400, 500])
  leeway = Leeway {
    pace: @one_of([0, 3, 6, 10, 10]),
    rest_seconds: @one_of([0, 15, 15, 30]),
    start_minutes: @one_of([0, 5, 15, 30]),
  }

  Workout { coach: @rng.below(2), wanted: Plan { place, at, relief_every, reps }, leeway }
}

fn send_workout(client: TestClient, workout: Workout) -> Reply {
  (wanted, leeway) = (workout.wanted, workout.leeway)
  posted = post(
    client,
    wanted.reps.map(rep => scenes.Rep {
      meters: rep.meters,
      pace: rep.pace,
      rest_seconds: rep.rest_seconds,
    }),
    Moment.from_ms(wanted.at),
    wanted.place,
    relief_every_meters: wanted.relief_every,
    leeway: scenes.Leeway {
      pace: leeway.pace,
      rest_seconds: leeway.rest_seconds,
      start_minutes: leeway.start_minutes,
    },
  )

  posted.reply
}

fn Morning.post(edit self) {
  workout = @draw_workout()
  reply = send_workout(@coaches[workout.coach], workout)
  group_id = reply.text_at("group.id")
  joined = @model.groups.first_where(group => group.id == group_id)
  is_merged = joined is not none
  if joined is some(group) and workout.wanted.meters() != group.plan.meters() {
    length = if workout.wanted.meters() > group.plan.meters() { "longer" } else { "shorter" }
    state = if @model.led.any(led => led.group == group_id) { "a led" } else { "an unled" }
    @reached.add("{length} joined {state} group")
  }

  expect group_id == @model.post(
    Workout { ..workout, id: reply.text_at("id") },
    if is_merged { "a new group" } else { group_id },
  )
  if is_merged {
    @reached.add(
      if @model.led.any(led => led.group == group_id) { "joined a led group" } else { "merged" }
    )
  }
}

// The index of one of the latest in a list, since most of the others no longer matter.
fn Morning.draw_recent(edit self, size: Int) -> Int { size - 1 - @rng.below(min(size, 4)) }

fn Morning.withdraw(edit self) {
  if @model.groups.is_empty() { return }
  age = @draw_recent(@model.groups.size)
  group = @model.groups[age]
  workout = group.workouts[@rng.below(group.workouts.size)]
  status = @coaches[workout.coach].delete("/workouts/{workout.id}").status()
  expect status == if group.plan.at > now() { 204 } else { 409 }
  if status == 204 {
    held = @model.led.size
    @model.withdraw(age, workout.id)
    @reached.add("withdrawn")
    if group.workouts.size > 1 and @model.led.size < held { @reached.add("shrunk past a stretch") }
  }
}

fn Morning.race(edit self, runner: Int, meters: Int, pace: Int, at: Int) {
  seconds = meters * pace / 1_000
  id = record_race(@coaches[0], @runners[runner], meters, seconds, Moment.from_ms(at)).text_at("id")
  @model.races.push(Timed { id, runner, at, meters, millis: seconds * 1_000 })
}

// It's from just now, from yesterday, or 90 days old at the start of one of the next sessions.
fn Morning.draw_race(edit self) {
  (runner, meters) = (@rng.below(2), @one_of([400, 600, 1_000, 1_400, 1_400]))
  pace = @one_of([165, 170, 175, 180])
  lapsing = mark(@one_of([1, 2, 3, 4])) - ninety_days
  @race(runner, meters, pace, @one_of([mark(0), mark(-288), lapsing, lapsing]))
}

fn Morning.expect_releases(edit self, reply: Reply, cause: Str) {
  dropped = @model.drop_unfit()
  expect released_ids(reply) == dropped
  if not dropped.is_empty() { @reached.add("released by {cause}") }
}

fn Morning.remove_result(edit self) {
  if @model.races.size < 3 { return @draw_race() }
  race = @model.races.remove(@draw_recent(@model.races.size))
  path = "/pacemakers/{id_of(@runners[race.runner])}/results/{race.id}"
  @expect_releases(@coaches[1].delete(path), "a removed result")
}

fn Morning.take_stretch(edit self) {
  current = @model.groups.filter(group => group.plan.at > now() - 480_000)
  if current.is_empty() { return @post() }
  group = current[@rng.below(current.size)]
  (runner, rep) = (@rng.below(2), 1 + @rng.below(group.plan.reps.size))
  points = group.plan.points(rep)
  first = @rng.below(points.size - 1)
  var wanted = group.stretch(runner, rep, points[first], @one_of(points[first + 1..]))

  // A blind claim is mostly refused, so most of them take an offer.
  offers = @model.offers(group, runner)
  if not offers.is_empty() and @rng.below(3) > 0 { wanted = offers[@rng.below(offers.size)] }

  reply = claim_leg(@runners[runner], "/groups/{group.id}", wanted.rep, wanted.from, wanted.to)
  if @model.refusal(wanted) is some(code) {
    expect refusal(reply) == "409 {code}"
    @reached.add(code)
  } else {
    expect reply.status() == 201
    @model.led.push(Led { ..wanted, id: reply.text_at("id"), fee: @model.fee_for(wanted) })
  }
}

// Sends the request as one of the coaches who may, after checking that the others are refused.
fn Morning.as_one_of(self, allowed: [Int], send: fn(TestClient) -> Reply) -> Reply {
  for coach, client in @coaches {
    if not allowed.has(coach) { expect refusal(send(client)) == "403 not_yours" }
  }

  send(@coaches[allowed.last() else panic("some athlete runs all of it")])
}

fn Led.path(self) -> Text { "/groups/{@group}/stretches/{@id}" }

// The model keeps them in running order, so this is one of the last to start, or the next.
fn Morning.draw_stretch(edit self) -> Int {
  @draw_recent(min(@model.led.count(led => led.at <= now()) + 1, @model.led.size))
}

// Its pacemaker gives it up, or its coach clears it.
fn Morning.release_stretch(edit self) {
  if @model.led.is_empty() { return }
  (at, is_own) = (@draw_stretch(), @rng.below(2) == 0)
  led = @model.led[at]
  reply = if is_own {
    @runners[led.runner].delete(led.path())
  } else {
    @as_one_of(@model.who_may_clear(led), client => client.delete(led.path()))
  }

  if is_own and led.at <= now() {
    expect refusal(reply) == "409 started"
  } else if led.outcome is not none {
    expect refusal(reply) == "409 reported"
  } else {
    expect reply.status() == 204
    @reached.add(if led.at <= now() { "no-show" } else { "given up" })
    _ = @model.led.remove(at)
  }
}

fn split_json(outcome: Outcome) -> Text {
  :took(millis) = outcome else return `{"dropped_out":true}`
  `{"seconds":TIME}`.replace("TIME", "{millis / 1_000}.{(millis % 1_000 / 10).zero_pad(2)}")
}

// A percent of the target, to the hundredth of a second. 0 is a drop-out.
fn Led.outcome_at(self, percent: Int) -> Outcome {
  if percent == 0 { :dropped_out } else { :took(@meters() * @pace * percent / 1_000 * 10) }
}

fn Morning.report_split(edit self) {
  if @model.led.is_empty() { return }
  at = @draw_stretch()
  percent = @one_of([0, 0, 97, 98, 100, 102, 103, 105, 110])
  @report(at, @model.led[at].outcome_at(percent))
}

fn Morning.report(edit self, at: Int, outcome: Outcome) {
  led = @model.led[at]
  reply = @as_one_of(
    @model.who_may_time(led),
    client => client.put("{led.path()}/split", split_json(outcome)),
  )
  if led.at > now() {
    expect refusal(reply) == "409 not_started"
  } else if led.is_slip(outcome) {
    expect reply.status() == 400
    @reached.add("a slip")
  } else {
    @model.led[at].outcome = outcome
    expect some(reply.int_at("stretch.pay")) == @model.led[at].pay()
    lost = released_ids(reply)
    if @model.led.any(other => lost.has(other.id) and @model.is_held_up(other)) {
      @reached.add("released by a carried delay")
    }

    if @model.led.any(other => lost.has(other.id) and @model.can_hold(other)) {
      @expect_releases(reply, "a late finish")
    } else {
      @expect_releases(reply, if outcome is :dropped_out { "a drop-out" } else { "a split" })
    }
  }
}

// Waits for the next stretch that has no split, and reports anything from fast to very late.
fn Morning.time_next_stretch(edit self) {
  at = @model.led.find_where(led => led.outcome is none) else return @take_stretch()
  wait(Duration.from_ms(max(@model.led[at].at + 1 - now(), 0)))
  @wait_out_close_deadlines()
  led = @model.led[at]
  if @rng.below(5) == 0 {
    @report(at, :took(led.meters() * led.pace / 10 * 10 + @one_of([1_000, 1_010])))
  } else {
    @report(at, led.outcome_at(@one_of([0, 60, 79, 80, 90, 102, 103, 110, 111, 150, 400, 1_000])))
  }
}

fn Morning.change_recovery(edit self) {
  (runner, recovery) = (@rng.below(2), @one_of([30, 30, 60, 180, 330, 830]))
  body = json.object().put("seconds_per_km", recovery).finish()
  @model.runners[runner].recovery = recovery
  @expect_releases(@runners[runner].put("/me/recovery", body), "recovery")
}

// Sometimes they leave the camp first, and this brings them back.
fn Morning.change_rate(edit self) {
  (runner, rate) = (@rng.below(2), @one_of([0, 7, 100, 333]))
  if @rng.below(3) == 0 {
    lost =
      @model.led.filter(led => led.runner == runner and led.at > now()).sorted_by(led => led.at)
    expect released_ids(@manager.delete("/people/{id_of(@runners[runner])}"))
      == lost.map(led => led.id)
    @model.led.retain(led => not lost.has(led))
    if not lost.is_empty() { @reached.add("released by leaving") }
  }

  expect set_rate(@manager, runner_names[runner], rate).status() == 200
  @model.runners[runner].rate = rate
}

// The last morning's runs then lapse in the course of this one. Sessions don't last that long.
fn Morning.skip_three_months(edit self) {
  move_clock(90 * 24h - 30m)
  @manager = log_in("manager")
  @coaches = coach_names.map(name => log_in(name))
  @runners = runner_names.map(name => log_in(name))
  @race(0, 1_400, 180, mark(-288))
}

// Mostly claims and splits, since those are what the rules are about.
fn Morning.act(edit self) {
  match @rng.below(100) {
    0..=13 => @post()
    14..=16 => @withdraw()
    17..=23 => @draw_race()
    24..=28 => @remove_result()
    29..=58 => @take_stretch()
    59..=62 => @release_stretch()
    63..=78 => @report_split()
    79..=84 => @change_recovery()
    85..=87 => @change_rate()
    88..=97 => wait(1m * @one_of([1, 2, 3, 5]))
    98 => @skip_three_months()
    else => {
      kill()
      start([])
    }
  }
}

// Here every stretch gets a split, so that they bear on each other far more often. Many races are
// about 30 s per km faster than the workouts.
fn Morning.act_with_a_stopwatch(edit self) {
  match @rng.below(20) {
    0..=2 => @post()
    3..=4 => @race(@rng.below(2), 1_400, @one_of([145, 150, 155, 175]), now())
    5..=14 => @take_stretch()
    15..=18 => @time_next_stretch()
    else => @report_split()
  }
}

// Here workouts come and go all the time, so that groups grow and shrink around their stretches.
fn Morning.act_with_second_thoughts(edit self) {
  match @rng.below(20) {
    0..=7 => @post()
    8..=12 => @withdraw()
    13..=17 => @take_stretch()
    18 => @release_stretch()
    else => @report_split()
  }
}

fn pieces(model: Model, group: Group, rep: Int) -> List<Piece> {
  var found = List<Piece>()
  points = group.plan.points(rep)
  for i in 1..points.size {
    leader = model.leader_at(group.id, rep, points[i - 1])
      .map(led => Leader { stretch_id: led.id, pacemaker: runner_names[led.runner] })
    if i > 1 and found[found.size - 1].leader == leader {
      found[found.size - 1].to = points[i]
    } else {
      found.push(Piece { from: points[i - 1], to: points[i], leader })
    }
  }

  found
}

// Goes through the athlete's own reps, from each relief point to the next.
fn shown_workout(model: Model, group: Group, workout: Workout, cost: Int) -> ShownWorkout {
  var claimed_meters = 0, uncovered_meters = 0
  for rep in 1..=workout.wanted.reps.size {
    points = workout.wanted.points(rep)
    for i in 1..points.size {
      is_led = model.leader_at(group.id, rep, points[i - 1]) is not none
      edit total = if is_led { claimed_meters } else { uncovered_meters }
      total += points[i] - points[i - 1]
    }
  }

  ShownWorkout {
    id: workout.id,
    athlete: "Faith",
    meters: workout.wanted.meters(),
    claimed_meters,
    uncovered_meters,
    cost,
  }
}

fn shown_group(model: Model, group: Group) -> ShownGroup {
  led = model.led.filter(stretch => stretch.group == group.id)
  reps = List.filled_by(group.plan.reps.size, i => {
    Rep { meters, pace, rest_seconds } = group.plan.reps[i]
    claimed_meters = led.filter(stretch => stretch.rep == i + 1).sum(stretch => stretch.meters())
    ShownRep {
      meters,
      pace,
      rest_seconds,
      claimed_meters,
      uncovered_meters: meters - claimed_meters,
      stretches: pieces(model, group, i + 1),
    }
  })

  costs = model.costs(group)
  ShownGroup {
    id: group.id,
    starts_at: Moment.from_ms(group.plan.at),
    meters: group.plan.meters(),
    claimed_meters: reps.sum(rep => rep.claimed_meters),
    uncovered_meters: reps.sum(rep => rep.uncovered_meters),
    cost: led.sum(stretch => stretch.cost()),
    workouts: List.filled_by(
      costs.size,
      i => shown_workout(model, group, group.workouts[i], costs[i]),
    ),
    reps,
  }
}

fn Led.opening(self, fee: Int?) -> Opening {
  Opening { rep: @rep, from: @from, to: @to, pace: @pace, starts_at: Moment.from_ms(@at), fee }
}

// The meters with no leader that any of the coach's athletes runs.
fn gaps(model: Model, group: Group, coach: Int) -> List<Opening> {
  own = group.workouts.filter(workout => workout.coach == coach)
  var found = List<Opening>()
  for rep in 1..=group.plan.reps.size {
    for piece in pieces(model, group, rep) {
      if piece.leader is not none { continue }
      to = group.plan.points(rep).last_where(point => {
        piece.from < point <= piece.to and own.any(workout => workout.wanted.runs(rep, point - 1))
      }) else continue

      found.push(group.stretch(0, rep, piece.from, to).opening(fee: none))
    }
  }

  found
}

fn openings(groups: [Group], find: fn(Group) -> List<Opening>) -> List<Openings> {
  groups
    .map(group => Openings { group: group.id, stretches: find(group) })
    .filter(found => not found.stretches.is_empty())
}

fn listed<T: Json + Owned>(client: TestClient, path: Str) -> List<T> {
  items<T>(client.get("{path}?limit=50&since=2027-01-01T00:00:00Z"))
}

fn Morning.compare_record(self, runner: Int) {
  record = record_of(@runners[runner])
  own = @model.led.filter(led => led.runner == runner)
  expect record.earned == own.sum(led => led.pay() else 0)
  expect record.pending == own.filter(led => led.outcome is none).sum(led => led.fee)
  expect record.ability.map(best => best.meters)
    == [200, 400, 1_000, 2_000].filter(meters => @model.is_able(runner, meters, 1_200, now()))
  for Ability { meters, pace } in record.ability {
    expect @model.is_able(runner, meters, pace, now())
      and not @model.is_able(runner, meters, pace - 1, now())
  }
}

fn Morning.compare(self) {
  groups = @model.groups.sorted_by(group => group.plan.at)
  expect listed<ShownGroup>(@coaches[0], "/groups")
    == groups.map(group => shown_group(@model, group))
  for coach, client in @coaches {
    expect listed<Openings>(client, "/uncovered")
      == openings(groups, group => gaps(@model, group, coach))
  }

  for runner, client in @runners {
    @compare_record(runner)
    expect listed<Openings>(client, "/offers") == openings(groups, group => {
      @model.offers(group, runner).map(offer => offer.opening(@model.fee_for(offer)))
    })
  }
}

// A request takes a little time, so the model couldn't say which side of a deadline it fell on.
fn Morning.wait_out_close_deadlines(self) {
  deadlines = @model.deadlines()
  while deadlines.any(deadline => now() <= deadline <= now() + 1_000) { wait(1s) }
}

// Returns the outcomes that it reached.
fn run_morning(seed: u32, steps: Int, act: fn(edit Morning)) -> Set<Text> {
  var morning = Morning {
    manager: log_in("manager"),
    coaches: coach_names.map(name => coach(name)),
    runners: runner_names.map(name => pacemaker(name)),
    rng: random.new(seed),
  }

  morning.race(0, 1_400, 175, mark(-288))
  morning.race(1, 1_000, 175, mark(-288))
  for _ in 0..steps {
    morning.wait_out_close_deadlines()
    act(edit morning)
    if morning.model.settle_paces() { morning.reached.add("pace freed") }
    expect morning.model.drop_unfit().is_empty()
    morning.wait_out_close_deadlines()
    morning.compare()
  }

  morning.reached
}

test "the server agrees with a plain model of the rules" (seed: u32) with scenarios {
  set_time_limit(5m)
  with_server(() => { _ = run_morning(seed, 120, morning => morning.act()) })
}

// If a change to the steps fails this, try another seed before you shorten the list.
test "a long morning reaches every outcome" with scenarios {
  set_time_limit(5m)
  with_server(() => {
    expect run_morning(2, 400, morning => morning.act()).keys().sorted() == [
      "beyond_ability",
      "given up",
      "joined a led group",
      "longer joined an unled group",
      "merged",
      "needs_recovery",
      "no-show",
      "pace freed",
      "released by a drop-out",
      "released by a removed result",
      "released by a split",
      "released by leaving",
      "released by recovery",
      "shorter joined a led group",
      "shorter joined an unled group",
      "started",
      "taken",
      "withdrawn",
    ]
  })
}

test "the server agrees with the model on what splits lead to" (seed: u32) with scenarios {
  set_time_limit(5m)
  with_server(() => {
    _ = run_morning(seed, 80, morning => morning.act_with_a_stopwatch())
  })
}

test "a morning of splits reaches each kind of release" with scenarios {
  set_time_limit(5m)
  with_server(() => {
    reached = run_morning(21, 200, morning => morning.act_with_a_stopwatch())
    expect reached.has("a slip")
    for cause in ["a carried delay", "a drop-out", "a late finish", "a split"] {
      expect reached.has("released by {cause}")
    }
  })
}

test "the server agrees with the model as groups grow and shrink" (seed: u32) with scenarios {
  set_time_limit(5m)
  with_server(() => {
    _ = run_morning(seed, 60, morning => morning.act_with_second_thoughts())
  })
}

test "a morning of second thoughts reaches each way to grow and shrink" with scenarios {
  set_time_limit(5m)
  with_server(() => {
    reached = run_morning(1, 200, morning => morning.act_with_second_thoughts())
    expect reached.has("shrunk past a stretch")
    for length in ["longer", "shorter"] {
      for state in ["a led", "an unled"] { expect reached.has("{length} joined {state} group") }
    }
  })
}
