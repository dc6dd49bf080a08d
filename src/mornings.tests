// Runs generated mornings on the server and on model.tests, and compares them after every step.
import json { Json }
import random
import server/scenarios { kill, start, TestClient, wait }
import ./model { Group, Led, Leeway, Model, now, Plan, Rep, Timed, Workout }
import ./scenes { claim_leg, coach, id_of, pacemaker, record_race, refusal, with_server }

const runner_names: List<Text> = ["kip", "tum"]

// `reached` names the outcomes that have come up.
data Camp {
  coaches: List<TestClient>,
  runners: List<TestClient>,
  rng: random.Rng,
  model: Model = Model {},
  reached: Set<Text> = Set(),
}

fn Camp.one_of(edit self, choices: [Int]) -> Int { choices[@rng.below(choices.size)] }

// Sessions start on the five minutes, so that starts often tie, or are just a leeway apart.
fn mark(count: Int) -> Int { (now() / 300_000 + count) * 300_000 }

// Mostly alike, so that each thing that can keep two workouts apart often does so alone.
fn Camp.draw_workout(edit self) -> Workout {
  distances: List<Int> = match @rng.below(8) {
    0 => [1_000, 1_000]
    1 => [1_000, 1_205, 800]
    else => [1_000, 1_205, 600]
  }

  pace = @one_of([178, 180, 181, 184, 187])
  var reps = List<Rep>()
  for i, meters in distances {
    rest_seconds = 60 + 30 * i + @one_of([0, 0, 0, 0, 0, 15, 16])
    reps.push(Rep { meters, pace: pace - 2 * i + @one_of([0, 0, 1]), rest_seconds })
  }

  place = match @rng.below(10) {
    0 => "Moiben"
    1 => "KAMARINY"
    else => "Kamariny"
  }

  at = mark(@one_of([2, 2, 3, 4]))
  relief_every = @one_of([400, 400, 400, 400, 400, 400, 400, 500])
  leeway = Leeway {
    pace: @one_of([0, 3, 3, 6, 10]),
    rest_seconds: @one_of([0, 15, 15, 30]),
    start_minutes: @one_of([0, 5, 15, 15]),
  }

  Workout { coach: @rng.below(2), wanted: Plan { place, at, relief_every, reps }, leeway }
}

fn Camp.post(edit self) {
  workout = @draw_workout()
  body = json.object()
    .put("athlete", "Faith")
    .put("place", workout.wanted.place)
    .put("starts_at", Moment.from_ms(workout.wanted.at))
    .put("relief_every_meters", workout.wanted.relief_every)
    .put("reps", workout.wanted.reps)
    .put("leeway", workout.leeway)
  reply = @coaches[workout.coach].post("/workouts", body.finish())
  group_id = reply.text_at("group.id")
  is_merged = @model.groups.any(group => group.id == group_id)
  expect group_id == @model.post(
    Workout { ..workout, id: reply.text_at("id") },
    if is_merged { "a new group" } else { group_id },
  )
  if is_merged {
    @reached.add(
      if @model.led.any(led => led.group == group_id) { "joined a led group" } else { "merged" }
    )
  }
}

// One of the latest, since most of the others are over.
fn Camp.draw_group(edit self) -> Int? {
  size = @model.groups.size
  if size == 0 { none } else { size - 1 - @rng.below(min(size, 4)) }
}

fn Camp.withdraw(edit self) {
  age = @draw_group() else return
  group = @model.groups[age]
  workout = group.workouts[@rng.below(group.workouts.size)]
  status = @coaches[workout.coach].delete("/workouts/{workout.id}").status()
  expect status == if group.plan.at > now() { 204 } else { 409 }
  if status == 204 {
    @model.withdraw(age, workout.id)
    @reached.add("withdrawn")
  }
}

fn Camp.race(edit self, runner: Int, meters: Int, pace: Int) {
  seconds = meters * pace / 1_000
  expect record_race(@coaches[0], @runners[runner], meters, seconds).status() == 201
  @model.races.push(Timed { runner, at: 0, meters, millis: seconds * 1_000 })
}

fn Camp.take_stretch(edit self) {
  group = @model.groups[@draw_group() else return]
  (runner, rep) = (@rng.below(2), 1 + @rng.below(group.plan.reps.size))
  points = group.points(rep)
  first = @rng.below(points.size - 1)
  wanted = group.stretch(runner, rep, points[first], @one_of(points[first + 1..]))
  reply = claim_leg(@runners[runner], "/groups/{group.id}", rep, wanted.from, wanted.to)
  if @model.refusal(wanted) is some(code) {
    expect refusal(reply) == "409 {code}"
    @reached.add(code)
  } else {
    expect reply.status() == 201
    @model.led.push(Led { ..wanted, id: reply.text_at("id") })
  }
}

fn Camp.coach_of(self, led: Led) -> TestClient {
  group = @model.groups.first_where(group => group.id == led.group) else panic("it's on the board")
  @coaches[group.workouts[group.workouts.size - 1].coach]
}

fn Led.path(self) -> Text { "/groups/{@group}/stretches/{@id}" }

fn Camp.report_split(edit self) {
  if @model.led.is_empty() { return }
  at = @rng.below(@model.led.size)
  led = @model.led[at]
  hundredths = led.meters() * led.pace * @one_of([97, 98, 100, 102, 103, 105, 110]) / 1_000
  body = "\{\"seconds\":{hundredths / 100}.{(hundredths % 100).zero_pad(2)}}"
  status = @coach_of(led).put("{led.path()}/split", body).status()
  expect status == if led.at <= now() { 200 } else { 409 }
  if status == 200 {
    @model.led[at].millis = hundredths * 10
    @reached.add("reported")
  }
}

fn Camp.set_recovery(edit self) {
  (runner, recovery) = (@rng.below(2), @one_of([30, 30, 130, 180, 330, 830]))
  body = json.object().put("seconds_per_km", recovery).finish()
  expect @runners[runner].put("/me/recovery", body).status() == 200
  @model.runners[runner].recovery = recovery
}

// Mostly claims and splits, since those are what the rules are about.
fn Camp.act(edit self) {
  match @rng.below(36) {
    0..=5 => @post()
    6 => @withdraw()
    7..=9 => {
      (runner, meters, pace) =
        (@rng.below(2), @one_of([400, 600, 1_000, 1_400]), @one_of([170, 175, 180, 185]))
      @race(runner, meters, pace)
    }
    10..=22 => @take_stretch()
    23..=28 => @report_split()
    29..=31 => @set_recovery()
    32..=34 => wait(1m * @one_of([1, 3, 5, 8]))
    else => {
      kill()
      start([])
    }
  }

  @model.drop_unfit()
}

data Leader is Json { stretch_id: Text, pacemaker: Text }
data Piece is Json { from: Int, to: Int, leader: Leader? }

data ShownRep is Json {
  pace: Int,
  rest_seconds: Int,
  claimed_meters: Int,
  uncovered_meters: Int,
  stretches: List<Piece>,
}

data ShownWorkout is Json { id: Text }

data ShownGroup is Json {
  id: Text,
  starts_at: Moment,
  claimed_meters: Int,
  uncovered_meters: Int,
  workouts: List<ShownWorkout>,
  reps: List<ShownRep>,
}

data Opening is Json { rep: Int, from: Int, to: Int, pace: Int, starts_at: Moment, fee: Int? }
data Openings is Json { group: Text, stretches: List<Opening> }

fn pieces(model: Model, group: Group, rep: Int) -> List<Piece> {
  var found = List<Piece>()
  points = group.points(rep)
  for i in 1..points.size {
    leader = model.leader_at(group.id, rep, points[i - 1])
      .map(led => Leader { stretch_id: led.id, pacemaker: runner_names[led.runner] })
    if i > 1 and found[found.size - 1].leader == leader {
      found[found.size - 1].to = points[i]
    } else {
      found.push(Piece { from: points[i - 1], to: points[i], leader })
    }
  }

  found
}

fn shown_group(model: Model, group: Group) -> ShownGroup {
  led = model.led.filter(stretch => stretch.group == group.id)
  reps = List.filled_by(group.plan.reps.size, i => {
    Rep { meters, pace, rest_seconds } = group.plan.reps[i]
    claimed_meters = led.filter(stretch => stretch.rep == i + 1).sum(stretch => stretch.meters())
    ShownRep {
      pace,
      rest_seconds,
      claimed_meters,
      uncovered_meters: meters - claimed_meters,
      stretches: pieces(model, group, i + 1),
    }
  })

  ShownGroup {
    id: group.id,
    starts_at: Moment.from_ms(group.plan.at),
    claimed_meters: reps.sum(rep => rep.claimed_meters),
    uncovered_meters: reps.sum(rep => rep.uncovered_meters),
    workouts: group.workouts.map(workout => ShownWorkout { id: workout.id }),
    reps,
  }
}

fn Led.opening(self, fee: Int?) -> Opening {
  Opening { rep: @rep, from: @from, to: @to, pace: @pace, starts_at: Moment.from_ms(@at), fee }
}

fn uncovered(model: Model, group: Group) -> List<Opening> {
  var found = List<Opening>()
  for rep in 1..=group.plan.reps.size {
    for piece in pieces(model, group, rep) {
      if piece.leader is none {
        found.push(group.stretch(0, rep, piece.from, piece.to).opening(fee: none))
      }
    }
  }

  found
}

fn openings(groups: [Group], find: fn(Group) -> List<Opening>) -> List<Openings> {
  groups
    .map(group => Openings { group: group.id, stretches: find(group) })
    .filter(found => not found.stretches.is_empty())
}

fn listed<T: Json + Owned>(client: TestClient, path: Str) -> List<T> {
  json.decode<List<T>>(client.get("{path}?limit=50&since=2027-01-01T00:00:00Z").json_at("items"))
}

fn Camp.compare(self) {
  groups = @model.groups.sorted_by(group => group.plan.at)
  expect listed<ShownGroup>(@coaches[0], "/groups")
    == groups.map(group => shown_group(@model, group))
  for coach, client in @coaches {
    own = groups.filter(group => group.workouts.any(workout => workout.coach == coach))
    expect listed<Openings>(client, "/uncovered")
      == openings(own, group => uncovered(@model, group))
  }

  for runner, client in @runners {
    expect client.get("/pacemakers/{id_of(client)}").int_at("earned") == @model.earned(runner)
    expect listed<Openings>(client, "/offers") == openings(groups, group => {
      @model.offers(group, runner).map(offer => offer.opening(@model.fee_for(offer)))
    })
  }
}

// A request takes a little time, so the model couldn't say which side of a deadline it fell on.
fn Camp.wait_out_close_deadlines(self) {
  deadlines = @model.deadlines()
  while deadlines.any(deadline => now() <= deadline <= now() + 1_000) { wait(1s) }
}

// Returns the outcomes that it reached.
fn run_morning(seed: u32, steps: Int) -> Set<Text> {
  var camp = Camp {
    coaches: [coach("ann"), coach("bo")],
    runners: runner_names.map(name => pacemaker(name)),
    rng: random.new(seed),
  }

  camp.race(0, 1_400, 180)
  camp.race(1, 600, 175)
  for _ in 0..steps {
    camp.wait_out_close_deadlines()
    camp.act()
    camp.wait_out_close_deadlines()
    camp.compare()
  }

  camp.reached
}

test "the server agrees with a plain model of the rules" (seed: u32) with scenarios {
  set_time_limit(5m)
  with_server(() => { _ = run_morning(seed, 120) })
}

// If a change to the steps fails this, try another seed before you shorten the list.
test "a long morning reaches every outcome" with scenarios {
  set_time_limit(5m)
  with_server(() => {
    expect run_morning(1, 250).keys().sorted() == [
      "beyond_ability", "joined a led group", "merged", "needs_recovery", "reported", "started",
      "taken", "withdrawn",
    ]
  })
}
