// A plain model of README.md's rules, which mornings.tests holds the server to. It uses none of the
// server's code, and counts time in milliseconds.

pub data Rep { meters: Int, pace: Int, rest_seconds: Int }
pub data Leeway { pace: Int, rest_seconds: Int, start_minutes: Int }
pub data Plan { place: Text, at: Int, relief_every: Int, reps: List<Rep> }
pub data Workout { id: Text = "", coach: Int, wanted: Plan, leeway: Leeway }
pub data Group { id: Text, plan: Plan, workouts: List<Workout> }
pub data Timed { id: Text = "", runner: Int, at: Int, meters: Int, millis: Int }

pub type Outcome = took(Int) | dropped_out

// A stretch that someone leads, or might. Reps count from 1.
pub data Led {
  id: Text = "",
  group: Text,
  runner: Int,
  rep: Int,
  from: Int,
  to: Int,
  at: Int,
  pace: Int,
  fee: Int = 0,
  outcome: Outcome? = none,
}

pub data Runner { rate: Int = 100, recovery: Int = 180 }

// The oldest group comes first.
pub data Model {
  groups: List<Group> = [],
  races: List<Timed> = [],
  led: List<Led> = [],
  runners: List<Runner> = [Runner {}, Runner {}],
}

pub const ninety_days = 90 * 86_400_000

pub fn now() -> Int { Clock.now().ms() }

fn Workout.allows(self, rep: Int, pace: Int) -> Bool {
  (pace - @wanted.reps[rep].pace).abs() <= @leeway.pace
}

pub fn Plan.meters(self) -> Int { @reps.sum(rep => rep.meters) }

// Where pacemakers can change over, including both ends of the rep.
pub fn Plan.points(self, rep: Int) -> List<Int> {
  meters = @reps[rep - 1].meters
  List.filled_by(meters.ceil_div(@relief_every), n => n * @relief_every) + [meters]
}

// The distances that someone would have run if they stepped off, for each place where they could.
fn Plan.starts(self) -> List<List<Int>> {
  var found = List<List<Int>>()
  for rep in 1..=@reps.size {
    for point in @points(rep)[1..] { found.push(@distances()[..rep - 1] + [point]) }
  }

  found
}

fn Plan.distances(self) -> List<Int> { @reps.map(rep => rep.meters) }

// Whether it includes that meter of that rep.
pub fn Plan.runs(self, rep: Int, meter: Int) -> Bool {
  rep <= @reps.size and meter < @reps[rep - 1].meters
}

// In all but the paces.
fn Workout.suits(self, plan: Plan) -> Bool {
  plan.place.lower_ascii() == @wanted.place.lower_ascii()
    and plan.relief_every == @wanted.relief_every
    and (plan.starts().has(@wanted.distances()) or @wanted.starts().has(plan.distances()))
    and (plan.at - @wanted.at).abs() <= @leeway.start_minutes * 60_000
    and every i in 0..min(plan.reps.size, @wanted.reps.size) - 1 {
      (plan.reps[i].rest_seconds - @wanted.reps[i].rest_seconds).abs() <= @leeway.rest_seconds
    }
}

// The group with these workouts in place of its own, or none if they have no pace in common.
fn Model.regrouped(self, group: Group, workouts: [Workout]) -> Group? {
  is_fixed = @led.any(led => led.group == group.id)
  longest = try workouts.max_by(workout => workout.wanted.meters())
  var plan = group.plan
  plan.reps.truncate(longest.wanted.reps.size)
  for i, meters in longest.wanted.distances() {
    if i == plan.reps.size {
      plan.reps[i - 1].rest_seconds = longest.wanted.reps[i - 1].rest_seconds
      plan.reps.push(longest.wanted.reps[i])
    }

    runners = workouts.filter(workout => workout.wanted.runs(i + 1, 0))
    paces: List<Int> = if is_fixed {
      [plan.reps[i].pace]
    } else {
      List.filled_by(200, n => 100 + n)
    }

    allowed = paces.filter(pace => runners.all(workout => workout.allows(i, pace)))
    mean = runners.sum(workout => workout.wanted.reps[i].pace).ceil_div(runners.size)
    plan.reps[i].pace = try allowed.min_by(pace => (pace - mean).abs())
    plan.reps[i].meters = meters
  }

  Group { id: group.id, plan, workouts: copy workouts }
}

// Returns the id of the group that it joins, which is `new_id` if it starts one.
pub fn Model.post(edit self, workout: Workout, new_id: Str) -> Text {
  var choices = List<(Int, Int, Int, Int, Group)>()
  for age, group in @groups {
    if group.plan.at <= now() or not workout.suits(group.plan) { continue }
    joined = @regrouped(group, group.workouts + [workout]) else continue
    apart = List.filled_by(
      min(group.plan.reps.size, workout.wanted.reps.size),
      i => (group.plan.reps[i].pace - workout.wanted.reps[i].pace).abs(),
    )
    alone = max(workout.wanted.meters() - group.plan.meters(), 0)
    choices.push((alone, apart.sum(), group.plan.at, age, joined))
  }

  if choices.min_by(choice => (choice.0, choice.1, choice.2, choice.3))
      is some((_, _, _, age, joined)) {
    @groups[age] = joined
    return joined.id
  }

  @groups.push(Group { id: new_id, plan: workout.wanted, workouts: [workout] })
  new_id
}

pub fn Model.withdraw(edit self, age: Int, workout_id: Str) {
  group = @groups[age]
  left = group.workouts.filter(workout => workout.id != workout_id)
  @led.retain(led => {
    led.group != group.id or left.any(workout => workout.wanted.runs(led.rep, led.to - 1))
  })

  if left.is_empty() {
    _ = @groups.remove(age)
  } else {
    @groups[age] = @regrouped(group, left) else panic("they shared a pace before")
  }
}

// Until it starts, a group that nobody leads has its members' shared paces, however it came to have
// no leader. Returns whether any pace moved.
pub fn Model.settle_paces(edit self) -> Bool {
  settled = @groups.map(group => {
    if group.plan.at <= now() { return group }
    @regrouped(group, group.workouts) else panic("they shared a pace before")
  })

  has_moved = settled != @groups
  @groups = settled
  has_moved
}

pub fn Group.stretch(self, runner: Int, rep: Int, from: Int, to: Int) -> Led {
  var at = @plan.at
  for earlier in @plan.reps[..rep - 1] {
    at += earlier.meters * earlier.pace + earlier.rest_seconds * 1_000
  }

  pace = @plan.reps[rep - 1].pace
  Led { group: @id, runner, rep, from, to, at: at + from * pace, pace }
}

pub fn Led.meters(self) -> Int { @to - @from }

pub fn Model.leader_at(self, group: Str, rep: Int, meter: Int) -> Led? {
  @led.first_where(led => led.group == group and led.rep == rep and led.from <= meter < led.to)
}

// The coaches with an athlete who runs that meter of the stretch's rep.
fn Model.coaches_at(self, led: Led, meter: Int) -> List<Int> {
  group = @groups.first_where(group => group.id == led.group) else panic("it's on the board")
  group.workouts.filter(workout => workout.wanted.runs(led.rep, meter)).map(one => one.coach)
}

pub fn Model.who_may_time(self, led: Led) -> List<Int> { @coaches_at(led, led.to - 1) }

pub fn Model.who_may_clear(self, led: Led) -> List<Int> {
  if led.at <= now() { @who_may_time(led) } else { @coaches_at(led, led.from) }
}

// Whether taking this long casts doubt on an older run.
fn Led.casts_doubt_on(self, run: Timed, millis: Int) -> Bool {
  target = @meters() * @pace
  over = millis - target
  if over * 50 <= target or over <= 1_000 or @meters() < 100 { return false }
  over * 10 > target or run.millis + 30 * run.meters > @pace * run.meters
}

fn Led.rules_out(self, run: Timed, meters: Int, pace: Int) -> Bool {
  @meters() <= meters and match @outcome {
    some(:took(millis)) => @casts_doubt_on(run, millis) and millis > @meters() * pace
    some(:dropped_out) => pace <= @pace
    none => false
  }
}

fn Model.runs(self) -> List<Timed> {
  @races + @led.filter_map(led => {
    some(:took(millis)) = led.outcome else return none
    Timed { runner: led.runner, at: led.at, meters: led.meters(), millis }
  })
}

pub fn Model.is_able(self, runner: Int, meters: Int, pace: Int, at: Int) -> Bool {
  @runs().any(run => {
    run.runner == runner
      and run.at <= at <= run.at + ninety_days
      and run.meters >= meters
      and run.millis <= run.meters * pace
      and not @led.any(
        led => led.runner == runner and led.at >= run.at and led.rules_out(run, meters, pace)
      )
  })
}

pub fn Model.can_hold(self, wanted: Led) -> Bool {
  @is_able(wanted.runner, wanted.meters(), wanted.pace, wanted.at)
}

fn Led.overrun(self) -> Int {
  if @outcome is some(:took(millis)) { max(millis - @meters() * @pace, 0) } else { 0 }
}

// When a stretch is over, for the purpose of resting before `next`.
fn Model.end_before(self, first: Led, next: Led) -> Int {
  due = first.at + first.meters() * first.pace
  if first.group == next.group { return due }
  own = @led.filter(led => led.runner == first.runner and led.group == first.group)
  due + own.filter(led => led.at <= first.at).sum(led => led.overrun())
}

fn Model.is_rested(self, wanted: Led, others: [Led]) -> Bool {
  others.filter(led => led.runner == wanted.runner).all(led => {
    (first, second) = if led.at < wanted.at { (led, wanted) } else { (wanted, led) }
    @end_before(first, second) + first.meters() * @runners[wanted.runner].recovery <= second.at
  })
}

// Whether it's too close to another stretch only because of a delay that's carried from a third.
pub fn Model.is_held_up(self, wanted: Led) -> Bool {
  others = @led.filter(led => led != wanted)
  not @is_rested(wanted, others)
    and others.all(led => Model { led: [led], runners: @runners }.is_rested(wanted, [led]))
}

// The error code that a claim would get, if any.
pub fn Model.refusal(self, wanted: Led) -> Text? {
  is_taken = @led.any(led => {
    led.group == wanted.group
      and led.rep == wanted.rep
      and led.from < wanted.to
      and wanted.from < led.to
  })

  if wanted.at <= now() { return "started" }
  if is_taken { return "taken" }
  if not @can_hold(wanted) { return "beyond_ability" }
  if not @is_rested(wanted, @led) { return "needs_recovery" }
  none
}

pub fn Model.offers(self, group: Group, runner: Int) -> List<Led> {
  var offered = List<Led>()
  for rep in 1..=group.plan.reps.size {
    var reached = 0
    points = group.plan.points(rep)
    for from in points {
      if from < reached { continue }
      choices = points.filter(to => to > from).map(to => group.stretch(runner, rep, from, to))
      longest = choices.last_where(choice => @refusal(choice) is none) else continue
      reached = longest.to
      offered.push(longest)
    }
  }

  offered
}

pub fn Model.fee_for(self, wanted: Led) -> Int {
  (@runners[wanted.runner].rate * wanted.meters() * 2 + 1_000) / 2_000
}

// Returns the ids of the stretches that it drops, in running order.
pub fn Model.drop_unfit(edit self) -> List<Text> {
  var kept = List<Led>(), dropped = List<Text>()
  for led in @led.sorted_by(led => led.at) {
    if led.at <= now() or (@can_hold(led) and @is_rested(led, kept)) {
      kept.push(led)
    } else {
      dropped.push(led.id)
    }
  }

  @led = kept
  dropped
}

// Whether the outcome is too fast to be true. No drawn time is outside the limits for a race,
// unless it's this too.
pub fn Led.is_slip(self, outcome: Outcome) -> Bool {
  outcome is :took(millis) and @meters() >= 100 and millis * 5 < @meters() * @pace * 4
}

pub fn Led.pay(self) -> Int? {
  :took(millis) = try @outcome else return 0
  target = @meters() * @pace
  if (millis - target).abs() * 50 <= target { @fee } else { (@fee + 1) / 2 }
}

pub fn Led.cost(self) -> Int { @pay() else @fee }

// From the first of the athlete's own relief points in the stretch to the last.
fn Workout.meters_of(self, led: Led) -> Int {
  if not @wanted.runs(led.rep, led.from) { return 0 }
  points = @wanted.points(led.rep).filter(point => led.from <= point <= led.to)
  points[points.size - 1] - points[0]
}

// What each of the group's workouts owes.
pub fn Model.costs(self, group: Group) -> List<Int> {
  var costs = List.filled(group.workouts.size, 0), leftovers = List.filled(group.workouts.size, 0)
  for led in @led.filter(led => led.group == group.id).sorted_by(led => led.at) {
    meters = group.workouts.map(workout => workout.meters_of(led))
    rounded = meters.map(own => led.cost() * own / meters.sum())
    var waiting = List<Int>()
    for i, own in meters {
      costs[i] += rounded[i]
      if own > 0 { waiting.push(i) }
    }

    for _ in rounded.sum()..led.cost() {
      next = waiting.min_by(i => (leftovers[i], i)) else panic("there are enough to go round")
      costs[next] += 1
      leftovers[next] += 1
      waiting = waiting.filter(i => i != next)
    }
  }

  costs
}

// The times at which an answer changes with no request.
pub fn Model.deadlines(self) -> List<Int> {
  var times = @runs().map(run => run.at + ninety_days)
  for group in @groups {
    for rep in 1..=group.plan.reps.size {
      for point in group.plan.points(rep) { times.push(group.stretch(0, rep, point, point).at) }
    }
  }

  times
}
