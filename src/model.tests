// Runs generated mornings on the server, and holds its replies to a plain model of README.md's
// rules. The model uses none of the server's code, and counts time in milliseconds.
import json { Json }
import random
import server/scenarios { kill, start, TestClient, wait }
import ./scenes {
  claim_leg, coach, id_of, pacemaker, record_race, report, with_server, workout_json,
}

type Runner = Int where 0 <= it <= 1
type Pick = Int where 0 <= it <= 8

// The sessions are 3 x 1000 m, so a pick of 0 to 8 can name a pace, a lap or a stretch.
type Action =
  | post(pace: Pick, is_late: Bool)
  | withdraw(Pick)
  | race(Runner, laps: Pick, pace: Pick)
  | take_laps(Runner, group: Pick, first: Pick, to_the_end: Bool)
  | split(stretch: Pick, slowness: Pick)
  | recovery(Runner, Pick)
  | pass_minutes(Pick)
  | crash

// Mostly claims and splits, since those are what the rules are about.
fn draw(edit rng: random.Rng) -> Action {
  (runner, a, b, flag) = (rng.below(2), rng.below(9), rng.below(9), rng.below(2) == 0)
  match rng.below(30) {
    0..=2 => :post(a, flag)
    3 => :withdraw(a)
    4..=6 => :race(runner, a, b)
    7..=18 => :take_laps(runner, a, b, flag)
    19..=24 => :split(a, b)
    25..=27 => :recovery(runner, a)
    28 => :pass_minutes(a)
    else => :crash
  }
}

data ShownLeader is Json { stretch_id: Text }
data ShownPiece is Json { from: Int, to: Int, leader: ShownLeader? }
data ShownRep is Json { pace: Int, stretches: List<ShownPiece> }
data ShownWorkout is Json { id: Text }

data ShownGroup is Json {
  id: Text,
  starts_at: Moment,
  workouts: List<ShownWorkout>,
  reps: List<ShownRep>,
}

data ShownOffer is Json { rep: Int, from: Int, to: Int }
data ShownOffers is Json { group: Text, stretches: List<ShownOffer> }

data Timed { runner: Int, at: Int, meters: Int, millis: Int }

data Led {
  id: Text = "",
  group: Text,
  runner: Int,
  rep: Int,
  from: Int,
  to: Int,
  at: Int,
  pace: Int,
  millis: Int? = none,
}

data Model {
  targets: Map<Text, Int> = Map(),
  races: List<Timed> = [],
  led: List<Led> = [],
  recovery: List<Int> = [180, 180],
}

fn stretch_in(group: ShownGroup, runner: Int, rep: Int, from: Int, to: Int) -> Led {
  pace = group.reps[0].pace
  at = group.starts_at.ms() + (rep - 1) * (1_000 * pace + 90_000) + from * pace
  Led { group: group.id, runner, rep, from, to, at, pace }
}

fn Led.meters(self) -> Int { @to - @from }

fn Led.took_over(self, percent: Int) -> Bool {
  @millis is some(ms) and ms * 100 > @meters() * @pace * percent
}

fn Model.is_able(self, wanted: Led) -> Bool {
  splits = @led.filter_map(led => Timed {
    runner: led.runner,
    at: led.at,
    meters: led.meters(),
    millis: try led.millis,
  })

  (@races + splits).any(run => {
    is_overruled = @led.any(led => {
      led.runner == run.runner
        and led.at >= run.at
        and led.took_over(102)
        and led.meters() <= wanted.meters()
        and led.millis is some(ms)
        and ms > led.meters() * wanted.pace
    })

    run.runner == wanted.runner
      and run.meters >= wanted.meters()
      and run.millis <= run.meters * wanted.pace
      and not is_overruled
  })
}

fn Model.is_rested(self, wanted: Led, others: [Led]) -> Bool {
  others.filter(led => led.runner == wanted.runner).all(led => {
    (first, second) = if led.at < wanted.at { (led, wanted) } else { (wanted, led) }
    first.at + first.meters() * (first.pace + @recovery[wanted.runner]) <= second.at
  })
}

fn Model.allows(self, wanted: Led) -> Bool {
  is_taken = @led.any(led => {
    led.group == wanted.group
      and led.rep == wanted.rep
      and led.from < wanted.to
      and wanted.from < led.to
  })

  wanted.at > Clock.now().ms() and not is_taken and @is_able(wanted) and @is_rested(wanted, @led)
}

fn Model.drop_unfit(edit self) {
  var kept = List<Led>()
  for led in @led.sorted_by(led => led.at) {
    if led.at <= Clock.now().ms() or (@is_able(led) and @is_rested(led, kept)) { kept.push(led) }
  }

  @led = kept
}

fn Model.earned(self, runner: Int) -> Int {
  @led.filter(led => led.runner == runner).sum(led => {
    (millis, target) = (led.millis else return 0, led.meters() * led.pace)
    if (millis - target).abs() * 50 <= target { led.meters() / 10 } else { led.meters() / 20 }
  })
}

data Camp { ann: TestClient, runners: List<TestClient> }

fn Camp.groups(self) -> List<ShownGroup> {
  json.decode<List<ShownGroup>>(@ann.get("/groups?limit=50").json_at("items"))
}

fn Model.act(edit self, camp: Camp, action: Action) {
  match action {
    :post(pace, is_late) => {
      posted = camp.ann.post(
        "/workouts",
        workout_json(176 + 2 * pace, if is_late { "03:50" } else { "03:30" }),
      )
      if posted.status() == 201 { @targets[posted.text_at("id")] = 176 + 2 * pace }
    }
    :withdraw(pick) => if @targets.keys().get(pick) is some(id) {
      if camp.ann.delete("/workouts/{id}").status() == 204 { _ = @targets.swap_remove(id) }
      groups = camp.groups()
      @led.retain(led => groups.any(group => group.id == led.group))
    }
    :race(runner, laps, pace) => {
      (meters, seconds) = (200 * (laps + 1), (34 + pace / 2) * (laps + 1))
      expect record_race(camp.ann, camp.runners[runner], meters, seconds).status() == 201
      @races.push(Timed { runner, at: 0, meters, millis: seconds * 1_000 })
    }
    :take_laps(runner, pick, first, to_the_end) => {
      groups = camp.groups()
      if groups.is_empty() { return }
      (group, from) = (groups[pick % groups.size], first % 3 * 400)
      to = if to_the_end { 1_000 } else { min(from + 400, 1_000) }
      wanted = stretch_in(group, runner, first / 3 + 1, from, to)
      reply = claim_leg(camp.runners[runner], "/groups/{group.id}", wanted.rep, from, to)
      expect reply.status() == if @allows(wanted) { 201 } else { 409 }
      if reply.status() == 201 { @led.push(Led { ..wanted, id: reply.text_at("id") }) }
    }
    :split(pick, slowness) => if not @led.is_empty() {
      edit led = @led[pick % @led.size]
      seconds = led.meters() * (led.pace + 3 * slowness - 6) / 1_000
      status = report(camp.ann, "/groups/{led.group}/stretches/{led.id}", seconds).status()
      expect status == if led.at <= Clock.now().ms() { 200 } else { 409 }
      if status == 200 { led.millis = seconds * 1_000 }
    }
    :recovery(runner, pick) => {
      @recovery[runner] = 30 + 100 * pick
      body = json.object().put("seconds_per_km", @recovery[runner]).finish()
      expect camp.runners[runner].put("/me/recovery", body).status() == 200
    }
    :pass_minutes(minutes) => wait(1m * minutes)
    :crash => {
      kill()
      start([])
    }
  }

  @drop_unfit()
}

fn Model.compare(self, camp: Camp) {
  groups = camp.groups()
  expect groups.sum(group => group.workouts.size) == @targets.size
  for group in groups {
    for i, rep in group.reps {
      expect group.workouts.all(workout => (rep.pace - @targets[workout.id]).abs() <= 3)
      expect rep.stretches.sum(piece => piece.to - piece.from) == 1_000

      here =
        @led.filter(led => led.group == group.id and led.rep == i + 1).sorted_by(led => led.from)
      expect rep.stretches.filter_map(piece => piece.leader?.stretch_id) == here.map(led => led.id)
      expect here.all(led => led.pace == rep.pace)
    }
  }

  for runner, client in camp.runners {
    expect client.get("/pacemakers/{id_of(client)}").int_at("earned") == @earned(runner)
    for offers in json.decode<List<ShownOffers>>(client.get("/offers?limit=50").json_at("items")) {
      group = groups.first_where(group => group.id == offers.group) else panic("it's on the board")
      for offer in offers.stretches {
        expect @allows(stretch_in(group, runner, offer.rep, offer.from, offer.to))
      }
    }
  }
}

// Every morning begins with stretches that are claimed and under way, which chance seldom reaches.
const opening: List<Action> = [
  :post(2, false),
  :post(4, true),
  :race(0, 4, 4),
  :race(1, 2, 2),
  :take_laps(0, 0, 0, true),
  :take_laps(0, 1, 3, true),
  :take_laps(1, 0, 7, true),
  :pass_minutes(5),
]

test "the server agrees with a plain model of the rules" (seed: u32) with scenarios {
  set_time_limit(5m)
  with_server(() => {
    camp = Camp { ann: coach("ann"), runners: [pacemaker("kip"), pacemaker("tum")] }
    wait(18h + 26m + 30s)
    var model = Model {}, rng = random.new(seed)
    for action in opening { model.act(camp, action) }
    expect model.led.size == 3
    for _ in 0..80 {
      model.act(camp, draw(edit rng))
      model.compare(camp)
    }
  })
}
