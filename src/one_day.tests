// The owner's worked cases. They go on from each other, in one camp on one day.
import json { Json }
import time
import server/scenarios { Reply, TestClient, wait }
import ./plan { Rep }
import ./scenes {
  claim_leg, coach, id_of, log_in, pacemaker, record_race, refusal, report, restart_as, with_server,
}

with scenarios

// On the day after the server starts.
fn at(clock: Str) -> Moment { time.parse("2027-03-02T{clock}Z") else panic("it's a time") }

fn wait_until(clock: Str) { wait(at(clock) - Clock.now()) }

fn raced(name: Str, ann: TestClient, meters: Int, seconds: Int) -> TestClient {
  client = pacemaker(name)
  expect record_race(ann, client, meters, seconds).status() == 201
  client
}

// Posts a workout at a place of its own, and returns the path of its group.
fn session(ann: TestClient, place: Str, starts_at: Moment, reps: List<Rep>) -> Text {
  workout = json.object()
    .put("athlete", "Faith")
    .put("place", place)
    .put("starts_at", starts_at)
    .put("reps", reps)
  "/groups/{ann.post("/workouts", workout.finish()).text_at("group.id")}"
}

// Returns the path of the stretch.
fn lead(runner: TestClient, group: Str, to: Int, from: Int = 0, rep: Int = 1) -> Text {
  "{group}/stretches/{claim_leg(runner, group, rep, from, to).text_at("id")}"
}

data Stretch is Json { id: Text, group: Text }

// The verdict, the pay, and the paths of the stretches that were released.
fn outcome(reply: Reply) -> (Text, Int, List<Text>) {
  released = json.decode<List<Stretch>>(reply.json_at("released"))
    .map(stretch => "/groups/{stretch.group}/stretches/{stretch.id}")
  (reply.text_at("stretch.verdict"), reply.int_at("stretch.pay"), released)
}

data Span is Json { from: Int, to: Int }
data Openings is Json { group: Text, stretches: List<Span> }

fn offered(runner: TestClient, group: Str) -> List<(Int, Int)> {
  json.decode<List<Openings>>(runner.get("/offers").json_at("items"))
    .filter(openings => "/groups/{openings.group}" == group)
    .flat_map(openings => openings.stretches.map(span => (span.from, span.to)))
}

const kilometer = Rep { meters: 1_000, pace: 200 }

fn late_finish_moves_recovery(ann: TestClient, kip: TestClient) {
  long =
    lead(kip, session(ann, "long", at("06:00:00"), [Rep { meters: 20_000, pace: 200 }]), 20_000)
  next = session(ann, "next", at("08:06:40"), [kilometer])
  second = lead(kip, next, 1_000)
  wait_until("07:20:00")
  expect outcome(report(ann, long, 4_600)) == ("too_slow", 1_000, [second])

  too_soon = session(ann, "too soon", at("08:16:39"), [kilometer])
  in_time = session(ann, "in time", at("08:16:40"), [kilometer])
  expect offered(kip, too_soon) == [(400, 1_000)]
  expect refusal(claim_leg(kip, too_soon, 1, 0, 1_000)) == "409 needs_recovery"
  expect offered(kip, in_time) == [(0, 1_000)]
  expect claim_leg(kip, in_time, 1, 0, 1_000).status() == 201

  wait_until("07:30:00")
  expect outcome(report(ann, long, 3_950)) == ("held", 2_000, [])
  expect ann.get(next).int_at("uncovered_meters") == 1_000
  expect offered(kip, next) == [(0, 1_000)]
  expect offered(kip, session(ann, "early", at("08:06:39"), [kilometer])) == [(400, 1_000)]
}

fn own_group_keeps_its_timetable(ann: TestClient, tum: TestClient) {
  rep = Rep { meters: 1_000, pace: 180, rest_seconds: 180 }
  group = session(ann, "repeats", at("08:00:00"), [rep, rep])
  first = lead(tum, group, 1_000)
  expect claim_leg(tum, group, 2, 0, 1_000).text_at("starts_at") == "2027-03-02T08:06:00.000Z"
  wait_until("08:04:00")
  expect outcome(report(ann, first, 183)) == ("held", 100, [])
  expect ann.get(group).int_at("claimed_meters") == 2_000
}

data Ability is Json { meters: Int, pace: Int }

// Their paces at 200, 400, 1,000, 2,000, 5,000 and 10,000 m.
fn ability(runner: TestClient) -> List<Int> {
  json.decode<List<Ability>>(runner.get("/pacemakers/{id_of(runner)}").json_at("ability"))
    .map(best => best.pace)
}

const easy_5_km = Rep { meters: 5_000, pace: 240 }

fn misjudged_jog_spares_a_far_faster_run(ann: TestClient) {
  ron = raced("ron", ann, 10_000, 1_710)
  jog = lead(ron, session(ann, "jog", at("09:00:00"), [easy_5_km]), 5_000)
  hard = session(ann, "hard", at("09:00:00") + 24h, [Rep { meters: 5_000, pace: 180 }])
  tomorrow = lead(ron, hard, 5_000)
  wait_until("09:30:00")
  for seconds in [1_230, 1_320] {
    expect outcome(report(ann, jog, seconds)) == ("too_slow", 250, [])
    expect ability(ron) == List.filled(6, 171)
  }

  expect outcome(report(ann, jog, 1_321)) == ("too_slow", 250, [tomorrow])
  expect ability(ron) == [171, 171, 171, 171, 265, 265]
}

fn far_faster_is_compared_exactly(ann: TestClient) {
  (eli, sam) = (raced("eli", ann, 10_000, 2_100), raced("sam", ann, 10_000, 2_101))
  jogs = [
    lead(eli, session(ann, "eli's", at("10:00:00"), [easy_5_km]), 5_000),
    lead(sam, session(ann, "sam's", at("10:00:00"), [easy_5_km]), 5_000),
  ]

  expect ability(eli)[5] == 210 and ability(sam)[5] == 211
  wait_until("10:30:00")
  for jog in jogs {
    expect outcome(report(ann, jog, 1_230)) == ("too_slow", 250, [])
  }

  expect ability(eli)[5] == 210 and ability(sam)[5] == 246
}

fn stopwatch_error_counts_against_nothing(ann: TestClient, tum: TestClient) {
  mile = session(ann, "mile", at("11:00:00"), [Rep { meters: 1_609, pace: 180 }])
  scrap = lead(tum, mile, to: 1_609, from: 1_600)
  wait_until("11:10:00")
  for body in [`{"seconds":1.7}`, `{"seconds":5}`] {
    expect ann.put("{scrap}/split", body).text_at("stretch.verdict") == "too_slow"
    expect ability(tum) == List.filled(6, 171)
  }

  short = lead(tum, session(ann, "short", at("12:00:00"), [Rep { meters: 200, pace: 180 }]), 200)
  wait_until("12:01:00")
  expect report(ann, short, 37).text_at("stretch.verdict") == "too_slow"
  expect ability(tum) == List.filled(6, 171)
  expect ann.put("{short}/split", `{"seconds":37.01}`).status() == 200
  expect ability(tum) == List.filled(6, 186)
}

// What they get when they set Kip's rate, and when they read his pay.
fn statuses(client: TestClient, kip: TestClient) -> (Int, Int) {
  enrolled = client.post("/people", `{"name":"kip","role":"pacemaker","shillings_per_km":1}`)
  (enrolled.status(), client.get("/pacemakers/{id_of(kip)}").status())
}

fn replaced_manager_loses_the_keys(kip: TestClient) {
  old_token = log_in("manager")
  for name in ["grace", "manager", ""] {
    restart_as(name)
    expect statuses(old_token, kip) == (403, 403)
    expect statuses(log_in("manager"), kip) == (403, 403)
    expect statuses(log_in("grace"), kip) == (200, 200)
  }
}

test "a day at the camp goes as the owner's cases say" {
  with_server(() => {
    ann = coach("ann")
    (kip, tum) = (raced("kip", ann, 21_000, 3_990), raced("tum", ann, 10_000, 1_710))
    late_finish_moves_recovery(ann, kip)
    own_group_keeps_its_timetable(ann, tum)
    misjudged_jog_spares_a_far_faster_run(ann)
    far_faster_is_compared_exactly(ann)
    stopwatch_error_counts_against_nothing(ann, tum)
    replaced_manager_loses_the_keys(kip)
  })
}
