// The owner's worked cases. They go on from each other, in one camp on one day.
import json { Json }
import time
import server/scenarios { Reply, TestClient, wait }
import ./plan { Rep }
import ./scenes { claim_leg, coach, pacemaker, record_race, refusal, report, with_server }

with scenarios

// On the day after the server starts.
fn at(clock: Str) -> Moment { time.parse("2027-03-02T{clock}Z") else panic("it's a time") }

fn wait_until(clock: Str) { wait(at(clock) - Clock.now()) }

fn raced(name: Str, ann: TestClient, meters: Int, seconds: Int) -> TestClient {
  client = pacemaker(name)
  expect record_race(ann, client, meters, seconds).status() == 201
  client
}

// Posts a workout at a place of its own, and returns the path of its group.
fn session(ann: TestClient, place: Str, starts_at: Moment, reps: List<Rep>) -> Text {
  workout = json.object()
    .put("athlete", "Faith")
    .put("place", place)
    .put("starts_at", starts_at)
    .put("reps", reps)
  "/groups/{ann.post("/workouts", workout.finish()).text_at("group.id")}"
}

// Returns the path of the stretch.
fn lead(runner: TestClient, group: Str, to: Int, from: Int = 0, rep: Int = 1) -> Text {
  "{group}/stretches/{claim_leg(runner, group, rep, from, to).text_at("id")}"
}

data Stretch is Json { id: Text, group: Text }

// The verdict, the pay, and the paths of the stretches that were released.
fn outcome(reply: Reply) -> (Text, Int, List<Text>) {
  released = json.decode<List<Stretch>>(reply.json_at("released"))
    .map(stretch => "/groups/{stretch.group}/stretches/{stretch.id}")
  (reply.text_at("stretch.verdict"), reply.int_at("stretch.pay"), released)
}

data Span is Json { from: Int, to: Int }
data Openings is Json { group: Text, stretches: List<Span> }

fn offered(runner: TestClient, group: Str) -> List<(Int, Int)> {
  json.decode<List<Openings>>(runner.get("/offers").json_at("items"))
    .filter(openings => "/groups/{openings.group}" == group)
    .flat_map(openings => openings.stretches.map(span => (span.from, span.to)))
}

const kilometer = Rep { meters: 1_000, pace: 200 }

fn late_finish_moves_recovery(ann: TestClient, kip: TestClient) {
  long =
    lead(kip, session(ann, "long", at("06:00:00"), [Rep { meters: 20_000, pace: 200 }]), 20_000)
  next = session(ann, "next", at("08:06:40"), [kilometer])
  second = lead(kip, next, 1_000)
  wait_until("07:20:00")
  expect outcome(report(ann, long, 4_600)) == ("too_slow", 1_000, [second])

  too_soon = session(ann, "too soon", at("08:16:39"), [kilometer])
  in_time = session(ann, "in time", at("08:16:40"), [kilometer])
  expect offered(kip, too_soon) == [(400, 1_000)]
  expect refusal(claim_leg(kip, too_soon, 1, 0, 1_000)) == "409 needs_recovery"
  expect offered(kip, in_time) == [(0, 1_000)]
  expect claim_leg(kip, in_time, 1, 0, 1_000).status() == 201

  wait_until("07:30:00")
  expect outcome(report(ann, long, 3_950)) == ("held", 2_000, [])
  expect ann.get(next).int_at("uncovered_meters") == 1_000
  expect offered(kip, next) == [(0, 1_000)]
  expect offered(kip, session(ann, "early", at("08:06:39"), [kilometer])) == [(400, 1_000)]
}

fn own_group_keeps_its_timetable(ann: TestClient, tum: TestClient) {
  rep = Rep { meters: 1_000, pace: 180, rest_seconds: 180 }
  group = session(ann, "repeats", at("08:00:00"), [rep, rep])
  first = lead(tum, group, 1_000)
  expect claim_leg(tum, group, 2, 0, 1_000).text_at("starts_at") == "2027-03-02T08:06:00.000Z"
  wait_until("08:04:00")
  expect outcome(report(ann, first, 183)) == ("held", 100, [])
  expect ann.get(group).int_at("claimed_meters") == 2_000
}

test "a day at the camp goes as the owner's cases say" {
  with_server(() => {
    ann = coach("ann")
    (kip, tum) = (raced("kip", ann, 21_000, 3_990), raced("tum", ann, 10_000, 1_710))
    late_finish_moves_recovery(ann, kip)
    own_group_keeps_its_timetable(ann, tum)
  })
}
