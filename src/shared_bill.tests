// The owner's worked cases for what each athlete's pacing costs. They go on from each other, in one
// camp.
import json { Json }
import time
import server/scenarios { Reply, TestClient, wait }
import ./plan { Meters, Pace, Rep }
import ./scenes { claim_leg, coach, lead_rep, log_in, pacemaker, record_race, report, with_server }

with scenarios

data Camp {
  manager: TestClient,
  ann: TestClient,
  bob: TestClient,
  kip: TestClient,
  tum: TestClient,
}

data Session { place: Text, starts_at: Moment, relief_every: Int, pace: Pace }

// On the day after the server starts.
fn at(clock: Str) -> Moment { time.parse("2027-03-02T{clock}Z") else panic("it's a time") }

fn Session.post(self, client: TestClient, athlete: Str, distances: [Meters]) -> Reply {
  body = json.object()
    .put("athlete", athlete)
    .put("place", @place)
    .put("starts_at", @starts_at)
    .put("relief_every_meters", @relief_every)
    .put("reps", distances.map(meters => Rep { meters, pace: @pace, rest_seconds: 90 }))
  client.post("/workouts", body.finish())
}

data Share is Json { athlete: Text, cost: Int }
data Bill is Json { cost: Int, workouts: List<Share> }

fn bill(group_json: Str) -> Text {
  Bill { cost, workouts } = json.decode<Bill>(group_json)
  shares = workouts.map(share => "{share.athlete} {share.cost}").join(", ")
  "{shares}; group {cost}"
}

fn Camp.set_rate(self, name: Str, rate: Int) {
  enrollment =
    json.object().put("name", name).put("role", "pacemaker").put("shillings_per_km", rate)
  expect @manager.post("/people", enrollment.finish()).status() == 200
}

fn Camp.intervals_at_kamariny(self) {
  session = Session { place: "Kamariny", starts_at: at("06:00:00"), relief_every: 400, pace: 180 }
  faith = session.post(@ann, "Faith", [1_000, 1_000])
  joy = session.post(@bob, "Joy", List.filled(4, 1_000))
  expect bill(joy.json_at("group")) == "Faith 0, Joy 0; group 0"

  group = "/groups/{joy.text_at("group.id")}"
  (first, third) = (lead_rep(@kip, group, 1), lead_rep(@tum, group, 3))
  expect bill(@ann.get(group).body) == "Faith 50, Joy 175; group 225"

  mercy = session.post(@ann, "Mercy", [1_000, 1_000, 400])
  expect bill(mercy.json_at("group")) == "Faith 34, Joy 123, Mercy 68; group 225"

  @set_rate("kip", 200)
  fourth = lead_rep(@kip, group, 4)
  expect bill(@manager.get("/groups").json_at("items.0"))
    == "Faith 34, Joy 323, Mercy 68; group 425"

  expect @ann.delete("/workouts/{faith.text_at("id")}").status() == 204
  expect bill(@bob.get(group).body) == "Joy 340, Mercy 85; group 425"

  wait(at("07:00:00") - Clock.now())
  expect report(@bob, third, 190).int_at("stretch.pay") == 63
  expect bill(@ann.get(group).body) == "Joy 295, Mercy 68; group 363"

  expect @bob.put("{first}/split", `{"dropped_out":true}`).status() == 200
  expect @bob.delete(fourth).status() == 204
  expect report(@bob, third, 180).status() == 200
  expect bill(@bob.get(group).body) == "Joy 90, Mercy 35; group 125"
}

fn Camp.long_runs_at_moiben(self) {
  session = Session {
    place: "Moiben",
    starts_at: at("06:00:00") + 24h,
    relief_every: 5_000,
    pace: 210,
  }

  group = "/groups/{session.post(@ann, "Faith", [25_000]).text_at("group.id")}"
  joy = session.post(@bob, "Joy", [35_000])
  expect claim_leg(@kip, group, 1, 0, 20_000).status() == 201
  expect claim_leg(@tum, group, 1, 20_000, 30_000).status() == 201
  expect bill(@ann.get(group).body) == "Faith 2417, Joy 2833; group 5250"

  expect @bob.delete("/workouts/{joy.text_at("id")}").status() == 204
  expect bill(@ann.get(group).body) == "Faith 4000; group 4000"
}

test "athletes share the bill as the owner's cases say" {
  with_server(() => {
    camp = Camp {
      manager: log_in("manager"),
      ann: coach("ann"),
      bob: coach("bob"),
      kip: pacemaker("kip"),
      tum: pacemaker("tum"),
    }

    camp.set_rate("tum", 125)
    for runner in [camp.kip, camp.tum] {
      expect record_race(camp.ann, runner, 21_000, 3_570).status() == 201
    }

    camp.intervals_at_kamariny()
    camp.long_runs_at_moiben()
  })
}
