// The owner's worked cases that each start in a new camp.
import json { Json }
import time
import server/scenarios { Reply, TestClient, wait }
import ./plan { Meters, Rep, Rest }
import ./scenes {
  claim_leg, coach, id_of, log_in, pacemaker, record_race, refusal, report, with_server,
}

with scenarios

data Camp {
  manager: TestClient,
  ann: TestClient,
  bob: TestClient,
  kip: TestClient,
  tum: TestClient,
  eli: TestClient,
}

fn in_new_camp(scene: fn(Camp)) {
  with_server(() => {
    camp = Camp {
      manager: log_in("manager"),
      ann: coach("ann"),
      bob: coach("bob"),
      kip: pacemaker("kip"),
      tum: pacemaker("tum"),
      eli: pacemaker("eli"),
    }

    tums_rate = `{"name":"tum","role":"pacemaker","shillings_per_km":125}`
    expect camp.manager.post("/people", tums_rate).status() == 200
    expect record_race(camp.ann, camp.kip, 21_000, 3_570).status() == 201
    expect record_race(camp.ann, camp.tum, 21_000, 3_570).status() == 201
    expect record_race(camp.ann, camp.eli, 10_000, 1_800).status() == 201
    scene(camp)
  })
}

// On the day after the server starts.
fn at(clock: Str) -> Moment { time.parse("2027-03-02T{clock}Z") else panic("it's a time") }

fn wait_until(clock: Str) { wait(at(clock) - Clock.now()) }

// Posts a workout at 180 s per km, and returns the path of its group.
fn post(
  client: TestClient,
  distances: [Meters],
  rest_seconds: Rest = 0,
  place: Str = "Kamariny",
  clock: Str = "06:00:00",
) -> Text {
  workout = json.object()
    .put("athlete", "Faith")
    .put("place", place)
    .put("starts_at", at(clock))
    .put("reps", distances.map(meters => Rep { meters, pace: 180, rest_seconds }))
  "/groups/{client.post("/workouts", workout.finish()).text_at("group.id")}"
}

// Returns the path of the stretch.
fn lead(runner: TestClient, group: Str, to: Int, from: Int = 0, rep: Int = 1) -> Text {
  "{group}/stretches/{claim_leg(runner, group, rep, from, to).text_at("id")}"
}

fn verdict_and_pay(reply: Reply) -> (Text, Int) {
  (reply.text_at("stretch.verdict"), reply.int_at("stretch.pay"))
}

data Ability is Json { meters: Int, pace: Int }
data Record is Json { ability: List<Ability>, earned: Int, pending: Int }

fn record_of(runner: TestClient) -> Record {
  json.decode<Record>(runner.get("/pacemakers/{id_of(runner)}").body)
}

test "a split under 80% of its target is refused, and changes nothing" {
  in_new_camp(camp => {
    Camp { ann, eli, .. } = camp
    stretch = lead(eli, post(ann, [10_000]), 10_000)
    wait_until("06:31:00")
    too_slow = report(ann, stretch, 24_001)
    for body in [`{"seconds":1080}`, `{"seconds":1439.99}`] {
      reply = ann.put("{stretch}/split", body)
      expect reply.status() == 400 and refusal(reply) == refusal(too_slow)
      expect reply.text_at("field") == "seconds"
      expect reply.text_at("message") == too_slow.text_at("message")
    }

    ability = [200, 400, 1_000, 2_000, 5_000, 10_000].map(meters => Ability { meters, pace: 180 })
    expect record_of(eli) == Record { ability, earned: 0, pending: 1_000 }

    expect verdict_and_pay(report(ann, stretch, 1_440)) == ("too_fast", 500)
    expect verdict_and_pay(report(ann, stretch, 1_800)) == ("held", 1_000)
    expect report(ann, stretch, 864).status() == 400
    expect record_of(eli) == Record { ability, earned: 1_000, pending: 0 }
  })
}

test "a started stretch is in the charge of those whose athletes run it to its end" {
  in_new_camp(camp => {
    Camp { manager, ann, bob, kip, tum, .. } = camp
    group = post(ann, [10_000])
    expect post(bob, [4_800]) == group
    (kips, cleared) = (lead(kip, group, 400), lead(tum, group, to: 10_000, from: 400))
    wait_until("05:00:00")
    expect bob.delete(cleared).status() == 204
    tums = lead(tum, group, to: 10_000, from: 400)

    wait_until("06:31:00")
    expect refusal(bob.delete(tums)) == "403 not_yours"
    expect refusal(report(bob, tums, 1_728)) == "403 not_yours"
    expect verdict_and_pay(report(ann, tums, 1_728)) == ("held", 1_200)
    expect refusal(bob.put("{tums}/split", `{"dropped_out":true}`)) == "403 not_yours"
    expect record_of(tum).earned == 1_200
    expect verdict_and_pay(report(bob, kips, 72)) == ("held", 40)

    expect manager.delete("/people/{id_of(ann)}").status() == 200
    expect refusal(report(ann, tums, 1_730)) == "403 not_enrolled"
    expect refusal(ann.delete(tums)) == "403 not_enrolled"
    expect report(manager, tums, 1_730).status() == 200
  })
}
