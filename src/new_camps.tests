// The owner's worked cases that each start in a new camp.
import json { Json }
import time
import server/scenarios { Reply, TestClient, wait }
import ./plan { Meters, Rep, Rest }
import ./scenes {
  claim_leg, coach, id_of, log_in, pacemaker, record_race, refusal, report, with_server,
}

with scenarios

data Camp {
  manager: TestClient,
  ann: TestClient,
  bob: TestClient,
  kip: TestClient,
  tum: TestClient,
  eli: TestClient,
}

fn in_new_camp(scene: fn(Camp)) {
  with_server(() => {
    camp = Camp {
      manager: log_in("manager"),
      ann: coach("ann"),
      bob: coach("bob"),
      kip: pacemaker("kip"),
      tum: pacemaker("tum"),
      eli: pacemaker("eli"),
    }

    tums_rate = `{"name":"tum","role":"pacemaker","shillings_per_km":125}`
    expect camp.manager.post("/people", tums_rate).status() == 200
    expect record_race(camp.ann, camp.kip, 21_000, 3_570).status() == 201
    expect record_race(camp.ann, camp.tum, 21_000, 3_570).status() == 201
    expect record_race(camp.ann, camp.eli, 10_000, 1_800).status() == 201
    scene(camp)
  })
}

// On the day after the server starts.
fn at(clock: Str) -> Moment { time.parse("2027-03-02T{clock}Z") else panic("it's a time") }

fn wait_until(clock: Str) { wait(at(clock) - Clock.now()) }

// Posts a workout at 180 s per km, and returns the path of its group.
fn post(
  client: TestClient,
  distances: [Meters],
  rest_seconds: Rest = 0,
  place: Str = "Kamariny",
  clock: Str = "06:00:00",
) -> Text {
  workout = json.object()
    .put("athlete", "Faith")
    .put("place", place)
    .put("starts_at", at(clock))
    .put("reps", distances.map(meters => Rep { meters, pace: 180, rest_seconds }))
  "/groups/{client.post("/workouts", workout.finish()).text_at("group.id")}"
}

// Returns the path of the stretch.
fn lead(runner: TestClient, group: Str, to: Int, from: Int = 0, rep: Int = 1) -> Text {
  "{group}/stretches/{claim_leg(runner, group, rep, from, to).text_at("id")}"
}

fn verdict_and_pay(reply: Reply) -> (Text, Int) {
  (reply.text_at("stretch.verdict"), reply.int_at("stretch.pay"))
}

data Ability is Json { meters: Int, pace: Int }
data Record is Json { ability: List<Ability>, earned: Int, pending: Int }

fn record_of(runner: TestClient) -> Record {
  json.decode<Record>(runner.get("/pacemakers/{id_of(runner)}").body)
}

test "a split under 80% of its target is refused, and changes nothing" {
  in_new_camp(camp => {
    Camp { ann, eli, .. } = camp
    stretch = lead(eli, post(ann, [10_000]), 10_000)
    wait_until("06:31:00")
    too_slow = report(ann, stretch, 24_001)
    for body in [`{"seconds":1080}`, `{"seconds":1439.99}`] {
      reply = ann.put("{stretch}/split", body)
      expect reply.status() == 400 and refusal(reply) == refusal(too_slow)
      expect reply.text_at("field") == "seconds"
      expect reply.text_at("message") == too_slow.text_at("message")
    }

    ability = [200, 400, 1_000, 2_000, 5_000, 10_000].map(meters => Ability { meters, pace: 180 })
    expect record_of(eli) == Record { ability, earned: 0, pending: 1_000 }

    expect verdict_and_pay(report(ann, stretch, 1_440)) == ("too_fast", 500)
    expect verdict_and_pay(report(ann, stretch, 1_800)) == ("held", 1_000)
    expect report(ann, stretch, 864).status() == 400
    expect record_of(eli) == Record { ability, earned: 1_000, pending: 0 }
  })
}

test "a started stretch is in the charge of those whose athletes run it to its end" {
  in_new_camp(camp => {
    Camp { manager, ann, bob, kip, tum, .. } = camp
    group = post(ann, [10_000])
    expect post(bob, [4_800]) == group
    (kips, cleared) = (lead(kip, group, 400), lead(tum, group, to: 10_000, from: 400))
    wait_until("05:00:00")
    expect bob.delete(cleared).status() == 204
    tums = lead(tum, group, to: 10_000, from: 400)

    wait_until("06:31:00")
    expect refusal(bob.delete(tums)) == "403 not_yours"
    expect refusal(report(bob, tums, 1_728)) == "403 not_yours"
    expect verdict_and_pay(report(ann, tums, 1_728)) == ("held", 1_200)
    expect refusal(bob.put("{tums}/split", `{"dropped_out":true}`)) == "403 not_yours"
    expect record_of(tum).earned == 1_200
    expect verdict_and_pay(report(bob, kips, 72)) == ("held", 40)

    expect manager.delete("/people/{id_of(ann)}").status() == 200
    expect refusal(report(ann, tums, 1_730)) == "403 not_enrolled"
    expect refusal(ann.delete(tums)) == "403 not_enrolled"
    expect report(manager, tums, 1_730).status() == 200
  })
}

// 400 m at a place of its own.
fn lap_elsewhere(ann: TestClient, clock: Str) -> Text {
  post(ann, [400], place: clock, clock: clock)
}

data Stretch is Json { id: Text, group: Text }

// The paths of the stretches that a report released.
fn released(reply: Reply) -> List<Text> {
  json.decode<List<Stretch>>(reply.json_at("released"))
    .map(stretch => "/groups/{stretch.group}/stretches/{stretch.id}")
}

data Offer is Json { rep: Int }
data Offers is Json { group: Text, stretches: List<Offer> }

fn offered_reps(runner: TestClient, group: Str) -> List<Int> {
  json.decode<List<Offers>>(runner.get("/offers").json_at("items"))
    .filter(offers => "/groups/{offers.group}" == group)
    .flat_map(offers => offers.stretches.map(offer => offer.rep))
}

fn expect_rested_from(ann: TestClient, runner: TestClient, too_soon: Str, in_time: Str) {
  (refused, given) = (lap_elsewhere(ann, too_soon), lap_elsewhere(ann, in_time))
  expect offered_reps(runner, refused).is_empty() and offered_reps(runner, given) == [1]
  expect refusal(claim_leg(runner, refused, 1, 0, 400)) == "409 needs_recovery"
  expect claim_leg(runner, given, 1, 0, 400).status() == 201
}

test "a delay carries to the next rep, and releases what's then too close in another group" {
  in_new_camp(camp => {
    Camp { ann, kip, .. } = camp
    group = post(ann, [1_000, 400], rest_seconds: 180)
    (first, _) = (lead(kip, group, 1_000), lead(kip, group, 400, rep: 2))
    elsewhere = lead(kip, lap_elsewhere(ann, "06:08:24"), 400)
    wait_until("06:04:30")
    expect released(report(ann, first, 240)) == [elsewhere]

    kept = kip.get("/pacemakers/{id_of(kip)}/stretches")
    expect kept.text_at("items.0.stretches.1.starts_at") == "2027-03-02T06:06:00.000Z"
    expect_rested_from(ann, kip, "06:09:23", "06:09:24")
  })
}

test "a delay carries to a rep that's claimed after the stretch in another group" {
  in_new_camp(camp => {
    Camp { ann, tum, .. } = camp
    group = post(ann, [1_000, 400], rest_seconds: 180)
    (first, _) = (lead(tum, group, 1_000), lead(tum, lap_elsewhere(ann, "06:08:24"), 400))
    wait_until("06:04:30")
    expect released(report(ann, first, 240)).is_empty()
    expect offered_reps(tum, group).is_empty()
    expect refusal(claim_leg(tum, group, 2, 0, 400)) == "409 needs_recovery"

    expect report(ann, first, 180).status() == 200
    expect offered_reps(tum, group) == [2]
    expect claim_leg(tum, group, 2, 0, 400).status() == 201
  })
}

test "delays add up, and a fast split takes nothing off" {
  in_new_camp(camp => {
    Camp { ann, kip, .. } = camp
    group = post(ann, List.filled(4, 400), rest_seconds: 120)
    laps = List.filled_by(4, i => lead(kip, group, 400, rep: i + 1))
    wait_until("06:08:00")
    for i, seconds in [73, 70, 73] { expect released(report(ann, laps[i], seconds)).is_empty() }

    kept = kip.get("/pacemakers/{id_of(kip)}/stretches")
    expect kept.text_at("items.0.stretches.3.starts_at") == "2027-03-02T06:09:36.000Z"
    expect_rested_from(ann, kip, "06:12:01", "06:12:02")
  })
}

data Share is Json { cost: Int }

// What each athlete owes, in the order that they were posted.
fn costs(coach: TestClient, group: Str) -> List<Int> {
  json.decode<List<Share>>(coach.get(group).json_at("workouts")).map(share => share.cost)
}

test "thirty athletes who run the same laps owe the same, to within a shilling" {
  in_new_camp(camp => {
    Camp { ann, kip, .. } = camp
    laps = List.filled(25, Meters(400))
    group = post(ann, laps, rest_seconds: 90)
    for _ in 1..30 { expect post(ann, laps, rest_seconds: 90) == group }
    for rep in 1..=25 { _ = lead(kip, group, 400, rep: rep) }
    expect ann.get(group).int_at("cost") == 1_000
    expect costs(ann, group) == List.filled(10, 34) + List.filled(20, 33)
  })
}

test "leftover shillings go round in running order, whatever order the stretches were claimed in" {
  in_new_camp(camp => {
    Camp { ann, bob, tum, .. } = camp
    group = post(ann, [1_000, 1_000], rest_seconds: 180)
    for client in [bob, ann] {
      expect post(client, List.filled(4, 1_000), rest_seconds: 180) == group
    }

    for (rep, owed) in [
      (4, [0, 63, 62]),
      (3, [0, 125, 125]),
      (2, [42, 167, 166]),
      (1, [84, 208, 208]),
    ] {
      _ = lead(tum, group, 1_000, rep: rep)
      expect costs(ann, group) == owed[..]
    }
  })
}

test "a curly apostrophe or extra white space doesn't make another place, but other punctuation does" {
  in_new_camp(camp => {
    Camp { ann, bob, .. } = camp
    group = post(ann, [1_000], place: "St Patrick’s")
    for place in ["St Patrick's", "ST  PATRICK'S", "St\u{a0}Patrick‘s"] {
      expect post(bob, [1_000], place: place) == group
    }

    expect ann.get(group).int_at("workouts.size") == 4
    expect ann.get(group).text_at("place") == "St Patrick’s"
    for place in ["St. Patrick's", "StPatrick's"] { _ = post(bob, [1_000], place: place) }
    expect ann.get("/groups").int_at("items.size") == 3
  })
}
