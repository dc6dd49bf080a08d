// The owner's worked cases for workouts of different lengths. They go on from each other, in one
// camp.
import json { Json }
import time
import server/scenarios { TestClient, wait }
import ./plan { Meters, Pace, Rep, Rest }
import ./scenes {
  claim_leg, coach, id_of, lead_rep, pacemaker, record_race, refusal, report, with_server,
}

with scenarios

data Camp { ann: TestClient, bob: TestClient, kip: TestClient, tum: TestClient }
data Session { place: Text, starts_at: Moment, relief_every: Int = 400 }

// On the day after the server starts.
fn at(clock: Str) -> Moment { time.parse("2027-03-02T{clock}Z") else panic("it's a time") }

fn kamariny() -> Session { Session { place: "Kamariny", starts_at: at("06:00:00") } }

fn reps(distances: [Meters], pace: Pace, rest_seconds: Rest = 0) -> List<Rep> {
  distances.map(meters => Rep { meters, pace, rest_seconds })
}

fn kilometers(count: Size, pace: Pace, rest_seconds: Rest = 90) -> List<Rep> {
  reps(List.filled(count, 1_000), pace, rest_seconds)
}

// The paths of a workout and of its group.
data Posted { workout: Text, group: Text }

fn Session.post(self, client: TestClient, wanted: List<Rep>, athlete: Str = "Chebet") -> Posted {
  body = json.object()
    .put("athlete", athlete)
    .put("place", @place)
    .put("starts_at", @starts_at)
    .put("relief_every_meters", @relief_every)
    .put("reps", wanted)
  reply = client.post("/workouts", body.finish())
  Posted {
    workout: "/workouts/{reply.text_at("id")}",
    group: "/groups/{reply.text_at("group.id")}",
  }
}

data Totals is Json { meters: Int, claimed_meters: Int, uncovered_meters: Int }
data Shown is Json { meters: Int, uncovered_meters: Int, reps: List<Rep>, workouts: List<Totals> }

fn Camp.show(self, group: Str) -> Shown { json.decode<Shown>(@ann.get(group).body) }

fn Shown.paces(self) -> List<Int> { @reps.map(rep => rep.pace) }

fn Shown.totals(self) -> List<(Int, Int, Int)> {
  @workouts.map(own => (own.meters, own.claimed_meters, own.uncovered_meters))
}

data Leg is Json { rep: Int, from: Int, to: Int, starts_at: Moment }
data Openings is Json { group: Text, stretches: List<Leg> }

// The group's stretches in one of the client's lists, or none if the group isn't in it.
fn listed(client: TestClient, path: Str, group: Str) -> List<Leg>? {
  json.decode<List<Openings>>(client.get(path).json_at("items"))
    .first_where(openings => "/groups/{openings.group}" == group)?.stretches
}

fn spans(client: TestClient, path: Str, group: Str) -> List<(Int, Int, Int)> {
  legs = listed(client, path, group) else panic("the group is listed")
  legs.map(leg => (leg.rep, leg.from, leg.to))
}

fn whole_reps(numbers: [Int]) -> List<(Int, Int, Int)> { numbers.map(rep => (rep, 0, 1_000)) }

fn stretches_of(runner: TestClient) -> Text {
  runner.get("/pacemakers/{id_of(runner)}/stretches").body
}

fn pending(runner: TestClient) -> Int {
  runner.get("/pacemakers/{id_of(runner)}").int_at("pending")
}

// Returns the path of the group.
fn Camp.eight_and_twelve_share(self) -> Text {
  group = kamariny().post(@ann, kilometers(8, 180), "Faith").group
  expect kamariny().post(@bob, kilometers(12, 184, 100), "Joy").group == group
  shown = @show(group)
  expect shown.meters == 12_000 and shown.paces() == List.filled(8, 182) + List.filled(4, 184)
  expect shown.reps[..11].map(rep => Int(rep.rest_seconds))
    == List.filled(7, 90) + List.filled(4, 100)
  expect listed(@bob, "/uncovered", group).map(legs => legs[8].starts_at) == some(at("06:36:26"))
  group
}

// Returns the path of Tum's stretch.
fn Camp.coaches_see_their_own_part(self, group: Str) -> Text {
  (_, ninth) = (lead_rep(@kip, group, 1), lead_rep(@tum, group, 9))
  expect @show(group).totals() == [(8_000, 1_000, 7_000), (12_000, 2_000, 10_000)]
  expect spans(@ann, "/uncovered", group) == whole_reps([2, 3, 4, 5, 6, 7, 8])
  expect spans(@bob, "/uncovered", group) == whole_reps([2, 3, 4, 5, 6, 7, 8, 10, 11, 12])
  expect refusal(@ann.delete(ninth)) == "403 not_yours"
  ninth
}

// Returns the path of Kip's new stretch.
fn Camp.fourteen_extend_the_group(self, group: Str) -> Text {
  (before, tums) = (@show(group), stretches_of(@tum))
  expect kamariny().post(@ann, kilometers(14, 183), "Mercy").group == group
  shown = @show(group)
  expect shown.meters == 14_000 and shown.paces() == before.paces() + [183, 183]
  expect shown.reps[11].rest_seconds == 90
  expect stretches_of(@tum) == tums and tums.contains("T06:36:26.000Z")

  claimed = claim_leg(@kip, group, 13, 0, 1_000)
  expect claimed.text_at("starts_at") == "2027-03-02T06:55:12.000Z"
  "{group}/stretches/{claimed.text_at("id")}"
}

fn Camp.company_comes_before_pace(self, first: Str) {
  second = kamariny().post(@bob, kilometers(10, 180)).group
  expect second != first
  expect kamariny().post(@bob, kilometers(8, 180)).group == second
  expect kamariny().post(@bob, kilometers(12, 181)).group == first
}

// Returns the longest workout.
fn Camp.long_runs_share(self) -> Posted {
  moiben = Session { place: "Moiben", starts_at: at("06:00:00") + 24h, relief_every: 5_000 }
  group = moiben.post(@ann, reps([25_000], 210)).group
  long = moiben.post(@bob, reps([35_000], 210))
  expect long.group == group and @show(group).meters == 35_000
  expect moiben.post(@bob, reps([27_000], 210)).group != group

  expect claim_leg(@kip, group, 1, 0, 20_000).status() == 201
  expect claim_leg(@tum, group, 1, 20_000, 30_000).status() == 201
  expect @show(group).totals() == [(25_000, 25_000, 0), (35_000, 30_000, 5_000)]
  expect listed(@ann, "/uncovered", group) is none
  long
}

fn Camp.long_run_shrinks(self, long: Posted) {
  kips = stretches_of(@kip)
  expect pending(@tum) == 1_100
  expect @bob.delete(long.workout).status() == 204
  shown = @show(long.group)
  expect shown.meters == 25_000 and shown.uncovered_meters == 5_000
  expect stretches_of(@kip) == kips
  expect pending(@tum) == 100
  expect spans(@tum, "/offers", long.group) == [(1, 20_000, 25_000)]
}

fn Camp.last_rep_may_be_shorter(self) {
  tambach = Session { place: "Tambach", starts_at: at("06:00:00") + 48h }
  group = tambach.post(@ann, reps([1_000, 800], 170, 60)).group
  long = tambach.post(@bob, kilometers(3, 174, 60))
  expect long.group == group and @show(group).paces() == [172, 172, 174]
  expect spans(@ann, "/uncovered", group) == [(1, 0, 1_000), (2, 0, 800)]

  second = tambach.post(@bob, reps([1_000, 900], 172, 60)).group
  third = tambach.post(@bob, reps([1_000, 2_000], 172, 60)).group
  expect second != group and third != group and third != second

  _ = lead_rep(@kip, group, 3)
  expect @bob.delete(long.workout).status() == 204
  shown = @show(group)
  expect shown.reps == reps([1_000, 800], 170, 60) and shown.uncovered_meters == 1_800
}

fn Camp.splits_come_from_those_who_ran(self, ninth: Str, thirteenth: Str) {
  wait(at("07:00:00") - Clock.now())
  expect refusal(report(@bob, thirteenth, 183)) == "403 not_yours"
  reported = report(@ann, thirteenth, 183)
  expect reported.status() == 200 and reported.text_at("stretch.verdict") == "held"
  expect reported.int_at("stretch.pay") == 100
  expect report(@bob, ninth, 184).status() == 200
}

test "workouts of different lengths share as the owner's cases say" {
  with_server(() => {
    camp = Camp {
      ann: coach("ann"),
      bob: coach("bob"),
      kip: pacemaker("kip"),
      tum: pacemaker("tum"),
    }

    for runner in [camp.kip, camp.tum] {
      expect record_race(camp.ann, runner, 21_000, 3_570).status() == 201
    }

    group = camp.eight_and_twelve_share()
    ninth = camp.coaches_see_their_own_part(group)
    thirteenth = camp.fourteen_extend_the_group(group)
    camp.company_comes_before_pace(group)
    camp.long_run_shrinks(camp.long_runs_share())
    camp.last_rep_may_be_shorter()
    camp.splits_come_from_those_who_ran(ninth, thirteenth)
  })
}
