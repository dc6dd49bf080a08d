// Recording and removing races and time trials.
import json { Json }
import tasks
import server/scenarios { TestClient }
import ../replies { pages, record_of }
import ../scenes {
  at, Camp, claim_leg, coach, id_of, kilometers, lead_rep, new_camp, pacemaker, post, record_race,
  refusal, with_server,
}

with scenarios

test "a coach records a result and removes it" {
  with_server(() => {
    (ann, kip) = (coach("ann"), pacemaker("kip"))
    path = "/pacemakers/{id_of(kip)}/results"
    id = ann.post(path, `{"run_at":"2027-02-20T07:00:00Z","meters":1500,"seconds":228.45}`)
      .text_at("id")
    expect kip.get(path).json_at("items.0.seconds") == "228.45"
    expect kip.get("{path}?since=2027-02-21T00:00:00Z").int_at("items.size") == 0
    expect ann.delete("{path}/{id}").status() == 200
    expect ann.delete("{path}/{id}").status() == 404
    expect ann.get(path).int_at("items.size") == 0
  })
}

test "a result has to be a pacemaker's, in the past, and believable" {
  with_server(() => {
    (ann, kip) = (coach("ann"), pacemaker("kip"))
    expect record_race(ann, ann, 1_000, 180).status() == 404
    expect record_race(ann, kip, 1_000, 18).text_at("field") == "seconds"
    expect record_race(ann, kip, 1_000, 180, run_at: at("07:00")).text_at("field") == "run_at"
  })
}

test "a pacemaker can't record results, or read another's" {
  with_server(() => {
    (kip, tum) = (pacemaker("kip"), pacemaker("tum"))
    expect refusal(record_race(kip, kip, 1_000, 180)) == "403 not_a_coach"
    expect refusal(tum.get("/pacemakers/{id_of(kip)}/results")) == "403 not_yours"
  })
}

test "removing a result uncovers the stretches that rested on it" {
  with_server(() => {
    (ann, kip) = (coach("ann"), pacemaker("kip"))
    result = record_race(ann, kip, 1_000, 180).text_at("id")
    group = post(ann, kilometers(3)).group()
    _ = (lead_rep(kip, group, 1), lead_rep(kip, group, 3))
    expect ann.delete("/pacemakers/{id_of(kip)}/results/{result}").int_at("released.size") == 2
    expect ann.get(group).int_at("uncovered_meters") == 3_000
  })
}

test "a claim doesn't outlast a result that's removed at the same time" {
  with_server(() => {
    (ann, kip) = (coach("ann"), pacemaker("kip"))
    result = record_race(ann, kip, 1_000, 180).text_at("id")
    group = post(ann, kilometers(3)).group()
    path = "/pacemakers/{id_of(kip)}/results/{result}"
    (claimed, removed) = simulate(
      only: [],
      () => tasks.all(() => claim_leg(kip, group, 1, 0, 400), () => ann.delete(path)),
    )
    expect claimed.status() == if removed.int_at("released.size") == 1 { 201 } else { 409 }
    expect ann.get(group).int_at("claimed_meters") == 0
  })
}

test "a pacemaker may have 1,000 results" {
  with_server(() => {
    (ann, kip, tum) = (coach("ann"), pacemaker("kip"), pacemaker("tum"))
    for _ in 0..1_000 { expect record_race(ann, kip, 1_000, 180).status() == 201 }
    expect refusal(record_race(ann, kip, 1_000, 180)) == "409 over_quota"
    expect record_race(ann, tum, 1_000, 180).status() == 201
  })
}

data Race is Json { meters: Int }

fn distances_by_page(runner: TestClient, query: Str) -> List<List<Int>> {
  pages<Race>(runner, "/pacemakers/{id_of(runner)}/results?{query}")
    .map(page => page.map(race => race.meters))
}

test "the last result to be recorded is listed first, and each counts up to its own distance" {
  with_server(() => {
    Camp { ann, kip, .. } = new_camp()
    expect record_race(ann, kip, 5_000, 840, Clock.now() - 2 * 24h).status() == 201
    expect record_race(ann, kip, 1_500, 230, Clock.now() - 10 * 24h).status() == 201
    expect distances_by_page(kip, "limit=2") == [[1_500, 5_000], [21_000]]
    expect distances_by_page(kip, "since={Clock.now() - 8 * 24h}") == [[5_000, 21_000]]
    expect record_of(kip).ability.map(best => (best.meters, best.pace)) == [
      (200, 154),
      (400, 154),
      (1_000, 154),
      (2_000, 168),
      (5_000, 168),
      (10_000, 170),
      (20_000, 170),
    ]
  })
}
