// Tests of the whole server: failures, every route as every kind of caller, and generated requests.
import tasks
import server/access_test { Customer }
import server/request_search
import server/scenarios { Reply, TestClient, wait }
import ./scenes {
  at, claim_leg, coach, fit_pacemaker, id_of, join, kilometers, lead_rep, log_in, pacemaker, post,
  record_race, report, report_drop_out, restart_as, wait_until, with_server, with_server_as,
}

with scenarios

fn claim_once(runner: TestClient, group: Str, rep: Int) -> Reply {
  claim_leg(runner.with_header("idempotency-key", "rep-{rep}"), group, rep, 0, 400)
}

// `simulate` runs this many times, with a crash, a power loss or a bad disk at each write in turn.
test "whatever fails, an acknowledged claim is kept and a retry gets the same stretch" {
  with_server(() => {
    ann = coach("ann")
    (kip, group) = (fit_pacemaker("kip", ann), post(ann, kilometers(3)).group())
    replies = simulate(() => tasks.map_index(3, i => claim_once(kip, group, i + 1)))
    for i, reply in replies {
      if reply.end is :status(201) { expect ann.get(group).contains(reply.text_at("id")) }
      expect claim_once(kip, group, i + 1).status() == 201
    }

    expect ann.get(group).int_at("claimed_meters") == 1_200
  })
}

test "an idempotency key is remembered for a day" {
  with_server(() => {
    ann = coach("ann").with_header("idempotency-key", "faith")
    next_week = at("06:00", "2027-03-09")
    first = post(ann, kilometers(3), next_week).reply
    wait(24h - 1m)
    expect post(ann, kilometers(3), next_week).reply.body == first.body
    wait(2m)
    expect post(ann, kilometers(3), next_week).reply.int_at("group.workouts.size") == 2
  })
}

test "whatever fails, a slow split and the release that it causes are saved together" {
  with_server(() => {
    ann = coach("ann")
    (kip, group) = (fit_pacemaker("kip", ann), post(ann, kilometers(3)).group())
    (first, _, path) =
      (lead_rep(kip, group, 1), lead_rep(kip, group, 3), "/pacemakers/{id_of(kip)}")
    wait_until("06:01")
    reply = simulate(() => report(ann, first, 190))
    pay = (ann.get(path).int_at("earned"), ann.get(path).int_at("pending"))
    expect pay == (50, 0) or (pay == (0, 200) and reply.end is not :status(200))
  })
}

fn with_replaced_manager(scene: fn()) {
  with_server_as("former", () => {
    restart_as("manager")
    scene()
  })
}

// A coach, a pacemaker and one who has left, with a workout that's under way. Every write is sent
// once, so that the tests below have a working request to copy.
fn set_up(name: Str) -> Customer {
  (manager, boss) = (log_in("manager"), coach("{name}-coach"))
  (runner, spare) = (fit_pacemaker("{name}-runner", boss), pacemaker("{name}-spare"))
  _ = runner.put("/me/recovery", `{"seconds_per_km":60}`)
  _ = boss.delete(post(boss, kilometers(3, 240)).workout())
  _ = boss.delete(
    "/pacemakers/{id_of(runner)}/results/{record_race(boss, runner, 400, 60).text_at("id")}"
  )

  group = post(boss, kilometers(3), Clock.now() + 10s, place: name).group()
  _ = runner.delete(lead_rep(runner, group, 2))
  (first, _) = (lead_rep(runner, group, 1), lead_rep(runner, group, 3))
  wait(20s)
  expect boss.put("{first}/split", `{"seconds":180,"dropped_out":false}`).status() == 200
  expect report_drop_out(boss, first).status() == 200
  _ = record_race(boss, spare, 5_000, 900)
  _ = lead_rep(spare, group, 2)
  tomorrow = post(boss, kilometers(3, 200), place: name)
  _ = lead_rep(runner, tomorrow.group(), 1)
  expect manager.delete("/people/{id_of(spare)}").status() == 200
  Customer {
    people: [boss, runner],
    staff: [manager],
    refused: [
      (boss, "POST DELETE /people/*"),
      (boss, "POST /groups/:id/stretches"),
      (runner, "POST DELETE /people/* /workouts/* /pacemakers/*"),
      (runner, "PUT /groups/*"),
      (spare, "/* except /join /login /logout /healthz /me"),
      (join("{name}-stranger"), "/* except /join /login /logout /healthz"),
      (log_in("former"), "/* except /join /login /logout /healthz"),
    ],
  }
}

// The camp shares one board, so this is about roles and strangers. The tests in scenes/ say
// what one coach or pacemaker may do to another.
test "each route refuses the roles that it isn't for" {
  set_time_limit(5m)
  access_test.run(with_replaced_manager, set_up, [:shared("/*")])
}

test "no sequence of requests breaks a rule, panics or gets a 500" (seed: request_search.Seed) {
  set_time_limit(5m)
  request_search.run(with_replaced_manager, seed, set_up)
}
