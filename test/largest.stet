// Runs the built server on the largest group that its limits allow: 30 workouts of 100 reps, and
// 1,000 stretches, claimed by pacemakers who have 1,000 results each. Then kills it, reads the
// group back, and shrinks it to one rep.
//
// It's started in an empty folder, with the program's path in PROGRAM and its address in URL.
import exec
import json { Json }
import settings
import web

data Login is Json { name: Text, password: Text }
data Session is Json { token: Text }
data Enrollment is Json { name: Text, role: Text, shillings_per_km: Int? = none }
data Saved is Json { id: Text }
data Race is Json { run_at: Moment, meters: Int, seconds: Int }
data Rep is Json { meters: Int, pace: Int, rest_seconds: Int }

data Workout is Json {
  athlete: Text,
  place: Text,
  starts_at: Moment,
  relief_every_meters: Int,
  reps: List<Rep>,
}

data Leg is Json { rep: Int, from: Int, to: Int }
data Member is Json { id: Text, cost: Int }

data Group is Json {
  id: Text,
  claimed_meters: Int,
  uncovered_meters: Int,
  cost: Int,
  workouts: List<Member>,
}

data Posted is Json { group: Group }
data Openings is Json { stretches: List<Leg> }
data Offers is Json { items: List<Openings> }

const password = "a long password"

fn start_server() -> exec.Child {
  program = settings.program("PROGRAM") else panic("PROGRAM isn't set")
  options = exec.Start {
    output: :pipe,
    env: [
      exec.Variable { name: "MANAGER_NAME", value: "manager" },
      exec.Variable { name: "MANAGER_PASSWORD", value: password },
    ],
    overrides: exec.any_environment(),
  }

  :started(server) = exec.start(program, options) else panic("the server didn't start")
  if Exec.stream(server, :output)?.next() is none { panic("the server didn't say that it's ready") }
  server
}

fn sign_in(path: Url, name: Str) -> web.Client {
  url = settings.url("URL") else panic("URL isn't set")
  var client = web.Client { site: web.site(url) }
  token = client.post_json<Session>(path, json.encode(Login { name, password })).token
  client.auth = web.bearer_from_secret(copy token, url)
  client
}

fn fit_pacemaker(name: Str, manager: web.Client, coach: web.Client) -> web.Client {
  client = sign_in("/join", name)
  enrollment = Enrollment { name, role: "pacemaker", shillings_per_km: 100 }
  id = manager.post_json<Saved>("/people", json.encode(enrollment)).id

  // Only the last result is fast enough, so every search goes through them all.
  for i in 1..=1_000 {
    race = Race {
      run_at: Clock.now() - 24h,
      meters: 100,
      seconds: if i == 1_000 { 15 } else { 30 },
    }

    _ = coach.post_json<Saved>("/pacemakers/{id}/results", json.encode(race))
  }

  client
}

fn withdraw(coach: web.Client, workout: Member) {
  _ = coach.request("/workouts/{workout.id}", web.Request { method: "DELETE" })
}

fn main() {
  var server = start_server()
  (manager, coach) = (sign_in("/login", "manager"), sign_in("/join", "ann"))
  _ = manager.post_json<Saved>("/people", json.encode(Enrollment { name: "ann", role: "coach" }))
  runners = [fit_pacemaker("kip", manager, coach), fit_pacemaker("tum", manager, coach)]

  workout = Workout {
    athlete: "a".repeat(200),
    place: "p".repeat(200),
    starts_at: Clock.now() + 24h,
    relief_every_meters: 100,
    reps: List.filled(100, Rep { meters: 1_000, pace: 180, rest_seconds: 60 }),
  }

  var id = ""
  for _ in 0..30 {
    id = coach.post_json<Posted>("/workouts", json.encode(workout)).group.id
  }

  legs = runners[0].get_json<Offers>("/offers").items[0].stretches
  if legs.size != 1_000 { panic("every 100 m should be on offer") }
  for i, leg in legs {
    _ = runners[i % 2].post_json<Saved>("/groups/{id}/stretches", json.encode(leg))
  }

  _ = exec.stop(server, :kill, 0s)
  server = start_server()
  group = coach.get_json<Group>("/groups/{id}")
  if group.workouts.size != 30 or group.claimed_meters != 100_000 or group.uncovered_meters != 0 {
    panic("the group isn't as it was saved")
  }

  // Each stretch costs 10 shillings, which is less than one each, so they're all left over.
  costs = group.workouts.map(member => member.cost)
  if group.cost != 10_000 or costs != List.filled(10, 334) + List.filled(20, 333) {
    panic("the workouts should share the bill, to within a shilling")
  }

  withdraw(coach, group.workouts[0])
  short = Workout { ..workout, reps: [workout.reps[0]] }
  _ = coach.post_json<Posted>("/workouts", json.encode(short))
  for long in group.workouts[1..] { withdraw(coach, long) }
  left = coach.get_json<Group>("/groups/{id}")
  if left.workouts.size != 1 or left.claimed_meters != 1_000 or left.uncovered_meters != 0 {
    panic("the group should have just its first rep, and that rep's stretches")
  }

  if left.cost != 100 {
    panic("the group should cost just what's left of its stretches")
  }

  if exec.stop(server, :term, 10s) is not :exited(0) { panic("the server didn't stop cleanly") }
}
