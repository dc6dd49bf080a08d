// Helpers for the tests that run the real server on a simulated network, disk and clock.
import json
import server/scenarios { Reply, TestClient, anonymous, as_user, start }
import ./main

// The server starts on Monday 2027-03-01, just after 09:00 UTC.
pub fn with_server(scene: fn()) { with_server_as("manager", scene) }

pub fn manager_settings(name: Str) -> List<Text> {
  ["MANAGER_NAME={name}", "MANAGER_PASSWORD={name} password"]
}

pub fn with_server_as(name: Str, scene: fn()) {
  scenarios.run(main.main, settings: manager_settings(name), scene)
}

// Restarts the server with this MANAGER_NAME, where "" is none.
pub fn restart_as(name: Str) { start(manager_settings(name)) }

fn send_password(path: Str, name: Str) -> TestClient {
  as_user(name).with_login(anonymous().post(path, "name={name}&password={name}+password", :form))
}

pub fn join(name: Str) -> TestClient { send_password("/join", name) }
pub fn log_in(name: Str) -> TestClient { send_password("/login", name) }

// The status and the error code, as in "409 taken".
pub fn refusal(reply: Reply) -> Text { "{reply.status()} {reply.text_at("error")}" }

fn enroll(enrollment: Str) {
  expect log_in("manager").post("/people", enrollment).status() == 200
}

pub fn coach(name: Str) -> TestClient {
  client = join(name)
  enroll(json.object().put("name", name).put("role", "coach").finish())
  client
}

// They're paid 100 shillings a kilometer.
pub fn pacemaker(name: Str) -> TestClient {
  client = join(name)
  enroll(
    json.object().put("name", name).put("role", "pacemaker").put("shillings_per_km", 100).finish()
  )
  client
}

// Reps of 1000 m with 90 s of rest, on the day after the server starts. `start` is in UTC.
pub fn workout_json(pace: Int, start: Str = "03:30", reps: Size = 3) -> Text {
  rep = json.object().put("meters", 1_000).put("pace", pace).put("rest_seconds", 90).finish()
  `{"athlete":"Faith","place":"Kamariny","starts_at":"2027-03-02TSTART:00Z","reps":[REPS]}`
    .replace("START", start)
    .replace("REPS", List.filled(reps, rep).join(","))
}

pub fn post_at(coach: TestClient, pace: Int) -> Reply {
  coach.post("/workouts", workout_json(pace))
}

pub fn id_of(client: TestClient) -> Text { client.get("/me").text_at("id") }

// A race that was run a few days before the server started.
pub fn record_race(coach: TestClient, runner: TestClient, meters: Int, seconds: Int) -> Reply {
  race = json.object()
    .put("run_at", "2027-02-20T07:00:00Z")
    .put("meters", meters)
    .put("seconds", seconds)
  coach.post("/pacemakers/{id_of(runner)}/results", race.finish())
}

// A pacemaker who has just run 5 km at 180 s per km.
pub fn fit_pacemaker(name: Str, coach: TestClient) -> TestClient {
  client = pacemaker(name)
  expect record_race(coach, client, 5_000, 900).status() == 201
  client
}

// Posts a workout, and returns the path of its group.
pub fn group_at(coach: TestClient, pace: Int) -> Text {
  "/groups/{post_at(coach, pace).text_at("group.id")}"
}

pub fn claim_leg(runner: TestClient, group: Str, rep: Int, from: Int, to: Int) -> Reply {
  runner.post(
    "{group}/stretches",
    json.object().put("rep", rep).put("from", from).put("to", to).finish(),
  )
}

// Claims a whole rep, and returns the path of the stretch.
pub fn lead_rep(runner: TestClient, group: Str, rep: Int) -> Text {
  "{group}/stretches/{claim_leg(runner, group, rep, 0, 1_000).text_at("id")}"
}

pub fn report(coach: TestClient, stretch: Str, seconds: Int) -> Reply {
  coach.put("{stretch}/split", json.object().put("seconds", seconds).finish())
}
