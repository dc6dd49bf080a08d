// What people do in a scene, which is a test that runs the real server on a simulated network, disk
// and clock. replies.tests reads what they're told, and scenes/ has a file of scenes for each rule.
import json { Json }
import time
import server/scenarios { Reply, TestClient, anonymous, as_user, move_clock, start, wait }
import ./main

// The server starts on Monday 2027-03-01, just after 09:00 UTC.
const tomorrow = "2027-03-02"

// A time in UTC, such as "06:04" or "06:04:30".
pub fn at(clock: Str, date: Str = tomorrow) -> Moment {
  seconds = if clock.count(":") == 1 { ":00" } else { "" }
  time.parse("{date}T{clock}{seconds}Z") else panic("it's a date and a time")
}

pub fn wait_until(clock: Str, date: Str = tomorrow) {
  expect Clock.now() <= at(clock, date)
  wait(at(clock, date) - Clock.now())
}

pub fn set_clock_back_to(clock: Str) {
  expect at(clock) < Clock.now()
  move_clock(at(clock) - Clock.now())
}

pub fn with_server(scene: fn()) { with_server_as("manager", scene) }

pub fn manager_settings(name: Str) -> List<Text> {
  ["MANAGER_NAME={name}", "MANAGER_PASSWORD={name} password"]
}

pub fn with_server_as(name: Str, scene: fn()) {
  scenarios.run(main.main, settings: manager_settings(name), scene)
}

// Restarts the server with this MANAGER_NAME, where "" is none.
pub fn restart_as(name: Str) { start(manager_settings(name)) }

fn send_password(path: Str, name: Str) -> TestClient {
  as_user(name).with_login(anonymous().post(path, "name={name}&password={name}+password", :form))
}

pub fn join(name: Str) -> TestClient { send_password("/join", name) }
pub fn log_in(name: Str) -> TestClient { send_password("/login", name) }

// The status and the error code, as in "409 taken".
pub fn refusal(reply: Reply) -> Text { "{reply.status()} {reply.text_at("error")}" }

pub fn enroll_coach(manager: TestClient, name: Str) -> Reply {
  manager.post("/people", json.object().put("name", name).put("role", "coach").finish())
}

// This also enrolls them as a pacemaker, if they aren't one.
pub fn set_rate(manager: TestClient, name: Str, rate: Int) -> Reply {
  enrollment =
    json.object().put("name", name).put("role", "pacemaker").put("shillings_per_km", rate)
  manager.post("/people", enrollment.finish())
}

pub fn coach(name: Str) -> TestClient {
  client = join(name)
  expect enroll_coach(log_in("manager"), name).status() == 200
  client
}

pub fn pacemaker(name: Str, rate: Int = 100) -> TestClient {
  client = join(name)
  expect set_rate(log_in("manager"), name, rate).status() == 200
  client
}

pub fn id_of(client: TestClient) -> Text { client.get("/me").text_at("id") }

const last_week = at("07:00", "2027-02-22")

pub fn record_race(
  coach: TestClient,
  runner: TestClient,
  meters: Int,
  seconds: Int,
  run_at: Moment = last_week,
) -> Reply {
  race = json.object().put("run_at", run_at).put("meters", meters).put("seconds", seconds)
  coach.post("/pacemakers/{id_of(runner)}/results", race.finish())
}

// A pacemaker who ran a race last week. Unless you say otherwise, that was 5 km at 180 s per km.
pub fn fit_pacemaker(
  name: Str,
  coach: TestClient,
  meters: Int = 5_000,
  seconds: Int = 900,
  rate: Int = 100,
) -> TestClient {
  client = pacemaker(name, rate)
  expect record_race(coach, client, meters, seconds).status() == 201
  client
}

pub data Camp {
  manager: TestClient,
  ann: TestClient,
  bob: TestClient,
  kip: TestClient,
  tum: TestClient,
  eli: TestClient,
}

// Ann and Bob are coaches. Kip and Tum can hold 170 s per km for 21 km, and Eli 180 for 10 km.
pub fn new_camp() -> Camp {
  ann = coach("ann")
  Camp {
    manager: log_in("manager"),
    ann,
    bob: coach("bob"),
    kip: fit_pacemaker("kip", ann, 21_000, 3_570),
    tum: fit_pacemaker("tum", ann, 21_000, 3_570, rate: 125),
    eli: fit_pacemaker("eli", ann, 10_000, 1_800),
  }
}

// These have no limits, so that a scene can send what the server should refuse. A none isn't sent.
pub data Rep is Json { meters: Int, pace: Int, rest_seconds: Int? = none }
pub data Leeway is Json { pace: Int, rest_seconds: Int, start_minutes: Int }

data NewWorkout is Json {
  athlete: Text,
  place: Text,
  starts_at: Moment,
  relief_every_meters: Int?,
  reps: List<Rep>,
  leeway: Leeway?,
}

pub fn over(distances: [Int], pace: Int = 180, rest_seconds: Int? = none) -> List<Rep> {
  distances.map(meters => Rep { meters, pace, rest_seconds })
}

// At 180 s per km with 90 s of rest, the first three start after 0:00, 4:30 and 9:00 minutes.
pub fn kilometers(count: Size, pace: Int = 180, rest_seconds: Int = 90) -> List<Rep> {
  over(List.filled(count, 1_000), pace, rest_seconds)
}

pub data Posted { reply: Reply }

// These return paths.
pub fn Posted.workout(self) -> Text { "/workouts/{@reply.text_at("id")}" }
pub fn Posted.group(self) -> Text { "/groups/{@reply.text_at("group.id")}" }

const usual_start = at("06:00")

// Unless you say otherwise, the workout is for 06:00 tomorrow, with relief every 400 m.
pub fn post(
  coach: TestClient,
  reps: [Rep],
  starts_at: Moment = usual_start,
  place: Str = "Kamariny",
  athlete: Str = "Faith",
  relief_every_meters: Int? = none,
  leeway: Leeway? = none,
) -> Posted {
  workout = NewWorkout { athlete, place, starts_at, relief_every_meters, reps, leeway }
  Posted { reply: coach.post("/workouts", json.encode(workout)) }
}

// Posts a workout at a place that's named after its start, and returns the path of its group.
pub fn group_elsewhere(coach: TestClient, reps: [Rep], starts_at: Moment) -> Text {
  post(coach, reps, starts_at, place: "The track for {starts_at}").group()
}

pub fn post_long_run(coach: TestClient, meters: Int, athlete: Str = "Faith") -> Posted {
  post(coach, over([meters], 210), athlete: athlete, relief_every_meters: 5_000)
}

// Posts 8 x 1,000 m at 180, and 12 x 1,000 m at 184 with longer rests. Returns their group's path.
pub fn eight_and_twelve_kilometers(eight: TestClient, twelve: TestClient) -> Text {
  group = post(eight, kilometers(8, 180)).group()
  expect post(twelve, kilometers(12, 184, rest_seconds: 100), athlete: "Joy").group() == group
  group
}

pub fn claim_leg(runner: TestClient, group: Str, rep: Int, from: Int, to: Int) -> Reply {
  runner.post(
    "{group}/stretches",
    json.object().put("rep", rep).put("from", from).put("to", to).finish(),
  )
}

// Claims a leg that should be given, and returns the path of the stretch.
pub fn lead(runner: TestClient, group: Str, rep: Int, from: Int, to: Int) -> Text {
  "{group}/stretches/{claim_leg(runner, group, rep, from, to).text_at("id")}"
}

// The same, for the whole of a 1,000 m rep.
pub fn lead_rep(runner: TestClient, group: Str, rep: Int) -> Text {
  lead(runner, group, rep, 0, 1_000)
}

pub fn report(coach: TestClient, stretch: Str, seconds: Int) -> Reply {
  coach.put("{stretch}/split", json.object().put("seconds", seconds).finish())
}

pub fn report_drop_out(coach: TestClient, stretch: Str) -> Reply {
  coach.put("{stretch}/split", `{"dropped_out":true}`)
}
