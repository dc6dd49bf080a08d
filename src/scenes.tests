// Helpers for the tests that run the real server on a simulated network, disk and clock.
import server/scenarios { Reply, TestClient, anonymous, as_user }
import ./main

// The server starts on Monday 2027-03-01, just after 09:00 UTC.
pub fn with_server(scene: fn()) {
  settings: List<Text> = ["MANAGER_NAME=manager", "MANAGER_PASSWORD=manager password"]
  scenarios.run(main.main, settings: settings, scene)
}

fn send_password(path: Str, name: Str) -> TestClient {
  as_user(name).with_login(anonymous().post(path, "name={name}&password={name}+password", :form))
}

pub fn join(name: Str) -> TestClient { send_password("/join", name) }
pub fn log_in(name: Str) -> TestClient { send_password("/login", name) }

// The status and the error code, as in "409 taken".
pub fn refusal(reply: Reply) -> Text { "{reply.status()} {reply.text_at("error")}" }
