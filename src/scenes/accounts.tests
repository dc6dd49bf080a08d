// Logging in and out.
import server/scenarios
import ../scenes { coach, log_in, restart_as, with_server }

with scenarios

test "logging out ends just that token, and it stays ended after a restart" {
  with_server(() => {
    (joined, logged_in) = (coach("ann"), log_in("ann"))
    expect joined.post("/logout", "").status() == 204
    expect joined.get("/groups").status() == 401 and logged_in.get("/groups").status() == 200
    restart_as("manager")
    expect joined.get("/groups").status() == 401 and logged_in.get("/groups").status() == 200
  })
}
