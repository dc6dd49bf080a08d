import server/scenarios { TestClient, wait }
import ./scenes {
  coach, fit_pacemaker, id_of, lead_rep, log_in, post_at, report, restart_as, with_server,
}

with scenarios

// Ann's workout has started, and Kip leads its first rep.
data Camp { ann: TestClient, record: Text, workout: Text, stretch: Text }

fn new_camp() -> Camp {
  ann = coach("ann")
  (kip, posted) = (fit_pacemaker("kip", ann), post_at(ann, 180))
  stretch = lead_rep(kip, "/groups/{posted.text_at("group.id")}", 1)
  wait(19h)
  workout = "/workouts/{posted.text_at("id")}"
  Camp { ann, record: "/pacemakers/{id_of(kip)}", workout, stretch }
}

// The statuses for what a coach may do too, and then for what only a manager may.
fn Camp.rights(self, client: TestClient) -> List<Int> {
  [
    client.get("/groups").status(),
    client.get(@record).status(),
    client.post("/people", `{"name":"kip","role":"pacemaker","shillings_per_km":1}`).status(),
    report(client, @stretch, 180).status(),
    client.delete(@stretch).status(),
    client.delete(@workout).status(),
  ]
}

const manager_rights: List<Int> = [200, 200, 200, 200, 409, 409]
const coach_rights: List<Int> = [200, 200, 403, 403, 403, 403]
const no_rights = List.filled(6, 403)

const names: List<Text> = ["", "manager", "grace", "Grace", "hope@camp.example", "ann"]

data Start { name: Int, enrolls_manager_as_coach: Bool } where 0 <= name < names.size
type Starts = List<Start> where it.size <= 8

test "after any starts, the last account that one made is the only manager" (starts: Starts) {
  with_server(() => {
    camp = new_camp()
    var managers: List<(Text, TestClient)> = [("manager", log_in("manager"))]
    var coaches = Set<Text>()
    for Start { name: at, enrolls_manager_as_coach } in starts {
      (last, last_client) = managers[managers.size - 1]
      if enrolls_manager_as_coach {
        enrollment = `{"name":"NAME","role":"coach"}`.replace("NAME", last)
        expect last_client.post("/people", enrollment).status() == 200
        coaches.add(last)
      }

      name = names[at]
      restart_as(name)
      if name is not "" | "ann" and not managers.any(had => had.0.equals_no_case_ascii(name)) {
        managers.push((name, log_in(name)))
      }

      for i, (had, old_token) in managers {
        rights = if i == managers.size - 1 {
          manager_rights
        } else if coaches.has(had) {
          coach_rights
        } else {
          no_rights
        }

        expect camp.rights(old_token) == rights and camp.rights(log_in(had)) == rights
      }

      expect camp.ann.post("/people", `{"name":"ann","role":"coach"}`).status() == 403
    }
  })
}

test "what a replaced manager did stands, but they can't have its reply again" {
  with_server(() => {
    (camp, repeating) = (new_camp(), log_in("manager").with_header("idempotency-key", "split"))
    expect report(repeating, camp.stretch, 180).int_at("stretch.pay") == 100
    restart_as("grace")
    expect not report(repeating, camp.stretch, 180).contains("pay")
    expect camp.ann.get(camp.record).int_at("earned") == 100
  })
}

test "whatever fails in a start, the camp has one manager" {
  with_server(() => {
    (camp, old_token) = (new_camp(), log_in("manager"))
    simulate(() => restart_as("grace"))
    restart_as("grace")
    expect camp.rights(old_token) == no_rights and camp.rights(log_in("grace")) == manager_rights
  })
}
