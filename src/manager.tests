import server/scenarios { kill, run_command, TestClient }
import ./main
import ./scenes {
  coach, enroll_coach, fit_pacemaker, id_of, kilometers, lead_rep, log_in, manager_settings,
  pacemaker, post, record_race, refusal, report, restart_as, set_rate, wait_until, with_server,
}
import ./state { Person, Terms }

with scenarios

// What a manager has rights over: the paths of Kip's record, of Ann's workout, which has started,
// and of his stretch in it.
data Board { ann: TestClient, record: Text, workout: Text, stretch: Text }

fn started_board() -> Board {
  ann = coach("ann")
  (kip, posted) = (fit_pacemaker("kip", ann), post(ann, kilometers(3)))
  stretch = lead_rep(kip, posted.group(), 1)
  wait_until("06:30")
  Board { ann, record: "/pacemakers/{id_of(kip)}", workout: posted.workout(), stretch }
}

// The statuses for what a coach may do too, and then for what only a manager may.
fn Board.rights(self, client: TestClient) -> List<Int> {
  [
    client.get("/groups").status(),
    client.get(@record).status(),
    set_rate(client, "kip", 1).status(),
    report(client, @stretch, 180).status(),
    client.delete(@stretch).status(),
    client.delete(@workout).status(),
  ]
}

const manager_rights: List<Int> = [200, 200, 200, 200, 409, 409]
const coach_rights: List<Int> = [200, 200, 403, 403, 403, 403]
const no_rights = List.filled(6, 403)

const names: List<Text> = ["", "manager", "grace", "Grace", "hope@camp.example", "ann"]

data Start { name: Int, enrolls_manager_as_coach: Bool } where 0 <= name < names.size
type Starts = List<Start> where it.size <= 8

test "after any starts, the last account that one made is the only manager" (starts: Starts) {
  with_server(() => {
    board = started_board()
    var managers: List<(Text, TestClient)> = [("manager", log_in("manager"))]
    var coaches = Set<Text>()
    for Start { name: at, enrolls_manager_as_coach } in starts {
      (last, last_client) = managers[managers.size - 1]
      if enrolls_manager_as_coach {
        expect enroll_coach(last_client, last).status() == 200
        coaches.add(last)
      }

      name = names[at]
      restart_as(name)
      if name is not "" | "ann" and not managers.any(had => had.0.equals_no_case_ascii(name)) {
        managers.push((name, log_in(name)))
      }

      for i, (had, old_token) in managers {
        rights = if i == managers.size - 1 {
          manager_rights
        } else if coaches.has(had) {
          coach_rights
        } else {
          no_rights
        }

        expect board.rights(old_token) == rights and board.rights(log_in(had)) == rights
      }

      expect enroll_coach(board.ann, "ann").status() == 403
    }
  })
}

// What they get when they set Kip's rate, and when they read his pay.
fn statuses(client: TestClient, kip: TestClient) -> (Int, Int) {
  (set_rate(client, "kip", 1).status(), client.get("/pacemakers/{id_of(kip)}").status())
}

test "a replaced manager stays replaced, after a start with their name or with none" {
  with_server(() => {
    (kip, old_token) = (pacemaker("kip"), log_in("manager"))
    for name in ["grace", "manager", ""] {
      restart_as(name)
      expect statuses(old_token, kip) == (403, 403)
      expect statuses(log_in("manager"), kip) == (403, 403)
      expect statuses(log_in("grace"), kip) == (200, 200)
    }
  })
}

test "what a replaced manager did stands, but they can't have its reply again" {
  with_server(() => {
    (board, repeating) =
      (started_board(), log_in("manager").with_header("idempotency-key", "split"))
    expect report(repeating, board.stretch, 180).int_at("stretch.pay") == 100
    restart_as("grace")
    expect not report(repeating, board.stretch, 180).contains("pay")
    expect board.ann.get(board.record).int_at("earned") == 100
  })
}

test "whatever fails in a start, the camp has one manager" {
  with_server(() => {
    (board, old_token) = (started_board(), log_in("manager"))
    simulate(() => restart_as("grace"))
    restart_as("grace")
    expect board.rights(old_token) == no_rights and board.rights(log_in("grace")) == manager_rights
  })
}

// Saves what early versions could: two managers, of whom the first is a pacemaker too.
fn early_build() {
  with saved_state.Store = database.open() {
    members.add_admin_from_env_with(
      "MANAGER_NAME",
      "MANAGER_PASSWORD",
      database,
      manager_role,
      (Draft { state, tx }, _) => {
        first = tx.members.by_name("manager") else panic("the first start made them")
        state.people.put(first.id, Person {
          name: "manager",
          role: :pacemaker(Terms { rate: 9_000 }),
        })
      },
    )
  }
}

fn either_build() -> u8 {
  if Env.get("MANAGER_NAME") != "second" { return main.main() }
  early_build() catch _ { return 1 }
  0
}

test "every manager of an early version is replaced, and one who paced leaves the camp" {
  scenarios.run(either_build, settings: manager_settings("manager"), () => {
    kill()
    expect run_command("MANAGER_NAME=second 'MANAGER_PASSWORD=second password'").exit_code == 0
    restart_as("")
    (ann, first) = (coach("ann"), log_in("manager"))
    _ = record_race(ann, first, 5_000, 900)
    group = post(ann, kilometers(3)).group()
    (led, _) = (lead_rep(first, group, 1), lead_rep(first, group, 3))
    wait_until("06:04")
    expect report(log_in("second"), led, 180).status() == 200

    restart_as("grace")
    for replaced in [first, log_in("second")] {
      expect refusal(replaced.get("/groups")) == "403 not_enrolled"
    }

    expect ann.get(group).int_at("claimed_meters") == 1_000
    expect ann.get("/pacemakers/{id_of(first)}").int_at("earned") == 9_000
  })
}
