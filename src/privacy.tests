// Plays each scene twice, with only one of Kip's private facts changed, and compares everything
// that another pacemaker, one who has left and a stranger can get from any route.
import json
import server/scenarios { anonymous, Reply, TestClient, wait }
import server/two_worlds
import ./scenes {
  claim_leg, coach, fit_pacemaker, group_at, id_of, join, lead_rep, log_in, record_race, report,
  with_server,
}

with scenarios

data Camp {
  manager: TestClient,
  ann: TestClient,
  kip: TestClient,
  tum: TestClient,
  outsiders: List<TestClient>,
  group: Text,
}

fn new_camp() -> Camp {
  (manager, ann) = (log_in("manager"), coach("ann"))
  (kip, tum, gone) =
    (fit_pacemaker("kip", ann), fit_pacemaker("tum", ann), fit_pacemaker("gone", ann))
  expect manager.delete("/people/{id_of(gone)}").status() == 200
  Camp {
    manager,
    ann,
    kip,
    tum,
    outsiders: [tum, gone, join("stranger"), anonymous()],
    group: group_at(ann, 180),
  }
}

fn Camp.set_rate(self, rate: Int) -> Reply {
  enrollment =
    json.object().put("name", "kip").put("role", "pacemaker").put("shillings_per_km", rate)
  @manager.post("/people", enrollment.finish())
}

// What the outsiders are told when they try this is compared too.
fn Camp.meddle_with(self, stretch: Str) {
  for outsider in @outsiders {
    _ = (
      outsider.delete(stretch),
      report(outsider, stretch, 180),
      claim_leg(outsider, @group, 1, 0, 400),
    )
  }
}

test "other pacemakers can't tell someone's rate, or the fees that come from it" {
  set_time_limit(5m)
  two_worlds.run(with_server, worlds => {
    camp = new_camp()
    _ = worlds.secretly_either(
      camp.kip,
      camp.outsiders,
      () => camp.set_rate(70),
      () => camp.set_rate(9_000),
    )
    camp.meddle_with(lead_rep(camp.kip, camp.group, 1))
    _ = camp.tum.delete(lead_rep(camp.tum, camp.group, 2))
    worlds.also_get(["/people?limit=1"])
  })
}

test "other pacemakers can't tell that someone has a result" {
  set_time_limit(5m)
  two_worlds.run(with_server, worlds => {
    camp = new_camp()
    result = worlds.secretly(
      camp.kip,
      camp.outsiders,
      () => record_race(camp.ann, camp.kip, 10_000, 1_700),
    )
    _ = camp.tum.delete("/pacemakers/{id_of(camp.kip)}/results/{result.text_at("id")}")
    camp.meddle_with(lead_rep(camp.kip, camp.group, 1))
    _ = camp.tum.delete(lead_rep(camp.tum, camp.group, 2))
  })
}

// A split that uncovers a later stretch does show, as README.md says, so Kip has only the one.
test "other pacemakers can't tell that someone has a split, or what it paid" {
  set_time_limit(5m)
  two_worlds.run(with_server, worlds => {
    camp = new_camp()
    first = lead_rep(camp.kip, camp.group, 1)
    wait(18h + 34m)
    _ = worlds.secretly(camp.kip, camp.outsiders, () => report(camp.ann, first, 190))
    camp.meddle_with(first)
    _ = camp.tum.delete(lead_rep(camp.tum, camp.group, 2))
  })
}

test "a pacemaker sees a group's costs only while nobody else has a stretch in it" {
  with_server(() => {
    camp = new_camp()
    expect camp.tum.get(camp.group).int_at("cost") == 0
    _ = lead_rep(camp.tum, camp.group, 2)
    expect camp.tum.get(camp.group).int_at("workouts.0.cost") == 100
    expect not camp.kip.get(camp.group).contains(`"cost"`)

    kips = lead_rep(camp.kip, camp.group, 1)
    for path in [camp.group[..], "/groups"] {
      for runner in [camp.kip, camp.tum] {
        reply = runner.get(path)
        expect reply.status() == 200 and not reply.contains(`"cost"`)
      }
    }

    for client in [camp.ann, coach("bob"), camp.manager] {
      expect client.get(camp.group).int_at("cost") == 200
    }

    expect camp.kip.delete(kips).status() == 204
    expect camp.tum.get("/groups").int_at("items.0.cost") == 100
  })
}

test "a pacemaker's pay stays out of the costs that others see after they've left the camp" {
  with_server(() => {
    camp = new_camp()
    first = lead_rep(camp.kip, camp.group, 1)
    wait(19h)
    expect report(camp.ann, first, 190).status() == 200
    expect camp.manager.delete("/people/{id_of(camp.kip)}").status() == 200
    expect camp.ann.get(camp.group).int_at("cost") == 50
    reply = camp.tum.get(camp.group)
    expect reply.status() == 200 and not reply.contains(`"cost"`)
  })
}
