// Plays each scene twice, with only one of Kip's private facts changed, and compares everything
// that another pacemaker, one who has left and a stranger can get from any route.
import server/scenarios { anonymous, TestClient }
import server/two_worlds
import ./scenes {
  Camp, claim_leg, id_of, join, kilometers, lead_rep, new_camp, post, record_race, report, set_rate,
  wait_until, with_server,
}

with scenarios

// Eli leaves the camp, so that he's one of them.
fn gather_outsiders(camp: Camp) -> List<TestClient> {
  expect camp.manager.delete("/people/{id_of(camp.eli)}").status() == 200
  [camp.tum, camp.eli, join("stranger"), anonymous()]
}

// What the outsiders are told when they try this is compared too.
fn meddle(outsiders: [TestClient], group: Str, stretch: Str) {
  for outsider in outsiders {
    _ = (
      outsider.delete(stretch),
      report(outsider, stretch, 180),
      claim_leg(outsider, group, 1, 0, 400),
    )
  }
}

test "other pacemakers can't tell someone's rate, or the fees that come from it" {
  set_time_limit(5m)
  two_worlds.run(with_server, worlds => {
    camp = new_camp()
    (outsiders, group) = (gather_outsiders(camp), post(camp.ann, kilometers(3)).group())
    _ = worlds.secretly_either(
      camp.kip,
      outsiders,
      () => set_rate(camp.manager, "kip", 70),
      () => set_rate(camp.manager, "kip", 9_000),
    )
    meddle(outsiders, group, lead_rep(camp.kip, group, 1))
    _ = camp.tum.delete(lead_rep(camp.tum, group, 2))
    worlds.also_get(["/people?limit=1"])
  })
}

test "other pacemakers can't tell that someone has a result" {
  set_time_limit(5m)
  two_worlds.run(with_server, worlds => {
    camp = new_camp()
    (outsiders, group) = (gather_outsiders(camp), post(camp.ann, kilometers(3)).group())
    result =
      worlds.secretly(camp.kip, outsiders, () => record_race(camp.ann, camp.kip, 30_000, 4_950))
    _ = camp.tum.delete("/pacemakers/{id_of(camp.kip)}/results/{result.text_at("id")}")
    meddle(outsiders, group, lead_rep(camp.kip, group, 1))
    _ = camp.tum.delete(lead_rep(camp.tum, group, 2))
  })
}

// A split that uncovers a later stretch does show, as README.md says, so Kip has only the one.
test "other pacemakers can't tell that someone has a split, or what it paid" {
  set_time_limit(5m)
  two_worlds.run(with_server, worlds => {
    camp = new_camp()
    (outsiders, group) = (gather_outsiders(camp), post(camp.ann, kilometers(3)).group())
    first = lead_rep(camp.kip, group, 1)
    wait_until("06:04")
    _ = worlds.secretly(camp.kip, outsiders, () => report(camp.ann, first, 190))
    meddle(outsiders, group, first)
    _ = camp.tum.delete(lead_rep(camp.tum, group, 2))
  })
}

test "a pacemaker sees a group's costs only while nobody else has a stretch in it" {
  with_server(() => {
    Camp { manager, ann, bob, kip, tum, .. } = new_camp()
    group = post(ann, kilometers(3)).group()
    expect tum.get(group).int_at("cost") == 0
    _ = lead_rep(tum, group, 2)
    expect tum.get(group).int_at("workouts.0.cost") == 125
    expect not kip.get(group).contains(`"cost"`)

    kips = lead_rep(kip, group, 1)
    for path in [group[..], "/groups"] {
      for runner in [kip, tum] {
        reply = runner.get(path)
        expect reply.status() == 200 and not reply.contains(`"cost"`)
      }
    }

    for client in [ann, bob, manager] { expect client.get(group).int_at("cost") == 225 }

    expect kip.delete(kips).status() == 204
    expect tum.get("/groups").int_at("items.0.cost") == 125
  })
}

test "a pacemaker's pay stays out of the costs that others see after they've left the camp" {
  with_server(() => {
    Camp { manager, ann, kip, tum, .. } = new_camp()
    group = post(ann, kilometers(3)).group()
    first = lead_rep(kip, group, 1)
    wait_until("06:30")
    expect report(ann, first, 190).status() == 200
    expect manager.delete("/people/{id_of(kip)}").status() == 200
    expect ann.get(group).int_at("cost") == 50
    reply = tum.get(group)
    expect reply.status() == 200 and not reply.contains(`"cost"`)
  })
}
