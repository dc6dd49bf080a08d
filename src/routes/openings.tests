import server/scenarios { wait }
import ../scenes {
  claim_leg, coach, fit_pacemaker, group_at, id_of, pacemaker, record_race, with_server,
  workout_json,
}

with scenarios

test "a pacemaker is offered only what they can hold" {
  with_server(() => {
    (ann, kip) = (coach("ann"), pacemaker("kip"))
    (_, slower) = (group_at(ann, 170), group_at(ann, 180))
    expect kip.get("/offers").int_at("items.size") == 0

    _ = record_race(ann, kip, 800, 144)
    offered = kip.get("/offers")
    expect offered.int_at("items.size") == 1
      and "/groups/{offered.text_at("items.0.group")}" == slower
    expect offered.int_at("items.0.stretches.size") == 6
    expect offered.int_at("items.0.stretches.0.to") == 800
    expect ann.get("/offers").status() == 403
  })
}

test "a claim in one group takes away the offers that clash with it in another" {
  with_server(() => {
    ann = coach("ann")
    (kip, first, _) = (fit_pacemaker("kip", ann), group_at(ann, 180), group_at(ann, 200))
    _ = claim_leg(kip, first, 1, 0, 1_000)
    expect kip.get("/offers").json_at("items.1.stretches.0")
      == `{"rep":2,"from":400,"to":1000,"pace":200,"starts_at":"2027-03-02T03:36:10.000Z","fee":60}`
  })
}

test "a coach sees what's uncovered in their own groups, until it's all claimed" {
  with_server(() => {
    (ann, bo) = (coach("ann"), coach("bo"))
    (kip, tum) = (fit_pacemaker("kip", ann), fit_pacemaker("tum", ann))
    (group, _, _) = (group_at(ann, 180), group_at(ann, 180), group_at(bo, 240))
    _ = claim_leg(kip, group, 1, 0, 1_000)
    _ = claim_leg(kip, group, 3, 0, 1_000)
    uncovered = ann.get("/uncovered")
    expect uncovered.int_at("items.size") == 1
    expect uncovered.json_at("items.0.stretches")
      == `[{"rep":2,"from":0,"to":1000,"pace":180,"starts_at":"2027-03-02T03:34:30.000Z"}]`

    _ = claim_leg(tum, group, 2, 0, 1_000)
    expect ann.get("/uncovered").int_at("items.size") == 0
    expect bo.get("/uncovered").int_at("items.size") == 1
  })
}

test "a coach's uncovered list stops where their longest workout does" {
  with_server(() => {
    (ann, bo) = (coach("ann"), coach("bo"))
    (kip, tum, group) = (fit_pacemaker("kip", ann), fit_pacemaker("tum", ann), group_at(bo, 180))
    for reps in [1, 2, 1] { _ = ann.post("/workouts", workout_json(180, reps: reps)) }
    _ = claim_leg(kip, group, 1, 0, 1_000)
    expect ann.get("/uncovered").json_at("items.0.stretches")
      == `[{"rep":2,"from":0,"to":1000,"pace":180,"starts_at":"2027-03-02T03:34:30.000Z"}]`

    _ = claim_leg(tum, group, 2, 0, 1_000)
    expect ann.get("/uncovered").int_at("items.size") == 0
    expect bo.get("/uncovered").int_at("items.0.stretches.0.rep") == 3
  })
}

test "a long session stays in every list, until six hours after it ends" {
  with_server(() => {
    ann = coach("ann")
    kip = fit_pacemaker("kip", ann)
    ultra = `{"athlete":"Faith","place":"Moiben","starts_at":"2027-03-02T03:00:00Z","reps":[REP]}`.replace(
      "REP",
      `{"meters":100000,"pace":270}`,
    )
    id = ann.post("/workouts", ultra).text_at("group.id")
    expect claim_leg(kip, "/groups/{id}", 1, 96_000, 100_000).status() == 201

    wait(24h + 1m)  // It's 09:01, and they finish at 10:30.
    lists = [
      (ann, "/uncovered"),
      (ann, "/groups"),
      (kip, "/offers"),
      (kip, "/pacemakers/{id_of(kip)}/stretches"),
    ]

    for (client, path) in lists { expect client.get(path).contains(id) }

    wait(7h + 28m)
    expect ann.get("/groups").contains(id)
    wait(2m)
    for (client, path) in lists { expect not client.get(path).contains(id) }
  })
}
