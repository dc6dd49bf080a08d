import tasks
import server/scenarios { TestClient, wait }
import ../scenes {
  claim_leg, coach, fit_pacemaker, group_at, id_of, lead_rep, log_in, pacemaker, post_at, refusal,
  report, with_server, workout_json,
}

with scenarios

test "two pacemakers relieve each other, and the rest of the session stays uncovered" {
  with_server(() => {
    ann = coach("ann")
    (kip, tum, group) = (fit_pacemaker("kip", ann), fit_pacemaker("tum", ann), group_at(ann, 180))
    expect claim_leg(kip, group, 1, 0, 400).status() == 201
    expect claim_leg(tum, group, 1, 400, 800).text_at("starts_at") == "2027-03-02T03:31:12.000Z"

    shown = ann.get(group)
    expect shown.int_at("claimed_meters") == 800 and shown.int_at("uncovered_meters") == 2_200
    expect shown.text_at("reps.0.stretches.1.leader.pacemaker") == "tum"
    expect shown.json_at("reps.0.stretches.2") == `{"from":800,"to":1000,"leader":null}`
  })
}

test "a claim is refused with its reason" {
  with_server(() => {
    ann = coach("ann")
    (kip, untested, group) = (fit_pacemaker("kip", ann), pacemaker("tum"), group_at(ann, 180))
    expect refusal(claim_leg(ann, group, 1, 0, 400)) == "403 not_a_pacemaker"
    expect refusal(claim_leg(untested, group, 1, 0, 400)) == "409 beyond_ability"
    expect refusal(claim_leg(kip, group, 1, 0, 500)) == "400 not_at_relief_points"
    expect refusal(claim_leg(kip, group, 4, 0, 400)) == "400 not_at_relief_points"
    expect claim_leg(kip, group, 1, 400, 400).text_at("field") == "to"
    expect claim_leg(kip, group, 1, 0, 1_000).status() == 201
    expect refusal(claim_leg(kip, group, 1, 0, 400)) == "409 taken"
    expect refusal(claim_leg(kip, group, 2, 0, 400)) == "409 needs_recovery"
    wait(19h)
    expect refusal(claim_leg(kip, group, 3, 0, 400)) == "409 started"
  })
}

test "a result has to be recent on the day of the stretch" {
  with_server(() => {
    ann = coach("ann")
    kip = fit_pacemaker("kip", ann)
    in_june = ann.post("/workouts", workout_json(180).replace("03-02", "06-01")).text_at("group.id")
    expect refusal(claim_leg(kip, "/groups/{in_june}", 1, 0, 400)) == "409 beyond_ability"
  })
}

test "of two pacemakers who claim the same lap at once, one gets it" {
  with_server(() => {
    ann = coach("ann")
    (rivals, group) = ([fit_pacemaker("kip", ann), fit_pacemaker("tum", ann)], group_at(ann, 180))
    statuses = simulate(
      only: [],
      () => tasks.map_index(2, i => claim_leg(rivals[i], group, 1, 0, 400).status()),
    )
    expect statuses.sorted() == [201, 409]
    expect ann.get(group).int_at("claimed_meters") == 400
  })
}

test "a pacemaker who claims in two groups at once can't be in both" {
  with_server(() => {
    ann = coach("ann")
    (kip, groups) = (fit_pacemaker("kip", ann), [group_at(ann, 180), group_at(ann, 200)])
    statuses = simulate(
      only: [],
      () => tasks.map_index(2, i => claim_leg(kip, groups[i], 1, 0, 400).status()),
    )
    expect statuses.sorted() == [201, 409]
  })
}

test "a claim that races the longest workout's withdrawal leaves nobody past the finish" {
  with_server(() => {
    (ann, bo) = (coach("ann"), coach("bo"))
    (kip, long) = (fit_pacemaker("kip", ann), post_at(bo, 180))
    group = "/groups/{ann.post("/workouts", workout_json(180, reps: 2)).text_at("group.id")}"
    statuses = simulate(only: [], () => tasks.map_index(3, i => match i {
      0 => bo.delete("/workouts/{long.text_at("id")}").status()
      1 => claim_leg(kip, group, 1, 0, 1_000).status()
      else => claim_leg(kip, group, 3, 0, 400).status()
    }))

    expect statuses == [204, 201, 201] or statuses == [204, 201, 400]
    expect ann.get(group).int_at("meters") == 2_000
    expect kip.get("/pacemakers/{id_of(kip)}").int_at("pending") == 100
  })
}

test "a claim that races a late split never leaves a rep that the delay puts too close" {
  with_server(() => {
    ann = coach("ann")
    (kip, group) = (fit_pacemaker("kip", ann), group_at(ann, 180))

    // The first lap of rep 3 ends at 03:40:12, and needs 72 s.
    elsewhere =
      workout_json(180, reps: 1).replace("03:30:00", "03:41:24").replace("Kamariny", "Moiben")
    first = lead_rep(kip, group, 1)
    _ = lead_rep(kip, "/groups/{ann.post("/workouts", elsewhere).text_at("group.id")}", 1)
    wait(18h + 34m)
    replies = simulate(only: [], () => tasks.map_index(2, i => {
      if i == 0 { report(ann, first, 183) } else { claim_leg(kip, group, 3, 0, 400) }
    }))

    outcome = (replies[0].int_at("released.size"), replies[1].status())
    expect outcome == (0, 409) or outcome == (1, 201)
  })
}

test "a pacemaker may give up a stretch until it starts, and its coach may clear it after" {
  with_server(() => {
    (ann, bo) = (coach("ann"), coach("bo"))
    (kip, tum, group) = (fit_pacemaker("kip", ann), pacemaker("tum"), group_at(ann, 180))
    first = "{group}/stretches/{claim_leg(kip, group, 1, 0, 400).text_at("id")}"
    expect refusal(tum.delete(first)) == "403 not_yours"
      and refusal(bo.delete(first)) == "403 not_yours"
    expect kip.delete(first).status() == 204 and kip.delete(first).status() == 404

    second = "{group}/stretches/{claim_leg(kip, group, 1, 0, 400).text_at("id")}"
    wait(19h)
    expect refusal(kip.delete(second)) == "409 started"
    expect ann.delete(second).status() == 204
    expect ann.get(group).int_at("uncovered_meters") == 3_000
  })
}

test "a group that loses its last leader goes back to its members' own pace" {
  with_server(() => {
    (ann, bo) = (coach("ann"), coach("bo"))
    (kip, first) = (fit_pacemaker("kip", ann), post_at(ann, 180))
    group = "/groups/{first.text_at("group.id")}"
    stretch = lead_rep(kip, group, 1)
    expect group_at(bo, 183) == group
    expect ann.delete("/workouts/{first.text_at("id")}").status() == 204
    expect bo.get(group).int_at("reps.0.pace") == 180

    is_given_up = each(true, false)
    _ = if is_given_up {
      kip.delete(stretch)
    } else {
      log_in("manager").delete("/people/{id_of(kip)}")
    }

    expect bo.get(group).int_at("claimed_meters") == 0
    expect bo.get(group).int_at("reps.0.pace") == 183
  })
}

test "a split sets the pay from the fee that was claimed, and can be corrected" {
  with_server(() => {
    ann = coach("ann")
    stretch = lead_rep(fit_pacemaker("kip", ann), group_at(ann, 180), 1)
    _ = log_in("manager").post("/people", `{"name":"kip","role":"pacemaker","shillings_per_km":7}`)
    wait(19h)
    held = ann.put("{stretch}/split", `{"seconds":181.25}`)
    expect held.text_at("stretch.verdict") == "held" and held.int_at("stretch.pay") == 100
    expect held.json_at("stretch.seconds") == "181.25"
    expect report(ann, stretch, 190).int_at("stretch.pay") == 50
    expect ann.put("{stretch}/split", `{"dropped_out":true}`).int_at("stretch.pay") == 0
    expect refusal(ann.delete(stretch)) == "409 reported"
  })
}

test "a split comes from the group's coach or the manager, once the stretch has started" {
  with_server(() => {
    (ann, bo) = (coach("ann"), coach("bo"))
    kip = fit_pacemaker("kip", ann)
    stretch = lead_rep(kip, group_at(ann, 180), 1)
    expect refusal(report(ann, stretch, 180)) == "409 not_started"
    wait(19h)
    for outsider in [kip, bo] {
      expect refusal(report(outsider, stretch, 180)) == "403 not_yours"
    }

    for body in ["\{}", `{"seconds":18}`, `{"seconds":180,"dropped_out":true}`] {
      expect ann.put("{stretch}/split", body).status() == 400
    }

    expect report(log_in("manager"), stretch, 180).status() == 200
  })
}

// Kip leads a leg of Bo's 3 x 1000 m, and Ann's athletes step off at 400 and 800 m. Returns the
// path of the stretch.
fn lead_past_anns_athletes(ann: TestClient, rep: Int, from: Int, to: Int) -> Text {
  (kip, group) = (fit_pacemaker("kip", ann), group_at(coach("bo"), 180))
  for meters in ["800", "400"] {
    short = workout_json(180, reps: 1).replace("1000", meters)
    expect "/groups/{ann.post("/workouts", short).text_at("group.id")}" == group
  }

  "{group}/stretches/{claim_leg(kip, group, rep, from, to).text_at("id")}"
}

test "a coach clears an upcoming stretch only if one of their athletes runs some of it" {
  with_server(() => {
    ann = coach("ann")
    (rep, from, status) = each((1, 400, 204), (1, 800, 403), (2, 0, 403))
    expect ann.delete(lead_past_anns_athletes(ann, rep, from, 1_000)).status() == status
  })
}

test "a coach clears or times a started stretch only if one of their athletes runs it to its end" {
  with_server(() => {
    ann = coach("ann")
    (rep, from, to, is_anns) =
      each((1, 0, 800, true), (1, 400, 1_000, false), (1, 800, 1_000, false), (2, 0, 1_000, false))

    stretch = lead_past_anns_athletes(ann, rep, from, to)
    wait(19h)
    if not is_anns {
      expect refusal(ann.delete(stretch)) == "403 not_yours"
      expect refusal(ann.put("{stretch}/split", `{"dropped_out":true}`)) == "403 not_yours"
    }

    in_charge = if is_anns { ann } else { log_in("manager") }
    if each(true, false) {
      expect in_charge.delete(stretch).status() == 204
    } else {
      expect in_charge.put("{stretch}/split", `{"dropped_out":true}`).status() == 200
    }
  })
}

test "splits change what a pacemaker may claim next" {
  with_server(() => {
    ann = coach("ann")
    kip = fit_pacemaker("kip", ann)
    stretch = lead_rep(kip, group_at(ann, 180), 1)
    later = "/groups/{ann.post("/workouts", workout_json(177, "15:00")).text_at("group.id")}"
    wait(19h)
    expect refusal(claim_leg(kip, later, 1, 0, 1_000)) == "409 beyond_ability"
    _ = report(ann, stretch, 177)
    expect claim_leg(kip, later, 1, 0, 1_000).status() == 201
  })
}

test "a slow split uncovers the later stretches that are now too hard, even in the same session" {
  with_server(() => {
    ann = coach("ann")
    (kip, group) = (fit_pacemaker("kip", ann), group_at(ann, 180))
    easy = "/groups/{ann.post("/workouts", workout_json(200, "15:00")).text_at("group.id")}"
    (first, _, _) = (lead_rep(kip, group, 1), lead_rep(kip, group, 3), lead_rep(kip, easy, 1))
    wait(18h + 34m)
    reported = report(ann, first, 190)
    expect reported.int_at("released.size") == 1 and reported.int_at("released.0.rep") == 3
    expect ann.get(group).int_at("claimed_meters") == 1_000
    expect ann.get(easy).int_at("claimed_meters") == 1_000
  })
}
