// Who may clear a stretch or report its split, and when.
import server/scenarios { TestClient }
import ../replies { record_of, verdict_and_pay }
import ../scenes {
  Camp, coach, eight_and_twelve_kilometers, fit_pacemaker, id_of, kilometers, lead, lead_rep,
  log_in, new_camp, over, pacemaker, post, refusal, report, report_drop_out, wait_until,
  with_server,
}

with scenarios

test "a pacemaker may give up a stretch until it starts, and its coach may clear it after" {
  with_server(() => {
    (ann, bob) = (coach("ann"), coach("bob"))
    (kip, tum) = (fit_pacemaker("kip", ann), pacemaker("tum"))
    group = post(ann, kilometers(3)).group()
    first = lead(kip, group, 1, 0, 400)
    expect refusal(tum.delete(first)) == "403 not_yours"
      and refusal(bob.delete(first)) == "403 not_yours"
    expect kip.delete(first).status() == 204 and kip.delete(first).status() == 404

    second = lead(kip, group, 1, 0, 400)
    wait_until("06:30")
    expect refusal(kip.delete(second)) == "409 started"
    expect ann.delete(second).status() == 204
    expect ann.get(group).int_at("uncovered_meters") == 3_000
  })
}

test "a split comes from the group's coach or the manager, once the stretch has started" {
  with_server(() => {
    (ann, bob) = (coach("ann"), coach("bob"))
    kip = fit_pacemaker("kip", ann)
    stretch = lead_rep(kip, post(ann, kilometers(3)).group(), 1)
    expect refusal(report(ann, stretch, 180)) == "409 not_started"
    wait_until("06:30")
    for outsider in [kip, bob] {
      expect refusal(report(outsider, stretch, 180)) == "403 not_yours"
    }

    for body in ["\{}", `{"seconds":18}`, `{"seconds":180,"dropped_out":true}`] {
      expect ann.put("{stretch}/split", body).status() == 400
    }

    expect report(log_in("manager"), stretch, 180).status() == 200
  })
}

// Kip leads a leg of Bob's 3 x 1000 m, and Ann's athletes step off at 400 and 800 m. Returns the
// path of the stretch.
fn lead_past_anns_athletes(ann: TestClient, rep: Int, from: Int, to: Int) -> Text {
  (kip, group) = (fit_pacemaker("kip", ann), post(coach("bob"), kilometers(3)).group())
  for meters in [800, 400] { expect post(ann, over([meters])).group() == group }
  lead(kip, group, rep, from, to)
}

test "a coach clears an upcoming stretch only if one of their athletes runs some of it" {
  with_server(() => {
    ann = coach("ann")
    (rep, from, status) = each((1, 400, 204), (1, 800, 403), (2, 0, 403))
    expect ann.delete(lead_past_anns_athletes(ann, rep, from, 1_000)).status() == status
  })
}

test "a coach clears or times a started stretch only if one of their athletes runs it to its end" {
  with_server(() => {
    ann = coach("ann")
    (rep, from, to, is_anns) =
      each((1, 0, 800, true), (1, 400, 1_000, false), (1, 800, 1_000, false), (2, 0, 1_000, false))

    stretch = lead_past_anns_athletes(ann, rep, from, to)
    wait_until("06:30")
    if not is_anns {
      expect refusal(ann.delete(stretch)) == "403 not_yours"
      expect refusal(report_drop_out(ann, stretch)) == "403 not_yours"
    }

    in_charge = if is_anns { ann } else { log_in("manager") }
    if each(true, false) {
      expect in_charge.delete(stretch).status() == 204
    } else {
      expect report_drop_out(in_charge, stretch).status() == 200
    }
  })
}

test "a started stretch is in the charge of those whose athletes run it to its end" {
  with_server(() => {
    Camp { manager, ann, bob, kip, tum, .. } = new_camp()
    group = post(ann, over([10_000])).group()
    expect post(bob, over([4_800])).group() == group
    (kips, cleared) = (lead(kip, group, 1, 0, 400), lead(tum, group, 1, 400, 10_000))
    wait_until("05:00")
    expect bob.delete(cleared).status() == 204
    tums = lead(tum, group, 1, 400, 10_000)

    wait_until("06:31")
    expect refusal(bob.delete(tums)) == "403 not_yours"
    expect refusal(report(bob, tums, 1_728)) == "403 not_yours"
    expect verdict_and_pay(report(ann, tums, 1_728)) == ("held", 1_200)
    expect refusal(report_drop_out(bob, tums)) == "403 not_yours"
    expect record_of(tum).earned == 1_200
    expect verdict_and_pay(report(bob, kips, 72)) == ("held", 40)

    expect manager.delete("/people/{id_of(ann)}").status() == 200
    expect refusal(report(ann, tums, 1_730)) == "403 not_enrolled"
    expect refusal(ann.delete(tums)) == "403 not_enrolled"
    expect report(manager, tums, 1_730).status() == 200
  })
}

test "a coach has no say in a rep that comes after their athletes have stepped off" {
  with_server(() => {
    Camp { ann, bob, kip, tum, .. } = new_camp()
    group = eight_and_twelve_kilometers(ann, bob)
    ninth = lead_rep(tum, group, 9)
    expect refusal(ann.delete(ninth)) == "403 not_yours"
    expect post(ann, kilometers(14, 183)).group() == group
    thirteenth = lead_rep(kip, group, 13)

    wait_until("07:00")
    expect refusal(report(bob, thirteenth, 183)) == "403 not_yours"
    reported = report(ann, thirteenth, 183)
    expect reported.status() == 200 and verdict_and_pay(reported) == ("held", 100)
    expect report(bob, ninth, 184).status() == 200
  })
}
