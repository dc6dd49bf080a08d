// Who may clear a stretch or report its split, and when.
import server/scenarios
import ../replies { record_of, verdict_and_pay }
import ../scenes {
  Camp, eight_and_twelve_kilometers, id_of, kilometers, lead, lead_rep, new_camp, over, post,
  refusal, report, report_drop_out, wait_until, with_server,
}

with scenarios

test "a started stretch is in the charge of those whose athletes run it to its end" {
  with_server(() => {
    Camp { manager, ann, bob, kip, tum, .. } = new_camp()
    group = post(ann, over([10_000])).group()
    expect post(bob, over([4_800])).group() == group
    (kips, cleared) = (lead(kip, group, 1, 0, 400), lead(tum, group, 1, 400, 10_000))
    wait_until("05:00")
    expect bob.delete(cleared).status() == 204
    tums = lead(tum, group, 1, 400, 10_000)

    wait_until("06:31")
    expect refusal(bob.delete(tums)) == "403 not_yours"
    expect refusal(report(bob, tums, 1_728)) == "403 not_yours"
    expect verdict_and_pay(report(ann, tums, 1_728)) == ("held", 1_200)
    expect refusal(report_drop_out(bob, tums)) == "403 not_yours"
    expect record_of(tum).earned == 1_200
    expect verdict_and_pay(report(bob, kips, 72)) == ("held", 40)

    expect manager.delete("/people/{id_of(ann)}").status() == 200
    expect refusal(report(ann, tums, 1_730)) == "403 not_enrolled"
    expect refusal(ann.delete(tums)) == "403 not_enrolled"
    expect report(manager, tums, 1_730).status() == 200
  })
}

test "a coach has no say in a rep that comes after their athletes have stepped off" {
  with_server(() => {
    Camp { ann, bob, kip, tum, .. } = new_camp()
    group = eight_and_twelve_kilometers(ann, bob)
    ninth = lead_rep(tum, group, 9)
    expect refusal(ann.delete(ninth)) == "403 not_yours"
    expect post(ann, kilometers(14, 183)).group() == group
    thirteenth = lead_rep(kip, group, 13)

    wait_until("07:00")
    expect refusal(report(bob, thirteenth, 183)) == "403 not_yours"
    reported = report(ann, thirteenth, 183)
    expect reported.status() == 200 and verdict_and_pay(reported) == ("held", 100)
    expect report(bob, ninth, 184).status() == 200
  })
}
