// Claiming a stretch, and why a claim is refused.
import tasks
import server/scenarios
import ../scenes {
  Camp, claim_leg, coach, fit_pacemaker, kilometers, lead, new_camp, over, pacemaker, post, refusal,
  wait_until, with_server,
}

with scenarios

test "two pacemakers relieve each other, and the rest of the session stays uncovered" {
  with_server(() => {
    ann = coach("ann")
    (kip, tum) = (fit_pacemaker("kip", ann), fit_pacemaker("tum", ann))
    group = post(ann, kilometers(3)).group()
    expect claim_leg(kip, group, 1, 0, 400).status() == 201
    expect claim_leg(tum, group, 1, 400, 800).text_at("starts_at") == "2027-03-02T06:01:12.000Z"

    shown = ann.get(group)
    expect shown.int_at("claimed_meters") == 800 and shown.int_at("uncovered_meters") == 2_200
    expect shown.text_at("reps.0.stretches.1.leader.pacemaker") == "tum"
    expect shown.json_at("reps.0.stretches.2") == `{"from":800,"to":1000,"leader":null}`
  })
}

test "a claim is refused with its reason" {
  with_server(() => {
    ann = coach("ann")
    (kip, untested) = (fit_pacemaker("kip", ann), pacemaker("tum"))
    group = post(ann, kilometers(3)).group()
    expect refusal(claim_leg(ann, group, 1, 0, 400)) == "403 not_a_pacemaker"
    expect refusal(claim_leg(untested, group, 1, 0, 400)) == "409 beyond_ability"
    expect refusal(claim_leg(kip, group, 1, 0, 500)) == "400 not_at_relief_points"
    expect refusal(claim_leg(kip, group, 4, 0, 400)) == "400 not_at_relief_points"
    expect claim_leg(kip, group, 1, 400, 400).text_at("field") == "to"
    expect claim_leg(kip, group, 1, 0, 1_000).status() == 201
    expect refusal(claim_leg(kip, group, 1, 0, 400)) == "409 taken"
    expect refusal(claim_leg(kip, group, 2, 0, 400)) == "409 needs_recovery"
    wait_until("06:30")
    expect refusal(claim_leg(kip, group, 3, 0, 400)) == "409 started"
  })
}

test "of two pacemakers who claim the same lap at once, one gets it" {
  with_server(() => {
    ann = coach("ann")
    rivals = [fit_pacemaker("kip", ann), fit_pacemaker("tum", ann)]
    group = post(ann, kilometers(3)).group()
    statuses = simulate(
      only: [],
      () => tasks.map_index(2, i => claim_leg(rivals[i], group, 1, 0, 400).status()),
    )
    expect statuses.sorted() == [201, 409]
    expect ann.get(group).int_at("claimed_meters") == 400
  })
}

test "a claim that breaks several rules is refused for the first of them" {
  with_server(() => {
    Camp { ann, kip, eli, .. } = new_camp()
    long = post(ann, over([12_000])).group()
    _ = lead(eli, post(ann, over([400]), place: "Moiben").group(), 1, 0, 400)
    _ = lead(kip, long, 1, 11_600, 12_000)
    expect refusal(claim_leg(eli, long, 1, 0, 11_900)) == "400 not_at_relief_points"
    expect refusal(claim_leg(eli, long, 1, 0, 12_000)) == "409 taken"
    expect refusal(claim_leg(eli, long, 1, 0, 11_600)) == "409 beyond_ability"
    expect refusal(claim_leg(eli, long, 1, 0, 10_000)) == "409 needs_recovery"

    wait_until("06:00:01")
    expect refusal(claim_leg(eli, long, 1, 0, 11_900)) == "400 not_at_relief_points"
    expect refusal(claim_leg(eli, long, 1, 0, 12_000)) == "409 started"
  })
}
