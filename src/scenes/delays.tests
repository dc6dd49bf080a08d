// A pacemaker's late splits put off their recovery before a stretch in another group.
import server/scenarios { TestClient }
import ../replies { offered, released, stretches_of }
import ../scenes {
  at, Camp, claim_leg, group_elsewhere, lead, lead_rep, new_camp, over, post, refusal, report,
  wait_until, with_server,
}

with scenarios

fn lap_elsewhere(ann: TestClient, clock: Str) -> Text {
  group_elsewhere(ann, over([400]), at(clock))
}

fn expect_rested_from(ann: TestClient, runner: TestClient, too_soon: Str, in_time: Str) {
  (refused, given) = (lap_elsewhere(ann, too_soon), lap_elsewhere(ann, in_time))
  expect offered(runner, refused).is_empty() and offered(runner, given) == [(1, 0, 400)]
  expect refusal(claim_leg(runner, refused, 1, 0, 400)) == "409 needs_recovery"
  expect claim_leg(runner, given, 1, 0, 400).status() == 201
}

test "a delay carries to the next rep, and releases what's then too close in another group" {
  with_server(() => {
    Camp { ann, kip, .. } = new_camp()
    group = post(ann, over([1_000, 400], rest_seconds: 180)).group()
    (first, _) = (lead_rep(kip, group, 1), lead(kip, group, 2, 0, 400))
    elsewhere = lead(kip, lap_elsewhere(ann, "06:08:24"), 1, 0, 400)
    wait_until("06:04:30")
    expect released(report(ann, first, 240)) == [elsewhere]

    expect stretches_of(kip).text_at("items.0.stretches.1.starts_at") == "2027-03-02T06:06:00.000Z"
    expect_rested_from(ann, kip, "06:09:23", "06:09:24")
  })
}

test "a delay carries to a rep that's claimed after the stretch in another group" {
  with_server(() => {
    Camp { ann, tum, .. } = new_camp()
    group = post(ann, over([1_000, 400], rest_seconds: 180)).group()
    (first, _) = (lead_rep(tum, group, 1), lead(tum, lap_elsewhere(ann, "06:08:24"), 1, 0, 400))
    wait_until("06:04:30")
    expect released(report(ann, first, 240)).is_empty()
    expect offered(tum, group).is_empty()
    expect refusal(claim_leg(tum, group, 2, 0, 400)) == "409 needs_recovery"

    expect report(ann, first, 180).status() == 200
    expect offered(tum, group) == [(2, 0, 400)]
    expect claim_leg(tum, group, 2, 0, 400).status() == 201
  })
}

test "delays add up, and a fast split takes nothing off" {
  with_server(() => {
    Camp { ann, kip, .. } = new_camp()
    group = post(ann, over(List.filled(4, 400), rest_seconds: 120)).group()
    laps = List.filled_by(4, i => lead(kip, group, i + 1, 0, 400))
    wait_until("06:08")
    for i, seconds in [73, 70, 73] { expect released(report(ann, laps[i], seconds)).is_empty() }

    expect stretches_of(kip).text_at("items.0.stretches.3.starts_at") == "2027-03-02T06:09:36.000Z"
    expect_rested_from(ann, kip, "06:12:01", "06:12:02")
  })
}
