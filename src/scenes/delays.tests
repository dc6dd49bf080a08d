// A pacemaker's late splits put off their recovery before a stretch in another group.
import tasks
import server/scenarios { TestClient }
import ../replies { offered, released, show, stretches_of, verdict_and_pay }
import ../scenes {
  at, Camp, claim_leg, coach, fit_pacemaker, group_elsewhere, kilometers, lead, lead_rep, new_camp,
  over, post, refusal, report, wait_until, with_server,
}

with scenarios

fn lap_elsewhere(ann: TestClient, clock: Str) -> Text {
  group_elsewhere(ann, over([400]), at(clock))
}

fn expect_rested_from(ann: TestClient, runner: TestClient, too_soon: Str, in_time: Str) {
  (refused, given) = (lap_elsewhere(ann, too_soon), lap_elsewhere(ann, in_time))
  expect offered(runner, refused).is_empty() and offered(runner, given) == [(1, 0, 400)]
  expect refusal(claim_leg(runner, refused, 1, 0, 400)) == "409 needs_recovery"
  expect claim_leg(runner, given, 1, 0, 400).status() == 201
}

test "a delay carries to the next rep, and releases what's then too close in another group" {
  with_server(() => {
    Camp { ann, kip, .. } = new_camp()
    group = post(ann, over([1_000, 400], rest_seconds: 180)).group()
    (first, _) = (lead_rep(kip, group, 1), lead(kip, group, 2, 0, 400))
    elsewhere = lead(kip, lap_elsewhere(ann, "06:08:24"), 1, 0, 400)
    wait_until("06:04:30")
    expect released(report(ann, first, 240)) == [elsewhere]

    expect stretches_of(kip).text_at("items.0.stretches.1.starts_at") == "2027-03-02T06:06:00.000Z"
    expect_rested_from(ann, kip, "06:09:23", "06:09:24")
  })
}

test "a delay carries to a rep that's claimed after the stretch in another group" {
  with_server(() => {
    Camp { ann, tum, .. } = new_camp()
    group = post(ann, over([1_000, 400], rest_seconds: 180)).group()
    (first, _) = (lead_rep(tum, group, 1), lead(tum, lap_elsewhere(ann, "06:08:24"), 1, 0, 400))
    wait_until("06:04:30")
    expect released(report(ann, first, 240)).is_empty()
    expect offered(tum, group).is_empty()
    expect refusal(claim_leg(tum, group, 2, 0, 400)) == "409 needs_recovery"

    expect report(ann, first, 180).status() == 200
    expect offered(tum, group) == [(2, 0, 400)]
    expect claim_leg(tum, group, 2, 0, 400).status() == 201
  })
}

test "delays add up, and a fast split takes nothing off" {
  with_server(() => {
    Camp { ann, kip, .. } = new_camp()
    group = post(ann, over(List.filled(4, 400), rest_seconds: 120)).group()
    laps = List.filled_by(4, i => lead(kip, group, i + 1, 0, 400))
    wait_until("06:08")
    for i, seconds in [73, 70, 73] { expect released(report(ann, laps[i], seconds)).is_empty() }

    expect stretches_of(kip).text_at("items.0.stretches.3.starts_at") == "2027-03-02T06:09:36.000Z"
    expect_rested_from(ann, kip, "06:12:01", "06:12:02")
  })
}

fn kilometer_elsewhere(ann: TestClient, clock: Str) -> Text {
  group_elsewhere(ann, kilometers(1, 200), at(clock))
}

// The run is due to end at 07:06:40, and its recovery takes an hour. Returns the stretch's path.
fn lead_long_run(ann: TestClient, kip: TestClient) -> Text {
  lead(kip, post(ann, over([20_000], 200)).group(), 1, 0, 20_000)
}

test "a late finish moves the recovery by as much" {
  with_server(() => {
    ann = coach("ann")
    kip = fit_pacemaker("kip", ann, 21_000, 3_990)
    long = lead_long_run(ann, kip)
    next = lead_rep(kip, kilometer_elsewhere(ann, "08:06:40"), 1)
    wait_until("07:20")
    late = report(ann, long, 4_600)
    expect verdict_and_pay(late) == ("too_slow", 1_000) and released(late) == [next]

    too_soon = kilometer_elsewhere(ann, "08:16:39")
    in_time = kilometer_elsewhere(ann, "08:16:40")
    expect offered(kip, too_soon) == [(1, 400, 1_000)]
    expect refusal(claim_leg(kip, too_soon, 1, 0, 1_000)) == "409 needs_recovery"
    expect offered(kip, in_time) == [(1, 0, 1_000)]
    expect claim_leg(kip, in_time, 1, 0, 1_000).status() == 201
  })
}

test "correcting a late finish takes away its delay, but gives back no stretch" {
  with_server(() => {
    ann = coach("ann")
    kip = fit_pacemaker("kip", ann, 21_000, 3_990)
    (long, next) = (lead_long_run(ann, kip), kilometer_elsewhere(ann, "08:06:40"))
    _ = lead_rep(kip, next, 1)
    wait_until("07:20")
    expect released(report(ann, long, 4_600)).size == 1
    _ = lead_rep(kip, kilometer_elsewhere(ann, "08:16:40"), 1)

    wait_until("07:30")
    corrected = report(ann, long, 3_950)
    expect verdict_and_pay(corrected) == ("held", 2_000) and released(corrected).is_empty()
    expect show(ann, next).uncovered_meters == 1_000
    expect offered(kip, next) == [(1, 0, 1_000)]

    // Finishing early doesn't bring the recovery forward.
    expect offered(kip, kilometer_elsewhere(ann, "08:06:39")) == [(1, 400, 1_000)]
  })
}

test "recovery within one group goes by the timetable, despite a delay" {
  with_server(() => {
    ann = coach("ann")
    tum = fit_pacemaker("tum", ann, 10_000, 1_710)
    group = post(ann, kilometers(2, rest_seconds: 180)).group()
    first = lead_rep(tum, group, 1)
    expect claim_leg(tum, group, 2, 0, 1_000).text_at("starts_at") == "2027-03-02T06:06:00.000Z"
    wait_until("06:04")
    late = report(ann, first, 183)
    expect verdict_and_pay(late) == ("held", 100) and released(late).is_empty()
    expect show(ann, group).claimed_meters == 2_000
  })
}

test "a claim that races a late split never leaves a rep that the delay puts too close" {
  with_server(() => {
    ann = coach("ann")
    (kip, group) = (fit_pacemaker("kip", ann), post(ann, kilometers(3)).group())

    // The first lap of rep 3 ends at 06:10:12, and needs 72 s.
    elsewhere = group_elsewhere(ann, kilometers(1), at("06:11:24"))
    first = lead_rep(kip, group, 1)
    _ = lead_rep(kip, elsewhere, 1)
    wait_until("06:04")
    replies = simulate(only: [], () => tasks.map_index(2, i => {
      if i == 0 { report(ann, first, 183) } else { claim_leg(kip, group, 3, 0, 400) }
    }))

    outcome = (replies[0].int_at("released.size"), replies[1].status())
    expect outcome == (0, 409) or outcome == (1, 201)
  })
}
