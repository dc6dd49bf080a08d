// The rest that a pacemaker needs between stretches. delays.tests has what a late split adds.
import tasks
import server/scenarios
import ../scenes {
  claim_leg, coach, fit_pacemaker, kilometers, lead_rep, log_in, post, report, set_clock_back_to,
  set_rate, wait_until, with_server,
}

with scenarios

test "a pacemaker who claims in two groups at once can't be in both" {
  with_server(() => {
    ann = coach("ann")
    kip = fit_pacemaker("kip", ann)
    groups = [post(ann, kilometers(3)).group(), post(ann, kilometers(3, 200)).group()]
    statuses = simulate(
      only: [],
      () => tasks.map_index(2, i => claim_leg(kip, groups[i], 1, 0, 400).status()),
    )
    expect statuses.sorted() == [201, 409]
  })
}

test "a longer recovery uncovers the later of two stretches, and outlasts a new rate" {
  with_server(() => {
    ann = coach("ann")
    (kip, group) = (fit_pacemaker("kip", ann), post(ann, kilometers(3)).group())
    _ = (lead_rep(kip, group, 3), lead_rep(kip, group, 1))
    expect kip.put("/me/recovery", `{"seconds_per_km":0}`).status() == 400
    expect kip.put("/me/recovery", `{"seconds_per_km":360}`).int_at("released.size") == 0

    longer = kip.put("/me/recovery", `{"seconds_per_km":361}`)
    expect longer.int_at("released.size") == 1 and longer.int_at("released.0.rep") == 3

    _ = set_rate(log_in("manager"), "kip", 7)
    expect kip.get("/me").int_at("recovery_seconds_per_km") == 361
  })
}

test "a reported stretch needs its recovery, even if the clock is set back" {
  with_server(() => {
    ann = coach("ann")
    (kip, group) = (fit_pacemaker("kip", ann), post(ann, kilometers(3)).group())
    (first, _) = (lead_rep(kip, group, 1), lead_rep(kip, group, 3))
    wait_until("06:04")
    expect report(ann, first, 180).int_at("released.size") == 0
    set_clock_back_to("05:30")
    longer = kip.put("/me/recovery", `{"seconds_per_km":361}`)
    expect longer.int_at("released.size") == 1 and longer.int_at("released.0.rep") == 3
  })
}
