// Withdrawing a workout, and what that does to its group.
import server/scenarios
import ../replies { offered, record_of, show, stretches_of }
import ../scenes {
  at, Camp, group_elsewhere, kilometers, lead, lead_rep, new_camp, over, post, post_long_run,
  set_rate, with_server,
}

with scenarios

test "a long run shrinks, and the stretch that goes past its new finish is removed unpaid" {
  with_server(() => {
    Camp { manager, ann, bob, kip, tum, .. } = new_camp()
    expect set_rate(manager, "tum", 100).status() == 200
    _ = lead_rep(tum, group_elsewhere(ann, kilometers(1), at("06:00", "2027-03-03")), 1)
    (group, long) = (post_long_run(ann, 25_000).group(), post_long_run(bob, 35_000))
    _ = (lead(kip, group, 1, 0, 20_000), lead(tum, group, 1, 20_000, 30_000))
    kips = stretches_of(kip).body
    expect record_of(tum).pending == 1_100

    expect bob.delete(long.workout()).status() == 204
    shown = show(ann, group)
    expect shown.meters == 25_000 and shown.uncovered_meters == 5_000
    expect stretches_of(kip).body == kips
    expect record_of(tum).pending == 100
    expect offered(tum, group) == [(1, 20_000, 25_000)]
  })
}

test "a group that shrinks past its only stretch has the plan of the workout that's left" {
  with_server(() => {
    Camp { ann, bob, kip, .. } = new_camp()
    group = post(ann, over([1_000, 800], 170, 60)).group()
    long = post(bob, kilometers(3, 174, 60))
    _ = lead_rep(kip, group, 3)

    expect bob.delete(long.workout()).status() == 204
    shown = show(ann, group)
    expect shown.reps.map(rep => (rep.meters, rep.pace, rep.rest_seconds))
      == [(1_000, 170, 60), (800, 170, 60)]
    expect shown.uncovered_meters == 1_800
  })
}
