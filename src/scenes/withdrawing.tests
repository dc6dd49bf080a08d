// Withdrawing a workout, and what that does to its group.
import tasks
import server/scenarios
import ../replies { offered, record_of, show, stretches_of }
import ../scenes {
  at, Camp, claim_leg, coach, fit_pacemaker, group_elsewhere, kilometers, lead, lead_rep, new_camp,
  over, post, post_long_run, refusal, report, set_clock_back_to, set_rate, wait_until, with_server,
}

with scenarios

test "a withdrawal gives the others their pace back, and the last one ends the group" {
  with_server(() => {
    (ann, bob) = (coach("ann"), coach("bob"))
    (first, second) = (post(ann, kilometers(3)), post(bob, kilometers(3, 184)))
    path = first.group()
    expect refusal(bob.delete(first.workout())) == "403 not_yours"
    expect ann.delete(first.workout()).status() == 204
    expect ann.get(path).int_at("reps.0.pace") == 184
    expect bob.delete(second.workout()).status() == 204
    expect ann.get(path).status() == 404
  })
}

test "a workout can't be withdrawn once its group has started" {
  with_server(() => {
    ann = coach("ann")
    workout = post(ann, kilometers(3)).workout()
    wait_until("06:30")
    expect refusal(ann.delete(workout)) == "409 started"
  })
}

test "a withdrawal can't take a reported stretch with it, even if the clock is set back" {
  with_server(() => {
    ann = coach("ann")
    posted = post(ann, kilometers(3))
    stretch = lead_rep(fit_pacemaker("kip", ann), posted.group(), 1)
    wait_until("06:30")
    expect report(ann, stretch, 180).status() == 200
    set_clock_back_to("05:30")
    expect refusal(ann.delete(posted.workout())) == "409 reported"
  })
}

test "a withdrawal can't shrink its group past a reported stretch, even if the clock is set back" {
  with_server(() => {
    ann = coach("ann")
    (long, short) = (post(ann, kilometers(3)), post(ann, kilometers(2)))
    (group, rep) = (short.group(), each(2, 3))
    stretch = lead_rep(fit_pacemaker("kip", ann), group, rep)
    wait_until("06:30")
    expect report(ann, stretch, 180).status() == 200
    set_clock_back_to("05:30")
    reply = ann.delete(long.workout())
    if rep == 3 { expect refusal(reply) == "409 reported" } else { expect reply.status() == 204 }
    expect ann.get(group).int_at("claimed_meters") == 1_000
  })
}

test "a long run shrinks, and the stretch that goes past its new finish is removed unpaid" {
  with_server(() => {
    Camp { manager, ann, bob, kip, tum, .. } = new_camp()
    expect set_rate(manager, "tum", 100).status() == 200
    _ = lead_rep(tum, group_elsewhere(ann, kilometers(1), at("06:00", "2027-03-03")), 1)
    (group, long) = (post_long_run(ann, 25_000).group(), post_long_run(bob, 35_000))
    _ = (lead(kip, group, 1, 0, 20_000), lead(tum, group, 1, 20_000, 30_000))
    kips = stretches_of(kip).body
    expect record_of(tum).pending == 1_100

    expect bob.delete(long.workout()).status() == 204
    shown = show(ann, group)
    expect shown.meters == 25_000 and shown.uncovered_meters == 5_000
    expect stretches_of(kip).body == kips
    expect record_of(tum).pending == 100
    expect offered(tum, group) == [(1, 20_000, 25_000)]
  })
}

test "a group that shrinks past its only stretch has the plan of the workout that's left" {
  with_server(() => {
    Camp { ann, bob, kip, .. } = new_camp()
    group = post(ann, over([1_000, 800], 170, 60)).group()
    long = post(bob, kilometers(3, 174, 60))
    _ = lead_rep(kip, group, 3)

    expect bob.delete(long.workout()).status() == 204
    shown = show(ann, group)
    expect shown.reps.map(rep => (rep.meters, rep.pace, rep.rest_seconds))
      == [(1_000, 170, 60), (800, 170, 60)]
    expect shown.uncovered_meters == 1_800
  })
}

test "a claim that races the longest workout's withdrawal leaves nobody past the finish" {
  with_server(() => {
    (ann, bob) = (coach("ann"), coach("bob"))
    (kip, long) = (fit_pacemaker("kip", ann), post(bob, kilometers(3)))
    group = post(ann, kilometers(2)).group()
    statuses = simulate(only: [], () => tasks.map_index(3, i => match i {
      0 => bob.delete(long.workout()).status()
      1 => claim_leg(kip, group, 1, 0, 1_000).status()
      else => claim_leg(kip, group, 3, 0, 400).status()
    }))

    expect statuses == [204, 201, 201] or statuses == [204, 201, 400]
    expect ann.get(group).int_at("meters") == 2_000
    expect record_of(kip).pending == 100
  })
}
