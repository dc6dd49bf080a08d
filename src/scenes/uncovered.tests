// The claimed and uncovered meters of each workout, and the list that a coach gets.
import server/scenarios
import ../replies { openings_in, show, ShownGroup, uncovered }
import ../scenes {
  Camp, claim_leg, coach, eight_and_twelve_kilometers, fit_pacemaker, kilometers, lead, lead_rep,
  new_camp, over, post, post_long_run, with_server,
}

with scenarios

test "a new group is all uncovered" {
  with_server(() => {
    posted = post(coach("ann"), kilometers(3)).reply
    expect posted.int_at("group.claimed_meters") == 0
      and posted.int_at("group.uncovered_meters") == 3_000
    expect posted.json_at("group.reps.1.stretches") == `[{"from":0,"to":1000,"leader":null}]`
  })
}

test "a coach sees what's uncovered in their own groups, until it's all claimed" {
  with_server(() => {
    (ann, bob) = (coach("ann"), coach("bob"))
    (kip, tum) = (fit_pacemaker("kip", ann), fit_pacemaker("tum", ann))
    group = post(ann, kilometers(3)).group()
    _ = (post(ann, kilometers(3)), post(bob, kilometers(3, 240)))
    _ = claim_leg(kip, group, 1, 0, 1_000)
    _ = claim_leg(kip, group, 3, 0, 1_000)
    list = ann.get("/uncovered")
    expect list.int_at("items.size") == 1
    expect list.json_at("items.0.stretches")
      == `[{"rep":2,"from":0,"to":1000,"pace":180,"starts_at":"2027-03-02T06:04:30.000Z"}]`

    _ = claim_leg(tum, group, 2, 0, 1_000)
    expect ann.get("/uncovered").int_at("items.size") == 0
    expect bob.get("/uncovered").int_at("items.size") == 1
  })
}

test "a coach's uncovered list stops where their longest workout does" {
  with_server(() => {
    (ann, bob) = (coach("ann"), coach("bob"))
    (kip, tum) = (fit_pacemaker("kip", ann), fit_pacemaker("tum", ann))
    group = post(bob, kilometers(3)).group()
    for reps in [1, 2, 1] { _ = post(ann, kilometers(reps)) }
    _ = claim_leg(kip, group, 1, 0, 1_000)
    expect ann.get("/uncovered").json_at("items.0.stretches")
      == `[{"rep":2,"from":0,"to":1000,"pace":180,"starts_at":"2027-03-02T06:04:30.000Z"}]`

    _ = claim_leg(tum, group, 2, 0, 1_000)
    expect ann.get("/uncovered").int_at("items.size") == 0
    expect bob.get("/uncovered").int_at("items.0.stretches.0.rep") == 3
  })
}

// Each workout's meters in all, claimed and uncovered.
fn totals(group: ShownGroup) -> List<(Int, Int, Int)> {
  group.workouts.map(own => (own.meters, own.claimed_meters, own.uncovered_meters))
}

fn whole_reps(numbers: [Int]) -> List<(Int, Int, Int)> { numbers.map(rep => (rep, 0, 1_000)) }

test "each coach sees what's claimed and uncovered of their own athlete's reps" {
  with_server(() => {
    Camp { ann, bob, kip, tum, .. } = new_camp()
    group = eight_and_twelve_kilometers(ann, bob)
    _ = (lead_rep(kip, group, 1), lead_rep(tum, group, 9))
    expect totals(show(ann, group)) == [(8_000, 1_000, 7_000), (12_000, 2_000, 10_000)]
    expect uncovered(ann, group) == whole_reps([2, 3, 4, 5, 6, 7, 8])
    expect uncovered(bob, group) == whole_reps([2, 3, 4, 5, 6, 7, 8, 10, 11, 12])
  })
}

test "a stretch that goes past an athlete's finish covers them to that finish" {
  with_server(() => {
    Camp { ann, bob, kip, tum, .. } = new_camp()
    (group, _) = (post_long_run(ann, 25_000).group(), post_long_run(bob, 35_000))
    _ = (lead(kip, group, 1, 0, 20_000), lead(tum, group, 1, 20_000, 30_000))
    expect totals(show(ann, group)) == [(25_000, 25_000, 0), (35_000, 30_000, 5_000)]
    expect openings_in(ann, "/uncovered", group) is none
  })
}

test "a coach's uncovered list stops within the rep in which their athlete steps off" {
  with_server(() => {
    Camp { ann, bob, .. } = new_camp()
    group = post(ann, over([1_000, 800], 170, 60)).group()
    expect post(bob, kilometers(3, 174, 60)).group() == group
    expect uncovered(ann, group) == [(1, 0, 1_000), (2, 0, 800)]
  })
}
