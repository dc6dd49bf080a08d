// The claimed and uncovered meters of each workout, and the list that a coach gets.
import server/scenarios
import ../replies { openings_in, show, ShownGroup, uncovered }
import ../scenes {
  Camp, eight_and_twelve_kilometers, kilometers, lead, lead_rep, new_camp, over, post,
  post_long_run, with_server,
}

with scenarios

// Each workout's meters in all, claimed and uncovered.
fn totals(group: ShownGroup) -> List<(Int, Int, Int)> {
  group.workouts.map(own => (own.meters, own.claimed_meters, own.uncovered_meters))
}

fn whole_reps(numbers: [Int]) -> List<(Int, Int, Int)> { numbers.map(rep => (rep, 0, 1_000)) }

test "each coach sees what's claimed and uncovered of their own athlete's reps" {
  with_server(() => {
    Camp { ann, bob, kip, tum, .. } = new_camp()
    group = eight_and_twelve_kilometers(ann, bob)
    _ = (lead_rep(kip, group, 1), lead_rep(tum, group, 9))
    expect totals(show(ann, group)) == [(8_000, 1_000, 7_000), (12_000, 2_000, 10_000)]
    expect uncovered(ann, group) == whole_reps([2, 3, 4, 5, 6, 7, 8])
    expect uncovered(bob, group) == whole_reps([2, 3, 4, 5, 6, 7, 8, 10, 11, 12])
  })
}

test "a stretch that goes past an athlete's finish covers them to that finish" {
  with_server(() => {
    Camp { ann, bob, kip, tum, .. } = new_camp()
    (group, _) = (post_long_run(ann, 25_000).group(), post_long_run(bob, 35_000))
    _ = (lead(kip, group, 1, 0, 20_000), lead(tum, group, 1, 20_000, 30_000))
    expect totals(show(ann, group)) == [(25_000, 25_000, 0), (35_000, 30_000, 5_000)]
    expect openings_in(ann, "/uncovered", group) is none
  })
}

test "a coach's uncovered list stops within the rep in which their athlete steps off" {
  with_server(() => {
    Camp { ann, bob, .. } = new_camp()
    group = post(ann, over([1_000, 800], 170, 60)).group()
    expect post(bob, kilometers(3, 174, 60)).group() == group
    expect uncovered(ann, group) == [(1, 0, 1_000), (2, 0, 800)]
  })
}
