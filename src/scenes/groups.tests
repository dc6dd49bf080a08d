// Which workouts share a group, and which group a workout joins.
import server/scenarios
import ../replies { show }
import ../scenes {
  Camp, eight_and_twelve_kilometers, kilometers, lead_rep, new_camp, over, post, post_long_run,
  with_server,
}

with scenarios

test "a workout joins a led group for its company, though another's paces are nearer" {
  with_server(() => {
    Camp { ann, bob, kip, .. } = new_camp()
    first = eight_and_twelve_kilometers(ann, bob)
    _ = lead_rep(kip, first, 1)
    expect post(ann, kilometers(14, 183)).group() == first

    // The first group's ninth rep is fixed at 184, which this doesn't allow.
    second = post(bob, kilometers(10, 180)).group()
    expect second != first
    expect post(bob, kilometers(8, 180)).group() == second
    expect post(bob, kilometers(12, 181)).group() == first
  })
}

test "long runs share a group if the shorter finishes at a relief point" {
  with_server(() => {
    Camp { ann, bob, .. } = new_camp()
    group = post_long_run(ann, 25_000).group()
    expect post_long_run(bob, 35_000).group() == group and show(ann, group).meters == 35_000
    expect post_long_run(bob, 27_000).group() != group
  })
}

test "only a workout's last rep may be shorter than the group's, and it ends at a relief point" {
  with_server(() => {
    Camp { ann, bob, .. } = new_camp()
    group = post(ann, over([1_000, 800], 170, 60)).group()
    expect post(bob, kilometers(3, 174, 60)).group() == group

    second = post(bob, over([1_000, 900], 172, 60)).group()
    third = post(bob, over([1_000, 2_000], 172, 60)).group()
    expect second != group and third != group and third != second
  })
}
