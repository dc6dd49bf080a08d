// Which workouts share a group, and which group a workout joins.
import tasks
import server/scenarios
import ../replies { show }
import ../scenes {
  at, Camp, coach, eight_and_twelve_kilometers, kilometers, lead_rep, new_camp, over, post,
  post_long_run, wait_until, with_server,
}

with scenarios

test "close workouts share a group and a pace, and a distant one gets its own" {
  with_server(() => {
    (ann, bob) = (coach("ann"), coach("bob"))
    first = post(ann, kilometers(3))
    expect first.reply.int_at("group.meters") == 3_000
      and first.reply.int_at("group.reps.0.pace") == 180

    second = post(bob, kilometers(3, 184))
    expect second.group() == first.group()
    expect post(bob, kilometers(3, 187)).group() != first.group()

    group = ann.get(first.group())
    expect group.int_at("workouts.size") == 2 and group.text_at("workouts.1.coach") == "bob"
    expect group.int_at("reps.2.pace") == 182
  })
}

test "a workout joins the group whose pace is nearest" {
  with_server(() => {
    ann = coach("ann")
    (_, slower) = (post(ann, kilometers(3)), post(ann, kilometers(3, 188)))
    expect post(ann, kilometers(3, 185)).group() == slower.group()
  })
}

test "company counts before pace, and meters that only the group would run don't count" {
  with_server(() => {
    ann = coach("ann")
    (short, long) = (post(ann, kilometers(2)).group(), post(ann, kilometers(4, 187)).group())
    (reps, winner) = each((2, short), (3, long), (5, long))
    expect short != long and post(ann, kilometers(reps, 182)).group() == winner
  })
}

test "of two groups that are as near, a workout joins the earlier, and then the older" {
  with_server(() => {
    (ann, start) = (coach("ann"), each("06:00", "05:55"))
    (older, newer) = (post(ann, kilometers(3, 176)), post(ann, kilometers(3, 184), at(start)))
    expect older.group() != newer.group()
    winner = if start == "05:55" { newer } else { older }
    expect post(ann, kilometers(3)).group() == winner.group()
  })
}

test "nobody joins a group that has started" {
  with_server(() => {
    ann = coach("ann")
    first = post(ann, kilometers(3))
    wait_until("06:01")
    late = post(ann, kilometers(3), at("06:10"))
    expect late.group() != first.group()
  })
}

test "workouts that are posted at once end up within every range" {
  with_server(() => {
    (ann, paces) = (coach("ann"), [176, 180, 184])
    posts = simulate(only: [], () => tasks.map_index(3, i => post(ann, kilometers(3, paces[i]))))
    groups = posts.map(posted => posted.group())
    expect Set.of(groups).size == 2
    for i, group in groups {
      expect (ann.get(group).int_at("reps.0.pace") - paces[i]).abs() <= 3
    }
  })
}

test "a workout joins a led group for its company, though another's paces are nearer" {
  with_server(() => {
    Camp { ann, bob, kip, .. } = new_camp()
    first = eight_and_twelve_kilometers(ann, bob)
    _ = lead_rep(kip, first, 1)
    expect post(ann, kilometers(14, 183)).group() == first

    // The first group's ninth rep is fixed at 184, which this doesn't allow.
    second = post(bob, kilometers(10, 180)).group()
    expect second != first
    expect post(bob, kilometers(8, 180)).group() == second
    expect post(bob, kilometers(12, 181)).group() == first
  })
}

test "long runs share a group if the shorter finishes at a relief point" {
  with_server(() => {
    Camp { ann, bob, .. } = new_camp()
    group = post_long_run(ann, 25_000).group()
    expect post_long_run(bob, 35_000).group() == group and show(ann, group).meters == 35_000
    expect post_long_run(bob, 27_000).group() != group
  })
}

test "only a workout's last rep may be shorter than the group's, and it ends at a relief point" {
  with_server(() => {
    Camp { ann, bob, .. } = new_camp()
    group = post(ann, over([1_000, 800], 170, 60)).group()
    expect post(bob, kilometers(3, 174, 60)).group() == group

    second = post(bob, over([1_000, 900], 172, 60)).group()
    third = post(bob, over([1_000, 2_000], 172, 60)).group()
    expect second != group and third != group and third != second
  })
}

test "a full group starts another, and takes a workout again once it has room" {
  with_server(() => {
    Camp { ann, bob, .. } = new_camp()
    posts = List.filled_by(31, i => post(ann, kilometers(1), athlete: "Athlete {i + 1}"))
    (older, newer) = (posts[0].group(), posts[30].group())
    expect posts[..30].all(posted => posted.group() == older) and newer != older

    expect ann.delete(posts[0].workout()).status() == 204
    expect show(ann, older).workouts.size == 29 and show(ann, newer).workouts.size == 1
    expect post(bob, kilometers(1)).group() == older
    expect post(bob, kilometers(1)).group() == newer
  })
}
