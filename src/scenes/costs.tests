// What each athlete's pacing costs. privacy.tests has who may see that.
import json
import server/scenarios
import ../replies { show, ShownGroup }
import ../scenes {
  Camp, kilometers, lead, lead_rep, new_camp, over, post, post_long_run, report, report_drop_out,
  set_rate, wait_until, with_server,
}

with scenarios

test "thirty athletes who run the same laps owe the same, to within a shilling" {
  with_server(() => {
    Camp { ann, kip, .. } = new_camp()
    laps = over(List.filled(25, 400), rest_seconds: 90)
    group = post(ann, laps).group()
    for _ in 1..30 { expect post(ann, laps).group() == group }
    for rep in 1..=25 { _ = lead(kip, group, rep, 0, 400) }
    expect show(ann, group).cost == 1_000
    expect show(ann, group).costs() == List.filled(10, 34) + List.filled(20, 33)
  })
}

test "leftover shillings go round in running order, whatever order the stretches were claimed in" {
  with_server(() => {
    Camp { ann, bob, tum, .. } = new_camp()
    group = post(ann, kilometers(2, rest_seconds: 180)).group()
    for client in [bob, ann] {
      expect post(client, kilometers(4, rest_seconds: 180)).group() == group
    }

    for (rep, owed) in [
      (4, [0, 63, 62]),
      (3, [0, 125, 125]),
      (2, [42, 167, 166]),
      (1, [84, 208, 208]),
    ] {
      _ = lead_rep(tum, group, rep)
      expect show(ann, group).costs() == owed[..]
    }
  })
}

fn bill(group_json: Str) -> Text {
  group = json.decode<ShownGroup>(group_json)
  shares = group.workouts.map(workout => "{workout.athlete} {workout.cost}").join(", ")
  "{shares}; group {group.cost}"
}

test "each stretch is shared by those who run it, and a newcomer shares the earlier ones too" {
  with_server(() => {
    Camp { ann, bob, kip, tum, .. } = new_camp()
    _ = post(ann, kilometers(2))
    joy = post(bob, kilometers(4), athlete: "Joy")
    expect bill(joy.reply.json_at("group")) == "Faith 0, Joy 0; group 0"

    _ = (lead_rep(kip, joy.group(), 1), lead_rep(tum, joy.group(), 3))
    expect bill(ann.get(joy.group()).body) == "Faith 50, Joy 175; group 225"

    mercy = post(ann, over([1_000, 1_000, 400], rest_seconds: 90), athlete: "Mercy")
    expect bill(mercy.reply.json_at("group")) == "Faith 34, Joy 123, Mercy 68; group 225"
  })
}

// The paths of a group, of Faith's workout in it, and of the stretches on three of its reps.
data Intervals { group: Text, faith: Text, first: Text, third: Text, fourth: Text }

// Faith runs 2,000 m, Joy 4,000 m and Mercy 2,400 m. Kip leads the first rep for 100 shillings, Tum
// the third for 125, and Kip the fourth for 200, since his rate has gone up.
fn intervals_for_three(camp: Camp) -> Intervals {
  Camp { manager, ann, bob, kip, tum, .. } = camp
  faith = post(ann, kilometers(2))
  group = post(bob, kilometers(4), athlete: "Joy").group()
  (first, third) = (lead_rep(kip, group, 1), lead_rep(tum, group, 3))
  _ = post(ann, over([1_000, 1_000, 400], rest_seconds: 90), athlete: "Mercy")
  expect set_rate(manager, "kip", 200).status() == 200
  Intervals { group, faith: faith.workout(), first, third, fourth: lead_rep(kip, group, 4) }
}

test "a stretch costs the fee that it was claimed for, and a withdrawn workout owes nothing" {
  with_server(() => {
    camp = new_camp()
    Intervals { group, faith, .. } = intervals_for_three(camp)
    expect bill(camp.manager.get("/groups").json_at("items.0"))
      == "Faith 34, Joy 323, Mercy 68; group 425"

    expect camp.ann.delete(faith).status() == 204
    expect bill(camp.bob.get(group).body) == "Joy 340, Mercy 85; group 425"
  })
}

test "a stretch costs what its latest split pays, and nothing once it's cleared" {
  with_server(() => {
    camp = new_camp()
    Camp { ann, bob, .. } = camp
    Intervals { group, faith, first, third, fourth } = intervals_for_three(camp)
    expect ann.delete(faith).status() == 204

    wait_until("07:00")
    expect report(bob, third, 190).int_at("stretch.pay") == 63
    expect bill(ann.get(group).body) == "Joy 295, Mercy 68; group 363"

    expect report_drop_out(bob, first).status() == 200
    expect bob.delete(fourth).status() == 204
    expect report(bob, third, 180).status() == 200
    expect bill(bob.get(group).body) == "Joy 90, Mercy 35; group 125"
  })
}

test "an athlete pays for a stretch up to their finish, and not once the group shrinks past it" {
  with_server(() => {
    Camp { manager, ann, bob, kip, tum, .. } = new_camp()
    expect set_rate(manager, "kip", 200).status() == 200
    (group, joy) = (post_long_run(ann, 25_000).group(), post_long_run(bob, 35_000, "Joy"))
    _ = (lead(kip, group, 1, 0, 20_000), lead(tum, group, 1, 20_000, 30_000))
    expect bill(ann.get(group).body) == "Faith 2417, Joy 2833; group 5250"

    expect bob.delete(joy.workout()).status() == 204
    expect bill(ann.get(group).body) == "Faith 4000; group 4000"
  })
}
