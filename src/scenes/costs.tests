// What each athlete's pacing costs. privacy.tests has who may see that.
import server/scenarios
import ../replies { show }
import ../scenes { Camp, kilometers, lead, lead_rep, new_camp, over, post, with_server }

with scenarios

test "thirty athletes who run the same laps owe the same, to within a shilling" {
  with_server(() => {
    Camp { ann, kip, .. } = new_camp()
    laps = over(List.filled(25, 400), rest_seconds: 90)
    group = post(ann, laps).group()
    for _ in 1..30 { expect post(ann, laps).group() == group }
    for rep in 1..=25 { _ = lead(kip, group, rep, 0, 400) }
    expect show(ann, group).cost == 1_000
    expect show(ann, group).costs() == List.filled(10, 34) + List.filled(20, 33)
  })
}

test "leftover shillings go round in running order, whatever order the stretches were claimed in" {
  with_server(() => {
    Camp { ann, bob, tum, .. } = new_camp()
    group = post(ann, kilometers(2, rest_seconds: 180)).group()
    for client in [bob, ann] {
      expect post(client, kilometers(4, rest_seconds: 180)).group() == group
    }

    for (rep, owed) in [
      (4, [0, 63, 62]),
      (3, [0, 125, 125]),
      (2, [42, 167, 166]),
      (1, [84, 208, 208]),
    ] {
      _ = lead_rep(tum, group, rep)
      expect show(ann, group).costs() == owed[..]
    }
  })
}
