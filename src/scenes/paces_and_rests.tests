// The paces and rests that a group settles on, and when they're fixed.
import server/scenarios
import ../replies { openings_in, show, ShownGroup, stretches_of }
import ../scenes {
  at, Camp, claim_leg, coach, eight_and_twelve_kilometers, fit_pacemaker, id_of, kilometers,
  lead_rep, log_in, new_camp, over, post, with_server,
}

with scenarios

fn paces(group: ShownGroup) -> List<Int> { group.reps.map(rep => rep.pace) }

test "a longer workout shares the paces of the first reps, and gives the rest of the plan" {
  with_server(() => {
    Camp { ann, bob, .. } = new_camp()
    group = eight_and_twelve_kilometers(ann, bob)
    shown = show(ann, group)
    expect shown.meters == 12_000 and paces(shown) == List.filled(8, 182) + List.filled(4, 184)
    expect shown.reps[..11].map(rep => rep.rest_seconds) == List.filled(7, 90) + List.filled(4, 100)
    expect openings_in(bob, "/uncovered", group).map(legs => legs[8].starts_at)
      == some(at("06:36:26"))
  })
}

test "a longer workout adds its reps to a led group, and leaves the stretches as they were" {
  with_server(() => {
    Camp { ann, bob, kip, tum, .. } = new_camp()
    group = eight_and_twelve_kilometers(ann, bob)
    _ = (lead_rep(kip, group, 1), lead_rep(tum, group, 9))
    (before, tums) = (show(ann, group), stretches_of(tum).body)

    expect post(ann, kilometers(14, 183)).group() == group
    shown = show(ann, group)
    expect shown.meters == 14_000 and paces(shown) == paces(before) + [183, 183]
    expect shown.reps[11].rest_seconds == 90
    expect stretches_of(tum).body == tums and tums.contains("T06:36:26.000Z")
    expect claim_leg(kip, group, 13, 0, 1_000).text_at("starts_at") == "2027-03-02T06:55:12.000Z"
  })
}

test "an athlete who steps off within a rep has a say in its pace" {
  with_server(() => {
    Camp { ann, bob, .. } = new_camp()
    group = post(ann, over([1_000, 800], 170, 60)).group()
    expect post(bob, kilometers(3, 174, 60)).group() == group
    expect paces(show(ann, group)) == [172, 172, 174]
  })
}

test "a group that loses its last leader goes back to its members' own pace" {
  with_server(() => {
    (ann, bob) = (coach("ann"), coach("bob"))
    (kip, first) = (fit_pacemaker("kip", ann), post(ann, kilometers(3)))
    group = first.group()
    stretch = lead_rep(kip, group, 1)
    expect post(bob, kilometers(3, 183)).group() == group
    expect ann.delete(first.workout()).status() == 204
    expect bob.get(group).int_at("reps.0.pace") == 180

    is_given_up = each(true, false)
    _ = if is_given_up {
      kip.delete(stretch)
    } else {
      log_in("manager").delete("/people/{id_of(kip)}")
    }

    expect bob.get(group).int_at("claimed_meters") == 0
    expect bob.get(group).int_at("reps.0.pace") == 183
  })
}
