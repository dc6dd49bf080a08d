// How late a pacemaker's own splits show them to be running in a group. This is the code that runs,
// and delays_spec.stet specifies it.
import ./ability { Millis }
import ./delays_spec
import ./group { Group }
import ./plan { Leg, max_meters }

// How late they end this leg: the sum of what their timed splits were over target, on it and on
// their earlier stretches in the group. It needn't have been claimed yet.
pub fn add_up_delay(group: Group, pacemaker_id: Str, leg: Leg) -> Millis {
  require leg.rep < group.lineups.size
  claim never panics
  claim result == delays_spec.delay_at_end(group, pacemaker_id, leg)

  var total = 0
  for rep in 0..leg.rep + 1 {
    invariant total == delays_spec.delay_from_first_reps(group, pacemaker_id, rep, leg)

    pace = group.plan.reps[rep].pace
    stretches = group.lineups[rep].stretches

    spec earlier = total
    proof delays_spec.delay_is_bounded(group, pacemaker_id, rep + 1, leg)

    for at, stretch in stretches {
      invariant total
        == earlier + delays_spec.overruns(stretches[..at], pacemaker_id, pace, rep, leg)

      spec done = stretches[..at]
      proof delays_spec.overruns_are_bounded(done, pacemaker_id, pace, rep, leg, max_meters)

      some(:timed(millis)) = stretch.split else continue
      if stretch.pacemaker == pacemaker_id and (rep < leg.rep or stretch.span.from < leg.span.to) {
        total += max(millis - stretch.span.meters() * pace, 0)
      }
    }
  }

  total
}
