// Splits a group's uncovered distance into stretches that one pacemaker can hold.
import ./group { Group }
import ./pacemaker { Pacemaker }
import ./plan { Leg, Point, Span }

// Each offer is as long as it can be, and the next begins where it ends. They're alternatives:
// taking one may rule out the next, because of the recovery.
pub fn offers(group_id: Str, group: Group, pacemaker: Pacemaker, now: Moment) -> List<Leg> {
  claim every leg in result { group.refusal(group_id, pacemaker, leg, now) is none }
  claim every leg in result {
    pacemaker.form.can_hold(group.plan.effort(leg))
      and pacemaker.is_rested_for(group.commitment(group_id, pacemaker.id, leg))
  }

  // Some athlete runs all of it.
  claim every leg in result {
    any workout in group.workouts { workout.runs(leg.rep, leg.span.to - 1) }
  }

  var legs = List<Leg>()
  for index, rep in group.plan.reps {
    var from: Point = 0
    while from < rep.meters {
      if longest_leg(group_id, group, pacemaker, index, from, now) is some(leg) {
        legs.push(leg)
        from = leg.span.to
      } else {
        from = group.plan.next_relief_point(index, from)
      }
    }
  }

  legs
}

// Whatever rules out a leg also rules out a longer one from the same point, so this stops at the
// first refusal.
fn longest_leg(
  group_id: Str,
  group: Group,
  pacemaker: Pacemaker,
  rep: Size,
  from: Point,
  now: Moment,
) -> Leg? {
  claim if result is some(leg) { group.refusal(group_id, pacemaker, leg, now) is none }

  var longest: Leg? = none, to = from
  while to < group.plan.reps[rep].meters {
    to = group.plan.next_relief_point(rep, to)
    leg = Leg { rep, span: Span { from, to } }
    if group.refusal(group_id, pacemaker, leg, now) is not none { break }
    longest = leg
  }

  longest
}
