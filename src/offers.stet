// Splits a group's uncovered distance into stretches that one pacemaker can hold.
import ./judging { GroupRow }
import ./pacemaker { Pacemaker }
import ./plan { Leg, Point, Span }

// Each offer is as long as it can be, and the next begins where it ends. They're alternatives:
// taking one may rule out the next, because of the recovery.
pub fn offers(row: GroupRow, pacemaker: Pacemaker, now: Moment) -> List<Leg> {
  claim every leg in result { row.refusal(pacemaker, leg, now) is none }
  claim every leg in result {
    pacemaker.form.can_hold(row.group.plan.effort(leg))
      and pacemaker.is_rested_for(row.commitment(pacemaker.id, leg))
  }

  // Some athlete runs all of it.
  claim every leg in result {
    any workout in row.group.workouts { workout.runs(leg.rep, leg.span.to - 1) }
  }

  var legs = List<Leg>()
  for index, rep in row.group.plan.reps {
    var from: Point = 0
    while from < rep.meters {
      if longest_leg(row, pacemaker, index, from, now) is some(leg) {
        legs.push(leg)
        from = leg.span.to
      } else {
        from = row.group.plan.next_relief_point(index, from)
      }
    }
  }

  legs
}

// Whatever rules out a leg also rules out a longer one from the same point, so this stops at the
// first refusal.
fn longest_leg(row: GroupRow, pacemaker: Pacemaker, rep: Size, from: Point, now: Moment) -> Leg? {
  claim if result is some(leg) { row.refusal(pacemaker, leg, now) is none }

  var longest: Leg? = none, to = from
  while to < row.group.plan.reps[rep].meters {
    to = row.group.plan.next_relief_point(rep, to)
    leg = Leg { rep, span: Span { from, to } }
    if row.refusal(pacemaker, leg, now) is not none { break }
    longest = leg
  }

  longest
}
