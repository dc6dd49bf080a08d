// How late a pacemaker's own splits show them to be running in a group.
import ./ability { Millis }
import ./group { Group }
import ./lineup { Stretch }
import ./plan { Leg, Pace }

// How late they end this leg: the sum of what their timed splits were over target, on it and on
// their earlier stretches in the group. It needn't have been claimed yet.
pub fn delay_after(group: Group, pacemaker_id: Str, leg: Leg) -> Millis {
  require leg.rep < group.lineups.size
  claim result == delay_of(group, pacemaker_id, leg)

  var total = 0
  for rep in 0..leg.rep + 1 {
    pace = group.plan.reps[rep].pace
    total += group.lineups[rep].stretches.sum(stretch => {
      some(:timed(millis)) = stretch.split else return 0
      if stretch.pacemaker != pacemaker_id { return 0 }
      if rep == leg.rep and stretch.span.from >= leg.span.to { return 0 }
      max(millis - stretch.span.meters() * pace, 0)
    })
  }

  total
}

pub spec fn delay_of(group: Group, pacemaker_id: Str, leg: Leg) -> Millis {
  range_list(0, leg.rep + 1).sum(rep => delay_in(group, pacemaker_id, rep, leg))
}

// The part of that which comes from one rep.
spec fn delay_in(group: Group, pacemaker_id: Str, rep: Int, leg: Leg) -> Int {
  lineup = group.lineups.get(rep) else return 0
  lineup.stretches
    .filter(stretch => {
      stretch.pacemaker == pacemaker_id
        and stretch.split is not none
        and (rep < leg.rep or stretch.span.from < leg.span.to)
    })
    .sum(stretch => overrun(stretch, group.plan.reps[rep].pace))
}

// A fast split takes nothing off.
spec fn overrun(stretch: Stretch, pace: Pace) -> Int {
  some(:timed(millis)) = stretch.split else return 0
  max(millis - (stretch.span.to - stretch.span.from) * pace, 0)
}
