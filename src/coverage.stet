// How much of a group, or of one workout in it, has a leader, and which legs have none.
import ./group { Group }
import ./lineup { Lineup }
import ./plan { Leg, Plan, Rep }
import ./workout { longest }

pub spec fn claimed_in(group: Group) -> Int { group.lineups.sum(lineup => lineup.claimed_meters()) }

// How much of a member's workout has a leader.
pub fn claimed_meters_of(group: Group, wanted: Plan) -> Int {
  require wanted.reps.size <= group.lineups.size
  claim result == claimed_over(group.lineups, wanted.reps)

  var total = 0
  for i, rep in wanted.reps { total += group.lineups[i].claimed_before(rep.meters) }
  total
}

// The claimed meters of each rep's lineup, as far as that rep goes.
pub spec fn claimed_over(lineups: [Lineup], reps: [Rep]) -> Int {
  last = reps.last() else return 0
  lineup = lineups.get(reps.size - 1) else return 0
  claimed_over(lineups, reps[..reps.size - 1])
    + lineup.stretches.sum(stretch => stretch.span.meters_before(last.meters))
}

// What nobody leads of a member's workout, in running order.
pub fn uncovered(group: Group, wanted: Plan) -> List<Leg> {
  require wanted.is_start_of(group.plan)
  claim result.sum(leg => leg.span.to - leg.span.from) + claimed_meters_of(group, wanted)
    == wanted.meters()
  claim every leg in result {
    leg.rep < wanted.reps.size and leg.span.to <= wanted.reps[leg.rep].meters
  }

  claim every i, rep in wanted.reps {
    every meter in 0..rep.meters {
      (any leg in result { leg.rep == i and leg.span.covers(meter) })
        == not group.lineups[i].has_leader_at(meter)
    }
  }

  var legs = List<Leg>()
  for i, rep in wanted.reps {
    invariant legs.sum(leg => leg.span.to - leg.span.from)
        + claimed_over(group.lineups, wanted.reps[..i])
      == wanted.reps[..i].sum(done => done.meters)
    invariant every leg in legs { leg.rep < i and leg.span.to <= wanted.reps[leg.rep].meters }

    legs.append(group.lineups[i].gaps(rep.meters).map(span => Leg { rep: i, span }))
  }

  legs
}

// What nobody leads, as far as the finish of this coach's longest workout.
pub fn uncovered_for(group: Group, coach: Str) -> List<Leg> {
  claim every leg in result { group.is_run_for(coach, leg.rep, leg.span.to - 1) }
  claim every rep, lineup in group.lineups {
    every meter in 0..lineup.meters {
      (any leg in result { leg.rep == rep and leg.span.covers(meter) })
        == (group.is_run_for(coach, rep, meter) and not lineup.has_leader_at(meter))
    }
  }

  own = group.workouts.filter(workout => workout.coach == coach)
  wanted = (longest(own) else return []).wanted
  proof group.longest_goes_furthest(own, wanted)
  uncovered(group, wanted)
}
