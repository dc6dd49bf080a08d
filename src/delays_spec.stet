// What a pacemaker's delay should be, and the proofs about that. None of this runs. The claims in
// delays.stet hold its code to this, so keep the two apart.
import ./ability { Millis, slowest_believable_pace }
import ./group { Group }
import ./lineup { no_meter_has_two_leaders }
import ./plan { Leg, Pace, Point }
import ./stretch { Duty, Stretch }

// How late they end this leg. Reps after the leg's, and stretches after it in its own, are left
// out.
pub spec fn delay_at_end(group: Group, pacemaker_id: Str, leg: Leg) -> Millis {
  proof delay_is_bounded(group, pacemaker_id, leg.rep + 1, leg)

  delay_from_first_reps(group, pacemaker_id, leg.rep + 1, leg)
}

// The part of that which comes from this many of the first reps.
pub spec fn delay_from_first_reps(group: Group, pacemaker_id: Str, reps: Int, leg: Leg) -> Int {
  if reps <= 0 { return 0 }
  rep = reps - 1
  earlier = delay_from_first_reps(group, pacemaker_id, rep, leg)
  lineup = group.lineups.get(rep) else return earlier
  earlier + overruns(lineup.stretches, pacemaker_id, group.plan.reps[rep].pace, rep, leg)
}

// The part which comes from these stretches of one rep.
pub spec fn overruns(
  stretches: [Stretch],
  pacemaker_id: Str,
  pace: Pace,
  rep: Int,
  leg: Leg,
) -> Int {
  reported_stretches(stretches, pacemaker_id).sum(stretch => {
    if stretch.split is some(:timed(millis))
        and (rep < leg.rep or stretch.span.from < leg.span.to) {
      max(millis - (stretch.span.to - stretch.span.from) * pace, 0)
    } else {
      0
    }
  })
}

// Those of theirs that have a split, whether that's a time or a drop-out.
spec fn reported_stretches(stretches: [Stretch], pacemaker_id: Str) -> [Stretch] {
  stretches.filter(stretch => stretch.pacemaker == pacemaker_id and stretch.split is not none)
}

// No delay is longer than the slowest believable time for the session, so the search for a
// pacemaker's stretches can leave out old groups.
pub proof fn delay_is_bounded(group: Group, pacemaker_id: Str, reps: Int, leg: Leg) {
  require reps >= 0
  claim 0
    <= delay_from_first_reps(group, pacemaker_id, reps, leg)
    <= slowest_believable_pace
      * group.plan.reps[..min(reps, group.plan.reps.size)].sum(rep => rep.meters)

  if reps > 0 {
    delay_is_bounded(group, pacemaker_id, reps - 1, leg)
    if group.lineups.get(reps - 1) is some(lineup) {
      overruns_are_bounded(
        lineup.stretches,
        pacemaker_id,
        group.plan.reps[reps - 1].pace,
        reps - 1,
        leg,
        lineup.meters,
      )
    }
  }
}

pub proof fn overruns_are_bounded(
  stretches: [Stretch],
  pacemaker_id: Str,
  pace: Pace,
  rep: Int,
  leg: Leg,
  end: Point,
) {
  require every stretch in stretches { stretch.is_no_slower_than_believable() }
  require every i in 1..stretches.size { stretches[i - 1].span.to <= stretches[i].span.from }
  require if stretches.last() is some(last) { last.span.to <= end }
  claim 0 <= overruns(stretches, pacemaker_id, pace, rep, leg) <= slowest_believable_pace * end

  if stretches.last() is some(last) {
    overruns_are_bounded(
      stretches[..stretches.size - 1],
      pacemaker_id,
      pace,
      rep,
      leg,
      last.span.from,
    )
  }
}

// A delay depends on nothing but the pacemaker's own stretches that have a split.
pub proof fn same_splits_same_delay(a: Group, b: Group, pacemaker_id: Str, reps: Int, leg: Leg) {
  require every duty: Duty {
    if duty.stretch.pacemaker == pacemaker_id and duty.stretch.split is not none {
      a.has_duty(duty) == b.has_duty(duty)
    }
  }

  claim delay_from_first_reps(a, pacemaker_id, reps, leg)
    == delay_from_first_reps(b, pacemaker_id, reps, leg)

  if reps > 0 {
    rep = reps - 1
    same_splits_same_delay(a, b, pacemaker_id, rep, leg)
    if rep < a.lineups.size { splits_are_kept(a, b, pacemaker_id, rep) }
    if rep < b.lineups.size { splits_are_kept(b, a, pacemaker_id, rep) }
    if a.lineups.get(rep) is some(ours) and b.lineups.get(rep) is some(theirs) {
      no_meter_has_two_leaders(ours)
      no_meter_has_two_leaders(theirs)
      same_members_sorted(
        reported_stretches(ours.stretches, pacemaker_id),
        reported_stretches(theirs.stretches, pacemaker_id),
        (x, y) => x.span.to <= y.span.from,
      )
    }
  }
}

proof fn splits_are_kept(a: Group, b: Group, pacemaker_id: Str, rep: Int) {
  require every duty: Duty {
    if duty.stretch.pacemaker == pacemaker_id and duty.stretch.split is not none {
      a.has_duty(duty) == b.has_duty(duty)
    }
  }

  require 0 <= rep < a.lineups.size
  claim every stretch in reported_stretches(a.lineups[rep].stretches, pacemaker_id) {
    rep < b.lineups.size
      and reported_stretches(b.lineups[rep].stretches, pacemaker_id).has(stretch)
      and a.plan.reps[rep].pace == b.plan.reps[rep].pace
  } by {
    prove b.has_duty(Duty { rep, stretch, effort: a.plan.effort(Leg { rep, span: stretch.span }) })
  }
}
