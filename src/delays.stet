// How late a pacemaker's own splits show them to be running in a group.
import ./ability { Millis, slowest_believable_pace }
import ./group { Group }
import ./lineup { no_meter_has_two_leaders }
import ./plan { Leg, max_meters, Pace, Point }
import ./stretch { Duty, Stretch }

// How late they end this leg: the sum of what their timed splits were over target, on it and on
// their earlier stretches in the group. It needn't have been claimed yet.
pub fn delay_after(group: Group, pacemaker_id: Str, leg: Leg) -> Millis {
  require leg.rep < group.lineups.size
  claim never panics
  claim result == delay_of(group, pacemaker_id, leg)

  var total = 0
  for rep in 0..leg.rep + 1 {
    invariant total == delay_over(group, pacemaker_id, rep, leg)

    pace = group.plan.reps[rep].pace
    stretches = group.lineups[rep].stretches
    proof delay_is_bounded(group, pacemaker_id, rep, leg)
    proof delay_is_bounded(group, pacemaker_id, rep + 1, leg)
    for at, stretch in stretches {
      invariant total
        == delay_over(group, pacemaker_id, rep, leg)
          + overruns(stretches[..at], pacemaker_id, pace, rep, leg)

      proof overruns_are_bounded(stretches[..at], pacemaker_id, pace, rep, leg, max_meters)
      some(:timed(millis)) = stretch.split else continue
      if stretch.pacemaker == pacemaker_id and (rep < leg.rep or stretch.span.from < leg.span.to) {
        total += max(millis - stretch.span.meters() * pace, 0)
      }
    }
  }

  total
}

// The same sum, for claims. Reps after the leg's, and stretches after it in its own, are left out.
pub spec fn delay_of(group: Group, pacemaker_id: Str, leg: Leg) -> Millis {
  proof delay_is_bounded(group, pacemaker_id, leg.rep + 1, leg)

  delay_over(group, pacemaker_id, leg.rep + 1, leg)
}

// The part of that which comes from this many of the first reps.
spec fn delay_over(group: Group, pacemaker_id: Str, reps: Int, leg: Leg) -> Int {
  if reps <= 0 { return 0 }
  rep = reps - 1
  earlier = delay_over(group, pacemaker_id, rep, leg)
  lineup = group.lineups.get(rep) else return earlier
  earlier + overruns(lineup.stretches, pacemaker_id, group.plan.reps[rep].pace, rep, leg)
}

spec fn overruns(stretches: [Stretch], pacemaker_id: Str, pace: Pace, rep: Int, leg: Leg) -> Int {
  timed_by(stretches, pacemaker_id).sum(stretch => {
    if stretch.split is some(:timed(millis))
        and (rep < leg.rep or stretch.span.from < leg.span.to) {
      max(millis - (stretch.span.to - stretch.span.from) * pace, 0)
    } else {
      0
    }
  })
}

spec fn timed_by(stretches: [Stretch], pacemaker_id: Str) -> [Stretch] {
  stretches.filter(stretch => stretch.pacemaker == pacemaker_id and stretch.split is not none)
}

// No delay is longer than the slowest believable time for the session, so the search for a
// pacemaker's stretches can leave out old groups.
proof fn delay_is_bounded(group: Group, pacemaker_id: Str, reps: Int, leg: Leg) {
  require reps >= 0
  claim 0
    <= delay_over(group, pacemaker_id, reps, leg)
    <= slowest_believable_pace
      * group.plan.reps[..min(reps, group.plan.reps.size)].sum(rep => rep.meters)

  if reps > 0 {
    delay_is_bounded(group, pacemaker_id, reps - 1, leg)
    if group.lineups.get(reps - 1) is some(lineup) {
      overruns_are_bounded(
        lineup.stretches,
        pacemaker_id,
        group.plan.reps[reps - 1].pace,
        reps - 1,
        leg,
        lineup.meters,
      )
    }
  }
}

proof fn overruns_are_bounded(
  stretches: [Stretch],
  pacemaker_id: Str,
  pace: Pace,
  rep: Int,
  leg: Leg,
  end: Point,
) {
  require every stretch in stretches { stretch.is_no_slower_than_believable() }
  require every i in 1..stretches.size { stretches[i - 1].span.to <= stretches[i].span.from }
  require if stretches.last() is some(last) { last.span.to <= end }
  claim 0 <= overruns(stretches, pacemaker_id, pace, rep, leg) <= slowest_believable_pace * end

  if stretches.last() is some(last) {
    overruns_are_bounded(
      stretches[..stretches.size - 1],
      pacemaker_id,
      pace,
      rep,
      leg,
      last.span.from,
    )
  }
}

// A delay depends on nothing but the pacemaker's own stretches that have a split.
pub proof fn same_splits_same_delay(a: Group, b: Group, pacemaker_id: Str, reps: Int, leg: Leg) {
  require every duty: Duty {
    if duty.stretch.pacemaker == pacemaker_id and duty.stretch.split is not none {
      a.has_duty(duty) == b.has_duty(duty)
    }
  }

  claim delay_over(a, pacemaker_id, reps, leg) == delay_over(b, pacemaker_id, reps, leg)

  if reps > 0 {
    rep = reps - 1
    same_splits_same_delay(a, b, pacemaker_id, rep, leg)
    if rep < a.lineups.size { splits_are_kept(a, b, pacemaker_id, rep) }
    if rep < b.lineups.size { splits_are_kept(b, a, pacemaker_id, rep) }
    if a.lineups.get(rep) is some(ours) and b.lineups.get(rep) is some(theirs) {
      no_meter_has_two_leaders(ours)
      no_meter_has_two_leaders(theirs)
      same_members_sorted(
        timed_by(ours.stretches, pacemaker_id),
        timed_by(theirs.stretches, pacemaker_id),
        (x, y) => x.span.to <= y.span.from,
      )
    }
  }
}

proof fn splits_are_kept(a: Group, b: Group, pacemaker_id: Str, rep: Int) {
  require every duty: Duty {
    if duty.stretch.pacemaker == pacemaker_id and duty.stretch.split is not none {
      a.has_duty(duty) == b.has_duty(duty)
    }
  }

  require 0 <= rep < a.lineups.size
  claim every stretch in timed_by(a.lineups[rep].stretches, pacemaker_id) {
    rep < b.lineups.size
      and timed_by(b.lineups[rep].stretches, pacemaker_id).has(stretch)
      and a.plan.reps[rep].pace == b.plan.reps[rep].pace
  } by {
    prove b.has_duty(Duty { rep, stretch, effort: a.plan.effort(Leg { rep, span: stretch.span }) })
  }
}
