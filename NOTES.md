# Notes

## Open questions
None.

## What must always hold
1. Every pace and rest that my athlete runs is within the leeway that I allowed.
2. I'm never offered, or given, a stretch that my recent results don't show I can hold. A split
   that shows I really fell short keeps me from the same again.
3. I'm never offered, given or left holding a stretch that cuts into my recovery, before it or after
   it, counting the delays that my own splits show.
4. My athlete's claimed and uncovered meters add up to exactly the distance that I posted, and no
   meter has two leaders.
5. I'm paid once for a stretch, never above the fee that I claimed it for, and a reported stretch
   never drops out of my pay.
6. Nobody vouches for themselves: a pacemaker can't record their own results or splits, or set
   their own rate.
7. Other pacemakers aren't told my rate, my results, my splits or my pay. So a pacemaker gets no
   `cost` while another has a stretch in the group.
8. Once a manager is replaced, they can do and see nothing as manager.
9. Nobody is offered, or left holding, a meter that no athlete runs.
10. Someone joining or leaving never changes the start, distance, pace or fee of a stretch that I
    still hold.
11. The athletes' costs in a group add up to exactly what its stretches cost, to the shilling.
12. My athlete is charged nothing for a stretch that they run none of.
13. Once my stretch has started, only the manager or a coach whose athlete runs all of it can change
    my pay for it.
14. Athletes who run the same distances in a group owe the same, to within a shilling.

## Other rules
- One workout is a *start* of another if both have the same distances up to its finish, and that's
  one of the other's relief points, which include each rep's end. A workout can join a group if
  either is a start of the other, and a group always has the distances of its longest workout.
- A rep's pace is settled among the workouts that run some of it, and a rest has to suit only those
  that run the rep after it. While anyone has a stretch, the paces are fixed: a newcomer has to allow
  those that it would run, and the reps that it adds take its own targets.
- A group keeps the start and the spelling of the place from its first workout, and the rest before
  each rep from the workout that added that rep, even if they're withdrawn. The rest after the last
  rep doesn't matter.
- A workout joins the group with which it would run the most meters in company. A tie goes to the
  nearest paces over the reps that they'd share, then the earlier start, then the older group.
  Groups never merge with each other, and nobody joins one that has started.
- A mean pace is rounded to the slower second. A fee is rounded to the nearest shilling, and half a
  fee is rounded up.
- Withdrawing a group's longest workout shrinks it to the longest that's left. Each stretch that goes
  past the new finish is removed whole and unpaid, and if none is left, the paces are settled afresh.
  When the last workout is withdrawn, the group and its stretches go too. A withdrawal that would
  remove a stretch with a split, which takes a clock that's set back, gets 409 `reported`.
- A stretch that goes past an athlete's finish counts for them as far as that finish. A coach's
  uncovered list stops at the finish of their longest workout in each group.
- Ability is never extrapolated. A 30-minute 10 km doesn't earn a 400 m at 2:50 per km.
- Each pacemaker sets their own recovery. Travel isn't counted, between two places or between two
  relief points on a road.
- The manager sets each pacemaker's rate, and the service adds up what they've earned. It moves no
  money.
- Costs follow the group as it now stands, so a newcomer shares the stretches that were claimed
  before it joined, and a withdrawn workout owes nothing. The turns at the leftover shillings are
  worked out afresh too, so a change to one stretch can move the shillings of later ones.
- Pacemakers may see who leads what, so they can infer something of someone's ability from a claim,
  or from a stretch that's released after a bad split.
- Offers are alternatives, each as long as it can be. Any part of one between relief points can be
  claimed, unless the result behind it lapses before that part starts. A stretch can be claimed
  until it starts, even in a session that's under way.
- Except for recovery, "started" and "ended" go by the plan's timetable and the server's clock, and
  not by the splits. If the clock is set back, a stretch with no split is upcoming again, and isn't
  judged afresh.
- A stretch's coaches are those with an athlete in its group who runs it to its end.
- Until a stretch starts, its pacemaker can give it up, and a coach whose athlete runs any of it can
  clear it. Its coaches and the manager can clear it, unpaid, until its split is reported, which is
  how a no-show is recorded.
- Any of a stretch's coaches may clear it if it has no split, even if it was run, or change its split
  to a drop-out, with no time limit. Any coach can become one of those before the start, by posting
  a workout that joins the group and goes that far.
- A split can be reported once its stretch has started, by its coaches or the manager. The last
  report stands. Correcting one changes the delay that it carries, but doesn't give back the
  stretches that it released.
- Splits that an earlier version saved count by today's rules, but an upgrade releases nothing. A
  stretch that no longer fits goes at its pacemaker's next split, removed result or new recovery.
- A coach can lift what a slow split or a drop-out holds against someone, by recording a newer
  result. A drop-out leaves any distance open at 1 s per km slower. A result from the very moment
  that a stretch starts counts as older than its split.
- Nobody is notified of a release: it shows in the reply, in the pacemaker's stretches and in the
  coach's uncovered list.
- A long rest between reps doesn't absorb a delay, and a stretch that has no split yet adds none.
- A result or a split outside 80 to 2,400 s per km is refused as a slip, and so is a split under 80%
  of its target time, on a stretch of 100 m or more. A result can't be in the future.
- Anyone can join under any free name, and the manager enrolls by name, so they have to ask the
  person whether the account is theirs. No password can be changed or reset.
- Nobody changes role. The manager may be a coach too, but not a pacemaker. A pacemaker who is
  removed loses their upcoming stretches and keeps their earnings. A removed coach's workouts stay.
  Enrolling someone again brings them back.
- An upgrade takes nobody's rights, even those of a manager who was replaced under an earlier version.
- A manager whom an early version let enroll as a pacemaker keeps the rate that they set, and can
  only be removed. Replacing them as manager removes them too.
- A workout starts within 366 days, and has up to 100 reps and 100 km, at 90 to 1,200 s per km, with
  rests of up to an hour and relief points at least 100 m apart. Leeway is at most 120 s per km and
  120 minutes.
- A group holds 30 workouts, and the next starts another. A coach may be in 1,000 upcoming groups.
  A pacemaker may have 1,000 results and 1,000 upcoming stretches.
