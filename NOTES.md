# Notes

## Open questions
None.

## What must always hold
1. My athlete is never put in a group whose pace is outside the range that I allowed.
2. I'm never offered, or given, a stretch that my recent results don't show I can hold. A split
   that shows I really fell short keeps me from the same again.
3. I'm never offered, or given, a stretch that cuts into my recovery, before it or after it, also
   when my split shows that I finished late in another group.
4. Claimed and uncovered stretches add up to the workout's distance, to the meter, and no meter has
   two leaders.
5. I'm paid once for a stretch, never above the fee that I claimed it for, and a reported stretch
   never drops out of my pay.
6. Nobody vouches for themselves: a pacemaker can't record their own results or splits, or set
   their own rate.
7. Other pacemakers aren't told my rate, my results, my splits or my pay.
8. Once a manager is replaced, they can do and see nothing as manager.

## Other rules
- Workouts merge only if their distances are all the same, so 5 x 1000 m doesn't share with
  6 x 1000 m.
- A group keeps the start, the rests and the spelling of the place from its first workout, even if
  that one is withdrawn. A place's capitals don't matter, and nor does the rest after the last rep.
- A workout joins the group whose paces are nearest its own. A tie goes to the earlier start, then
  the older group. Groups never merge with each other, and nobody joins one that has started.
- A mean pace is rounded to the slower second. A fee is rounded to the nearest shilling, and half a
  fee is rounded up.
- When a group's last workout is withdrawn, its stretches go too, unpaid.
- Ability is never extrapolated. A 30-minute 10 km doesn't earn a 400 m at 2:50 per km.
- Each pacemaker sets their own recovery. Travel isn't counted, between two places or between two
  relief points on a road.
- The manager sets each pacemaker's rate, and the service adds up what they've earned. It moves no
  money and doesn't divide the bill among athletes.
- Pacemakers may see who leads what, so they can infer something of someone's ability from a claim,
  or from a stretch that's released after a bad split.
- Offers are alternatives, each as long as it can be. Any part of one between relief points can be
  claimed, unless the result behind it lapses before that part starts. A stretch can be claimed
  until it starts, even in a session that's under way.
- Except for recovery, "started" and "ended" go by the plan's timetable and the server's clock, and
  not by the splits. If the clock is set back, a stretch with no split is upcoming again, and isn't
  judged afresh.
- A pacemaker can give up a stretch until it starts. The group's coaches and the manager can clear
  it, unpaid, until its split is reported, which is how a no-show is recorded.
- Any of a group's coaches may clear a stretch that has no split, even one that was run, or change a
  split to a drop-out, with no time limit. Any coach can become one of those before the start, by
  posting a workout that joins the group.
- A split can be reported once its stretch has started, by any of the group's coaches. The last
  report stands. Correcting one moves the end that recovery counts from, but doesn't give back the
  stretches that it released.
- Splits that an earlier version saved count by today's rules, but an upgrade releases nothing. A
  stretch that no longer fits goes at its pacemaker's next split, removed result or new recovery.
- A coach can lift what a slow split or a drop-out holds against someone, by recording a newer
  result. A drop-out leaves any distance open at 1 s per km slower. A result from the very moment
  that a stretch starts counts as older than its split.
- Of two stretches that a longer recovery puts too close, the earlier stays. Nobody is notified of a
  release: it shows in the reply, in the pacemaker's stretches and in the coach's uncovered list.
- A result or a split outside 80 to 2,400 s per km is refused as a slip. A result can't be in the
  future.
- Anyone can join under any free name, and the manager enrolls by name, so they have to ask the
  person whether the account is theirs. No password can be changed or reset.
- Nobody changes role. The manager may be a coach too, but not a pacemaker. A pacemaker who is
  removed loses their upcoming stretches and keeps their earnings. A removed coach's workouts stay.
  Enrolling someone again brings them back.
- An upgrade takes nobody's rights, even those of a manager who was replaced under an earlier version.
- A manager whom an early version let enroll as a pacemaker keeps the rate that they set, and can
  only be removed. Replacing them as manager removes them too.
- A workout starts within 366 days, and has up to 100 reps and 100 km, at 90 to 1,200 s per km, with
  rests of up to an hour and relief points at least 100 m apart. Leeway is at most 120 s per km and
  120 minutes.
- A group holds 30 workouts, and the next starts another. A coach may be in 1,000 upcoming groups.
  A pacemaker may have 1,000 results and 1,000 upcoming stretches.
