# Notes

## What must always hold
1. Every pace and rest that my athlete runs is within the leeway that I allowed.
2. I'm never offered, or given, a stretch that my recent results don't show I can hold. A split
   that shows I really fell short keeps me from the same again.
3. I'm never offered, given or left holding a stretch that cuts into my recovery, before it or after
   it, counting the delays that my own splits show.
4. My athlete's claimed and uncovered meters add up to exactly the distance that I posted, and no
   meter has two leaders.
5. I'm paid once for a stretch, never above the fee that I claimed it for, and a reported stretch
   never drops out of my pay.
6. Nobody vouches for themselves: a pacemaker can't record their own results or splits, or set
   their own rate.
7. Other pacemakers aren't told my rate, my results, my splits or my pay. So a pacemaker gets no
   `cost` while another has a stretch in the group.
8. Once a manager is replaced, they can do and see nothing as manager.
9. Nobody is offered, or left holding, a meter that no athlete runs.
10. Someone joining or leaving never changes the start, distance, pace or fee of a stretch that I
    still hold.
11. The athletes' costs in a group add up to exactly what its stretches cost, to the shilling.
12. My athlete is charged nothing for a stretch that they run none of.
13. Once my stretch has started, only the manager or a coach whose athlete runs all of it can change
    my pay for it.
14. Athletes who run the same distances in a group owe the same, to within a shilling.

## Other rules
README.md has the main rules. These are the ones that it leaves out.

- A workout starts within 366 days, and has up to 100 reps and 100 km, at 90 to 1,200 s per km, with
  rests of up to an hour and relief points at least 100 m apart. Leeway is at most 120 s per km and
  120 minutes.
- A group holds 30 workouts, and the next starts another. A coach may be in 1,000 upcoming groups.
  A pacemaker may have 1,000 results and 1,000 upcoming stretches.
- If two groups offer a workout as much company, and paces that are as near over the reps that they'd
  share, it joins the one that starts earlier, and then the older. Groups never merge with each other,
  and nobody joins one that has started.
- A group keeps the start of its first workout, and the rest before each rep from the workout that
  added that rep, even if they're withdrawn.
- When a group's last workout is withdrawn, the group and its stretches go too. A withdrawal that
  would remove a stretch with a split, which takes a clock that's set back, gets 409 `reported`.
- A mean pace is rounded to the slower second. A fee is rounded to the nearest shilling, and half a
  fee is rounded up.
- Offers are alternatives, each as long as it can be. Any part of one between relief points can be
  claimed, unless the result behind it lapses before that part starts. A stretch can be claimed
  until it starts, even in a session that's under way.
- Except for recovery, "started" and "ended" go by the plan's timetable and the server's clock, and
  not by the splits. If the clock is set back, a stretch with no split is upcoming again, and isn't
  judged afresh.
- A pacemaker can give up a stretch only until it starts, and its split can be reported only from
  then on. Clearing it leaves it unpaid, which is how a no-show is recorded. Correcting a split
  changes the delay that it carries, but doesn't give back the stretches that it released.
- A result or a split outside 80 to 2,400 s per km is refused, and a result can't be in the future.
- A coach can lift what a slow split or a drop-out holds against someone, by recording a newer
  result. A result from the very moment that a stretch starts counts as older than its split.
- Splits that an earlier version saved count by today's rules. A stretch that no longer fits isn't
  released by the upgrade, but at its pacemaker's next split, removed result or new recovery.
- A newcomer shares the cost of the stretches that were claimed before it joined, and a withdrawn
  workout owes nothing. A change to one stretch can move the leftover shillings of later ones.
- The manager may be a coach too, but not a pacemaker. One whom an early version let enroll as a
  pacemaker keeps the rate that they set, and can only be removed. Replacing them removes them too.
- A pacemaker who is removed loses their upcoming stretches, and a removed coach's workouts stay.
  Enrolling someone again brings them back.
