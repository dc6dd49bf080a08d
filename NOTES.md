# Notes

## Open questions
SPEC.md is a short brief. These are the readings that the program takes, for the owner to confirm.

- **How similar must workouts be to merge?** Here they need the same place, relief points and
  distances. Each coach says how far the pace, the rests and the start may move. So 5 x 1000 m
  doesn't share with 6 x 1000 m.
- **What is "recorded ability"?** Here it's never extrapolated: a stretch takes a recent run that
  was at least as long and at least as fast. A 30-minute 10 km doesn't earn a 400 m at 2:50 per km.
- **Who sets the "required recovery"?** Here each pacemaker does, in seconds per kilometer led.
  Travel between two places isn't counted.
- **Who pays, and how much?** Here the camp's manager sets each pacemaker's rate, and the service
  adds up what they've earned. It moves no money and doesn't divide the bill among athletes.

## What must always hold
1. My athlete is never put in a group whose pace is outside the range that I allowed.
2. I'm never offered, or given, a stretch that my recent results don't show I can hold.
3. I'm never offered, or given, a stretch that cuts into my recovery, before it or after it.
4. Claimed and uncovered stretches add up to the workout's distance, to the meter, and no meter has
   two leaders.
5. I'm paid once for a stretch, never above the fee that I claimed it for, and a reported stretch
   never drops out of my pay.
6. Nobody vouches for themselves: a pacemaker can't record their own results or splits, or set
   their own rate.
