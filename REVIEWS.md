# Reviews

The owner has settled all the questions below. The program was changed for 1, 2, 12, 15 and 16, and
README.md answers 17. The others stay as built.

## 2027-01-09, at edeeb28: no bug found

### What I tried, on the built server
- **The rules.** A separate model, written for this review, agreed with the server over about 20,000
  drawn steps in six camps, with 115 kills and restarts. It covered joins, withdrawals, claims, splits
  at each limit, lapsing results, recovery, removals, offers, uncovered meters, earnings and costs.
  It ran on the real clock, so no session aged more than a few minutes.
- **Input.** Odd dates, numbers, names and places, and junk or borrowed cursors.
- **Callers.** Strangers, removed people and a replaced manager. Racing posts, racing claims, a claim
  against a withdrawal, and a repeated `Idempotency-Key`, both at once and after a kill.
- **Data.** A second server on the same folder and a flipped bit each stop the start. A linked folder
  works, and so does data from the build at 70a5efd. A journal that's cut in half opens with what's
  left, and logs that it dropped a torn end.
- **Size.** With 1,000 groups of 30 workouts of 100 reps, 1,000 results and 1,000 stretches, the
  slowest request that I timed took 0.4 s, and memory peaked at 236 MB after a restart.

### For the owner to decide
I saw each of these happen. They follow the rules as written, but could hurt someone. Worst first.

1. **Should one coach be able to cancel another's split?** Tum leads 10,000 m for Ann's athlete, and
   Bob's runs just the first 400 m. Ann reports 1,800 s, which pays 1,250. Bob changes it to a
   drop-out, so Tum gets 0 and both athletes owe 0. No reply shows who reported it, or the earlier time.
2. **Should a pacemaker's own delay carry through the rest of that group?** Kip has both reps of
   1,000 m and 400 m at 180, with 180 s between, and 400 m in another group that starts 504 s after
   the first. He takes 240 s over rep 1, and nothing is released. If the group takes its full rest, he
   ends rep 2 at 492 s, and has 12 s of his 72 s of recovery. README.md's limits name only a delay by
   *another* pacemaker.
3. **Should a withdrawal take another athlete's leader away, and tell nobody?** Ann posts 10,000 m, Bob
   posts 10,400 m, and Kip claims it all. Bob withdraws and gets a bare 204. Kip loses the whole
   stretch, and Ann's athlete has no leader for any of it, unless someone looks and claims it again.
4. **Should any coach be able to remove any result?** Bob, with no athlete in Ann's group, removes the
   race that Ann recorded for Kip. That releases Kip's stretch there, which Bob couldn't have cleared.
5. **Should a drop-out from a jog count against every faster pace?** Someone who ran 21,000 m at 170
   drops out of 400 m at 360. Their ability from 400 m up becomes 361, and they lose their upcoming
   stretches, until a coach records a newer result.
6. **Should a server start if it couldn't replace the manager?** If someone has already joined under the
   new `MANAGER_NAME`, or the password is under 8 characters, it serves as usual and the old manager
   keeps every right. The only sign is a warning in the log.
7. **Should the same athlete be in a group twice?** Faith and Joy owe 50 each. Ann posts Faith's workout
   again with no `Idempotency-Key`, and Faith then owes 34 + 33, and Joy 33.
8. **Should a split wait until it could have been run?** 1,800 s was accepted, and earned in full, about
   a second after the stretch started.
9. **Should travel count?** One pacemaker got 400 m at Iten, and 400 m at Eldoret 72 s after it ends.
10. **Should an account be harder to mistake?** "аnn", with a Cyrillic а, can join beside "ann", and the
    manager enrolls by name. Nobody can change a password that has leaked.
11. **Should a removed pacemaker see what they're owed?** They keep their earnings, but get 403 for
    their own record.

### What README.md called proved
- **"Its leg, start, pace and fee never change"** is proved only of other people's requests. In a scratch
  copy, I added a route by which a pacemaker's stretch keeps its id and takes their new rate, and every
  proof passed. No route does that today.
- **"Nobody else may clear another's stretch"** is proved of the check in the route that clears one. It
  leaves out question 4, and a coach who was removed. The server does refuse that coach a split or a
  clearing, but I found no claim or test that says so.
- The proofs of joining, withdrawing and giving up a stretch stop short of saving the changed group.

## 2027-01-09, at 2be01f6: no bug found

This review looked where the one above didn't.

### What I tried
- **Time,** in scenes that run the real `main` on a simulated clock. A split that lapses at 90 days, to
  the microsecond. The longest recovery after the slowest finish, to the second. Pay and costs after
  two years, and a cursor that's held for 12 days. With the clock set back: a reported drop-out, and the
  order of groups and results over a restart. Also a split on a full disk, and then a power cut.
- **Upgrades,** on the built server, like all that follows. Data from the builds at ecfa104, e34cbe0,
  b12274b and 8486742 opens with the same pay and ability, and its groups take longer and shorter
  workouts. Once a group has mixed lengths, the first three refuse to start on it, and lose nothing.
- **Lists and retries.** Each list in pages of 1, 7 and 50, with 60 groups at one start, and with the
  cursor's group withdrawn. One `Idempotency-Key` for two coaches, for a removed coach, and for a reply
  of 170 KB. Eight SIGTERMs among six writers lost and doubled nothing.
- **Large changes.** Releasing 1,000 stretches from 1,000 of the largest groups took 0.4 s. Finding no
  offer in those groups, for someone with 1,000 results, took 1.1 s.
- **The rest.** README.md's example, misspelled fields, results from the year 1, `HOSTS`, a logout before
  a kill, and a data folder that's copied or deleted while in use.

### For the owner to decide
I saw each of these happen. None breaks a written rule. Worst first, and numbered on from above.

12. **Should a time that nobody could run count as ability?** Eli, whose best is 10,000 m in 1,800 s, leads
    10,000 m at 180. Bob's athlete steps off at 4,800 m, and Bob reports that athlete's time, 864 s. It's
    accepted as `too_fast`, and pays 500 of 1,000. Eli is then rated 90 s per km up to 10,000 m, and is
    given 10,000 m at 150, which would be a world record. Correcting the split undoes it, if someone
    notices. The only limit is 80 s per km, at any distance.
13. **Who should notice a split that was never reported?** Two years on, the athlete still owed Kip's
    100 shillings, and Kip still hadn't earned them. A group doesn't show which of its stretches lack a
    split, so a coach has to go through each pacemaker's stretches, with `since`.
14. **Should a claim hold to the offer that was seen?** Kip is offered 10,000 m at 200 for 1,000
    shillings. A workout then joins and moves the pace, and the manager lowers his rate. His claim gets
    201, at 170 for 100 shillings. It's within his ability and he can give it up, but only the numbers in
    the reply tell him.
15. **Should the same athletes get the leftover shillings of every stretch?** Thirty athletes run the same
    25 x 400 m, led at 100 shillings per km. The first ten to be posted owe 50 each, and the others 25.
    With twelve athletes it's 100 against 75. That's the ticket's rule, and it rewards posting last.
16. **Should a place's punctuation keep workouts apart?** The same workout at "St Patrick's", at
    "St Patrick’s" with a phone's curly apostrophe, and with a doubled space makes three groups, each of
    which needs its own pacemakers.
17. **Should README.md say that a retry is only safe for a day?** The same post under the same
    `Idempotency-Key` added nothing after 23 hours. After 25 it put the athlete in the group twice, as
    in question 7.
