# Reviews

## 2027-01-09, at edeeb28: no bug found

### What I tried, on the built server
- **The rules.** A separate model, written for this review, agreed with the server over about 20,000
  drawn steps in six camps, with 115 kills and restarts. It covered joins, withdrawals, claims, splits
  at each limit, lapsing results, recovery, removals, offers, uncovered meters, earnings and costs.
  It ran on the real clock, so no session aged more than a few minutes.
- **Input.** Odd dates, numbers, names and places, and junk or borrowed cursors.
- **Callers.** Strangers, removed people and a replaced manager. Racing posts, racing claims, a claim
  against a withdrawal, and a repeated `Idempotency-Key`, both at once and after a kill.
- **Data.** A second server on the same folder and a flipped bit each stop the start. A linked folder
  works, and so does data from the build at 70a5efd. A journal that's cut in half opens with what's
  left, and logs that it dropped a torn end.
- **Size.** With 1,000 groups of 30 workouts of 100 reps, 1,000 results and 1,000 stretches, the
  slowest request that I timed took 0.4 s, and memory peaked at 236 MB after a restart.

### For the owner to decide
I saw each of these happen. They follow the rules as written, but could hurt someone. Worst first.

1. **Should one coach be able to cancel another's split?** Tum leads 10,000 m for Ann's athlete, and
   Bob's runs just the first 400 m. Ann reports 1,800 s, which pays 1,250. Bob changes it to a
   drop-out, so Tum gets 0 and both athletes owe 0. No reply shows who reported it, or the earlier time.
2. **Should a pacemaker's own delay carry through the rest of that group?** Kip has both reps of
   1,000 m and 400 m at 180, with 180 s between, and 400 m in another group that starts 504 s after
   the first. He takes 240 s over rep 1, and nothing is released. If the group takes its full rest, he
   ends rep 2 at 492 s, and has 12 s of his 72 s of recovery. README.md's limits name only a delay by
   *another* pacemaker.
3. **Should a withdrawal take another athlete's leader away, and tell nobody?** Ann posts 10,000 m, Bob
   posts 10,400 m, and Kip claims it all. Bob withdraws and gets a bare 204. Kip loses the whole
   stretch, and Ann's athlete has no leader for any of it, unless someone looks and claims it again.
4. **Should any coach be able to remove any result?** Bob, with no athlete in Ann's group, removes the
   race that Ann recorded for Kip. That releases Kip's stretch there, which Bob couldn't have cleared.
5. **Should a drop-out from a jog count against every faster pace?** Someone who ran 21,000 m at 170
   drops out of 400 m at 360. Their ability from 400 m up becomes 361, and they lose their upcoming
   stretches, until a coach records a newer result.
6. **Should a server start if it couldn't replace the manager?** If someone has already joined under the
   new `MANAGER_NAME`, or the password is under 8 characters, it serves as usual and the old manager
   keeps every right. The only sign is a warning in the log.
7. **Should the same athlete be in a group twice?** Faith and Joy owe 50 each. Ann posts Faith's workout
   again with no `Idempotency-Key`, and Faith then owes 34 + 33, and Joy 33.
8. **Should a split wait until it could have been run?** 1,800 s was accepted, and earned in full, about
   a second after the stretch started.
9. **Should travel count?** One pacemaker got 400 m at Iten, and 400 m at Eldoret 72 s after it ends.
10. **Should an account be harder to mistake?** "аnn", with a Cyrillic а, can join beside "ann", and the
    manager enrolls by name. Nobody can change a password that has leaked.
11. **Should a removed pacemaker see what they're owed?** They keep their earnings, but get 403 for
    their own record.

### What README.md called proved
- **"Its leg, start, pace and fee never change"** is proved only of other people's requests. In a scratch
  copy, I added a route by which a pacemaker's stretch keeps its id and takes their new rate, and every
  proof passed. No route does that today.
- **"Nobody else may clear another's stretch"** is proved of the check in the route that clears one. It
  leaves out question 4, and a coach who was removed. The server does refuse that coach a split or a
  clearing, but I found no claim or test that says so.
- The proofs of joining, withdrawing and giving up a stretch stop short of saving the changed group.
