# Pacemakers for the Morning

Athletes at a training camp hire pacemakers, who lead them at a steady speed for part of a session.
This is a job board for one such camp, as an HTTP service that stores its data.

Coaches post workouts, and those that are close enough share a group. Pacemakers claim stretches of
it, but only those that their recent results show they can hold, and that leave them time to recover.
A coach then reports each stretch's time, or *split*, which sets the pacemaker's pay and updates their
ability. Coaches see what has no leader yet, and what each athlete's pacing costs. A manager enrolls
everyone, and sets the rates.

The main rules are proved, and the others are tested. The last section says which are which.

## Running it

    stet build
    MANAGER_NAME=manager MANAGER_PASSWORD='a long password' tmp/main

The server listens on 127.0.0.1:8080 and saves to data/. `HOST`, `PORT` and `DATA` change those, and
`HOSTS` lists the names that it answers to. The two `MANAGER_` settings make the manager's account.

## A first morning

Run this in another shell, against a new server. It needs bash, curl, python3 and GNU date. Distances
are in meters, paces in seconds per kilometer, and pay in shillings. The replies below are wrapped,
and have `…` for the ids and times, since yours will differ.

Ann and Kip join, and the manager enrolls Ann as a coach and Kip as a pacemaker. Ann records that Kip
ran 800 m in 2:20 yesterday.

```sh
api() { curl -s -X "$2" "127.0.0.1:8080$3" -H "Authorization: Bearer $1" ${4:+--json "$4"}; echo; }
field() { python3 -c "import json, sys; print(json.load(sys.stdin)$1)"; }
token() { curl -s "127.0.0.1:8080$1" -d "name=$2&password=a+long+password" | field '["token"]'; }

manager=$(token /login manager); ann=$(token /join ann); kip=$(token /join kip)
api $manager POST /people '{"name": "ann", "role": "coach"}'
kip_id=$(api $manager POST /people '{"name": "kip", "role": "pacemaker", "shillings_per_km": 100}' |
  field '["id"]')
api $ann POST /pacemakers/$kip_id/results \
  '{"run_at": "'$(date -Is -d yesterday)'", "meters": 800, "seconds": 140}'
```
```json
{"id":"…","name":"ann","role":"coach","has_left":false}
{"id":"…","run_at":"…","meters":800,"seconds":140.00}
```

Ann posts 1,000 m at 178 for Faith and 400 m at 182 for Joy, and they share a group at 180. Kip is
offered no more than 800 m at a time. He claims the first 800 m, and Ann sees that the last 200 m have
no leader. Paste this block whole, since the workouts start in 20 seconds.

```sh
start=$(date -Is -d '20 seconds')
workout() {
  api $ann POST /workouts '{"athlete": "'$1'", "place": "Kamariny", "starts_at": "'$start'",
    "reps": [{"meters": '$2', "pace": '$3'}]}' | field '["group"]["id"]'
}
group=$(workout Faith 1000 178); workout Joy 400 182 > /dev/null

api $kip GET /offers
stretch=$(api $kip POST /groups/$group/stretches '{"rep": 1, "from": 0, "to": 800}' | field '["id"]')
api $ann GET /uncovered
```
```json
{"items":[{"group":"…","place":"Kamariny","starts_at":"…","relief_every_meters":400,"stretches":[
  {"rep":1,"from":0,"to":800,"pace":180,"starts_at":"…","fee":80},
  {"rep":1,"from":800,"to":1000,"pace":180,"starts_at":"…","fee":20}]}],"next":null}
{"items":[{"group":"…","place":"Kamariny","starts_at":"…","relief_every_meters":400,"stretches":[
  {"rep":1,"from":800,"to":1000,"pace":180,"starts_at":"…"}]}],"next":null}
```

Once the stretch has started, Ann reports its split. Kip's 145 s is within 2% of the target of 144, so
he earns his whole fee.

```sh
sleep 20
api $ann PUT /groups/$group/stretches/$stretch/split '{"seconds": 145}'
api $kip GET /pacemakers/$kip_id
```
```json
{"stretch":{"id":"…","group":"…","rep":1,"from":0,"to":800,"pace":180,"starts_at":"…","fee":80,
  "verdict":"held","seconds":145.00,"pay":80},"released":[]}
{"name":"kip","ability":[{"meters":200,"pace":175},{"meters":400,"pace":175}],"earned":80,"pending":0}
```

The group shows the bill. Faith ran twice as much of Kip's stretch as Joy did, so she owes 54 of the
80 shillings, and Joy owes 26.

```sh
api $ann GET /groups/$group
```
```json
{"id":"…","place":"Kamariny","starts_at":"…","relief_every_meters":400,
  "meters":1000,"claimed_meters":800,"uncovered_meters":200,"cost":80,
  "workouts":[
    {"id":"…","athlete":"Faith","coach":"ann",
      "meters":1000,"claimed_meters":800,"uncovered_meters":200,"cost":54},
    {"id":"…","athlete":"Joy","coach":"ann",
      "meters":400,"claimed_meters":400,"uncovered_meters":0,"cost":26}],
  "reps":[{"rep":1,"meters":1000,"pace":180,"rest_seconds":0,
    "claimed_meters":800,"uncovered_meters":200,"stretches":[
      {"from":0,"to":800,"leader":{"stretch_id":"…","pacemaker":"kip"}},
      {"from":800,"to":1000,"leader":null}]}]}
```

## Routes

Distances are in meters, paces in seconds per kilometer, pay in shillings, and times in RFC 3339.
Anyone can join, but sees nothing until the manager enrolls them. A stretch's coaches are those with
an athlete in its group who runs it to its end.

| Route | Who | What |
|-|-|-|
| `POST /join`, `/login`, `/logout` | anyone | Send `name` and `password`, and get a `token` |
| `POST /people` | manager | Enroll `name` in a `role`: `coach`, or `pacemaker` with `shillings_per_km`. Send it again to change the rate |
| `DELETE /people/:id` | manager | Remove someone from the camp |
| `GET /people`, `/me` | the camp | Who is enrolled. A pacemaker sees only themselves |
| `POST /workouts` | coach | `athlete`, `place`, `starts_at` and `reps`, and optionally `relief_every_meters` and `leeway` |
| `DELETE /workouts/:id` | its coach, manager | Withdraw it, until its group starts |
| `GET /groups`, `/groups/:id` | the camp | Each rep's pace, and its claimed and uncovered stretches. Each of the `workouts` has its own `meters`, `claimed_meters`, `uncovered_meters` and `cost`, and the group's `cost` is their sum |
| `GET /uncovered` | coach | The stretches with no leader in your groups, as far as your longest workout in each goes |
| `GET /offers` | pacemaker | The stretches that you could claim, with their fees |
| `POST /groups/:id/stretches` | pacemaker | Claim `from` and `to` in a `rep`, counting reps from 1 |
| `DELETE /groups/:id/stretches/:id` | its pacemaker, its coaches, manager | Uncover it. Until it starts, so may a coach whose athlete runs only some of it |
| `PUT /groups/:id/stretches/:id/split` | its coaches, manager | `seconds`, or `"dropped_out": true`. Send it again to correct it |
| `PUT /me/recovery` | pacemaker | `seconds_per_km` |
| `POST /pacemakers/:id/results` | coach | A race or a time trial: `run_at`, `meters` and `seconds` |
| `DELETE /pacemakers/:id/results/:id` | coach | Remove one |
| `GET /pacemakers/:id` | themselves, coaches, manager | Their `ability`, the pay they've `earned`, and fees `pending` |
| `GET /pacemakers/:id/results`, `/stretches` | the same | What's behind those |

A list has `items` and `next`, and takes `limit` and `cursor`. A group is listed until six hours
after it ends, or if you pass `since`, if it starts then or later. A refusal has an `error` code, such
as `beyond_ability`, `needs_recovery` or `taken`. To retry a write safely, send an `Idempotency-Key`
header. A key is remembered for 24 hours, and after that the same request is done again.

## The rules

- **Groups.** Workouts merge if they have the same place and relief spacing, one is a start of the
  other, and the plan is within everyone's `leeway`. That's
  `{"pace": 3, "rest_seconds": 15, "start_minutes": 15}` either way, unless the coach says otherwise.
  A start has the same distances up to its finish, which is one of the other's relief points. They
  set off together, and each athlete steps off when they're done. A workout joins the group with
  which it would run the most meters in company, and then the one whose paces are nearest.
- **Places.** Capitals don't matter, ‘ and ’ count as ', and any run of white space counts as one
  space. Other punctuation still counts, so "St. Patrick's" isn't "St Patrick's". A group keeps its
  first spelling. Groups that an earlier version kept apart stay apart, and a newcomer may join either.
- **Paces and rests.** Each rep's pace is the mean of the targets of those who run some of it, or the
  nearest that they all allow. It's fixed while anyone has a stretch in the group, and once the group
  has started. A rest has to suit only those who run the rep after it. A newcomer that adds reps
  gives their paces, and the rest before each.
- **Withdrawing.** A group has the distances of its longest workout, and shrinks if that's withdrawn.
  Each stretch that goes past the new finish is removed whole and unpaid.
- **Stretches.** A stretch lies within one rep, between relief points. Those are every 400 m from the
  rep's start, unless the coach says otherwise, and at its end.
- **Ability.** A stretch takes a result or a split from the 90 days before it that was at least as
  long and as fast. After a slow split, older runs no longer count for that distance or more, at any
  pace faster than was run. After a drop-out, that goes for the target pace and faster.
- **Slips.** On a stretch of 100 m or more, a split under 80% of its target time gets 400, and changes
  nothing. One that an earlier version saved stays, and still counts.
- **Trifles.** A slow split counts against nothing if it's at most 1 s over its target, or if its
  stretch is under 100 m. One that's at most 10% over doesn't count against a run that was at least
  30 s per km faster than the target pace. Its verdict and pay are the same, and it's still a run.
- **Recovery.** After a stretch, a pacemaker rests for 180 s for each kilometer led, or for what they
  set, from 30 to 3,600. That holds across groups, whichever stretch is claimed last.
- **Delays.** For the rest before a stretch in another group, a stretch ends late by the sum of what
  its pacemaker's own timed splits were over target, on it and on their earlier stretches in its
  group, whatever their verdicts. A fast split or a drop-out adds nothing and takes nothing off, and
  neither does a long rest. Starts, and recovery within one group, go by the timetable.
- **Changes.** If ability falls, recovery grows or a split shows a delay, the upcoming
  stretches that no longer fit are uncovered, and the reply lists them as `released`. Of two that are
  too close, the earlier stays.
- **Pay.** The fee is the rate times the distance, fixed at the claim. A split within 2% of the target
  earns it all, one that's faster or slower earns half, and a drop-out earns nothing.
- **Costs.** A stretch costs its fee until it has a split, and then its pay. That's divided among the
  workouts that run some of it, by the meters of it that each runs. Each share is rounded down, and
  the shillings left over go one each to those of them that have been given the fewest, over the
  group's earlier stretches in running order, and among equals to the first posted. Costs follow the
  group as it now stands, and the service moves no money.
- **Who sees costs.** Coaches and the manager always do. A pacemaker gets no `cost`, for the group or
  its workouts, while another pacemaker has a stretch in it, since that would give away their pay.

## Replacing the manager, and upgrading

To replace the manager, start the server with a `MANAGER_NAME` that nobody has. Every earlier manager
is then an ordinary account for good, also on the tokens that they hold. They're a coach if they're
enrolled as one, and otherwise they aren't enrolled. What they did before stands. A start with no
name, or with one that's taken, changes nothing.

An upgrade takes nobody's rights. If an earlier version left your camp with two managers, start once
with a `MANAGER_NAME` that the camp has never had, and both lose theirs to the new account.

## Limits

- A mistyped split that's 80% of its target or more isn't caught. It sets the pay and counts as
  ability, until someone corrects it. A split is also accepted before it could have been run, as soon
  as its stretch has started.
- Nothing points out a split that was never reported. Its fee stays pending, and the athletes still owe
  it. To find one, go through each pacemaker's stretches, with `since`.
- Recovery counts neither travel nor a delay by another pacemaker.
- A stretch's coaches are trusted with it. They can clear it if it has no split, or change its split,
  at any time, and any coach can join a group before it starts.
- Nobody is notified when a stretch is released. It shows in the pacemaker's stretches and in the
  coach's uncovered list. A withdrawal can take another athlete's leader away, and its reply doesn't
  say so.
- An offer isn't a promise. A claim gets the group's pace and the pacemaker's rate as they are then,
  so check the pace and the fee in its reply.
- Athletes aren't told apart by name. A workout that's posted twice is in its group twice, and pays
  two shares, so send an `Idempotency-Key` if you might retry.
- A pacemaker who is removed keeps their earnings, but can no longer see them. The coaches and the
  manager can.
- Anyone can join under any free name, even one that looks just like another. The manager enrolls by
  name, so they should ask the person whether the account is theirs. No password can be changed or
  reset.
- If the new manager's name is taken, or their password is under 8 characters, the server still starts
  and the old manager keeps every right. The only sign is a warning in the log.

## What's proved, and what isn't

The proofs take the store's word for how it saves and finds rows, and trust sign-in to name the
caller. Most say nothing of a request that panics, which saves nothing. `stet prove` checks the proofs,
and `stet test --scripts` runs the tests.

**These are proved of every route that saves,** including any that's added later:

- A pacemaker's saved results and splits show that they can hold each of their upcoming stretches.
  Each leaves them their recovery, before and after, as the rules above count it. This doesn't cover
  someone who still has a stretch that only an earlier version allowed, or one that's upcoming again
  because the clock is set back. Nothing checks for those as the server runs.
- A stretch appears only when its pacemaker claims it, at their rate. Its meters, start, pace and
  fee never change, though for every route that's proved only of other people's requests.
- A pacemaker can't report their own split, and a stretch that has a split is never removed.
- No new split on a stretch of 100 m or more is under 80% of its target time.
- Once a stretch has started, only the manager or a coach whose athlete runs all of it can clear it
  or change its pay. That a coach loses this right on leaving the camp is only tested.
- Only the manager enrolls people and sets rates, and never their own. Only a coach records or
  removes a result, and nobody changes role. These are also checked at each change.
- Every athlete runs the distances that their coach posted, and finishes at a relief point. The start
  time, and each pace and rest that they run, are within their leeway.
- Nobody holds a meter that no athlete runs, and no meter has two leaders.

**These are proved of the functions that the routes call.** That a route passes them the right things,
and saves and sends what they return, is only tested.

- Going by all that's saved, a pacemaker is offered nothing that they can't hold, that they aren't
  rested for, or that no athlete runs.
- A stretch's start, length and pace follow the plan's timetable, and a split counts for and against
  ability as the rules above say. So after a drop-out, or a slow split that's no trifle, older runs
  don't get a pacemaker the same again.
- A group shows as uncovered exactly the meters that have no leader. `GET /uncovered` shows exactly
  those of them that one of the coach's athletes runs.
- A workout's claimed meters are those that are led before its finish. Its claimed and uncovered
  meters add up to the distance that was posted.
- Claiming, releasing or reporting a stretch leaves the others alone, except for that pacemaker's
  upcoming ones that a report lists as released.
- A join keeps every stretch as it was. A withdrawal keeps the group's other workouts, and loses just
  the stretches that go past the new finish. Neither moves the start, or the rest before a rep that
  stays. If the group still has a stretch, neither changes the pace of such a rep.
- Only the manager and a stretch's coaches may report its split. Only they may clear another's stretch,
  and until it starts, so may a coach whose athlete runs some of it. But any coach can still cause an
  upcoming stretch to be released, by removing the result that it relies on.
- Unless you pass `since`, a group with a stretch yet to start is never too old to be listed.
- One stretch's pay follows the rule above, and is never over its fee.
- The athletes' costs that a group shows add up to the group's, and that's exactly what its stretches
  cost. Each athlete's share follows the rule above, and is nothing for a stretch that they run none
  of. Athletes who run the same distances owe the same, to within a shilling. Costs are hidden only
  from a pacemaker, and only if another has a stretch in the group.
- A pacemaker is refused another's record, results and stretches, and the refusal gives nothing away.
  They find only themselves in `GET /people`. A group shows them nothing of anyone else's rate,
  results, fees or splits.

**One rule is checked on every change, but isn't proved.** Nobody but the manager can change or
withdraw another coach's workout.

**These are only tested:**

- A valid request is accepted. Places are compared as the rules say, and a group's members have the
  same place and relief points. A workout joins the right group, at the right paces and rests.
- Each lap that a pacemaker could claim is in one of their offers. No stretch that still fits is
  released, and it's the earlier of two that stays.
- The totals of earnings and pending fees count each stretch once, and the ability that's shown is
  right.
- A replaced manager loses their rights, and an `Idempotency-Key` is remembered for a day.
- Each list has the right groups, the quotas hold, and each route refuses those it isn't for, beyond
  what's proved above.
- The other replies, such as to offers and writes, tell nothing of another pacemaker's rate, results
  or pay. The board does show who has claimed what, and when a stretch is released, so others can
  infer something of a pacemaker's ability. How long a reply takes isn't compared.

The tests include a plain model of the rules, scenes that are played with and without a secret,
callers who act at once, crashes and disk faults, and the largest group on the built server.
