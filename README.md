# Pacemakers for the Morning

A job board for one training camp, as an HTTP service that stores its data. Coaches post workouts,
and those that are close enough share a group. Pacemakers claim the stretches that they can hold.
Coaches report splits, which update each pacemaker's ability and pay, and see what has no leader.

## Running it

    stet build
    MANAGER_NAME=manager MANAGER_PASSWORD='a long password' tmp/main

It listens on 127.0.0.1:8080 and saves to data/. `HOST`, `PORT` and `DATA` change those, and `HOSTS`
lists the names that it answers to. The two `MANAGER_` settings make the manager's account once.

In another shell, with curl, python3 and GNU date:

```sh
api() { curl -s "127.0.0.1:8080$2" -H "Authorization: Bearer $1" ${3:+--json "$3"}; echo; }
field() { python3 -c "import json, sys; print(json.load(sys.stdin)$1)"; }
token() { curl -s "127.0.0.1:8080$1" -d "name=$2&password=a+long+password" | field '["token"]'; }

manager=$(token /login manager); ann=$(token /join ann); kip=$(token /join kip)
api $manager /people '{"name": "ann", "role": "coach"}'
id=$(api $manager /people '{"name": "kip", "role": "pacemaker", "shillings_per_km": 100}' | field '["id"]')

# Kip ran 800 m in 2:20 yesterday, and Faith wants 2 x 1000 m at 3:00 per km tomorrow.
api $ann /pacemakers/$id/results '{"run_at": "'$(date -Is -d yesterday)'", "meters": 800, "seconds": 140}'
group=$(api $ann /workouts '{"athlete": "Faith", "place": "Kamariny",
  "starts_at": "'$(date -Is -d tomorrow)'",
  "reps": [{"meters": 1000, "pace": 180, "rest_seconds": 90}, {"meters": 1000, "pace": 180}]}' |
  field '["group"]["id"]')

api $kip /offers
api $kip /groups/$group/stretches '{"rep": 1, "from": 0, "to": 800}'
api $ann /uncovered
```

## Routes

Distances are in meters, paces in seconds per kilometer, pay in shillings, and times in RFC 3339.
Anyone can join, but sees nothing until the manager enrolls them.

| Route | Who | What |
|-|-|-|
| `POST /join`, `/login`, `/logout` | anyone | Send `name` and `password`, and get a `token` |
| `POST /people` | manager | Enroll `name` in a `role`: `coach`, or `pacemaker` with `shillings_per_km`. Send it again to change the rate |
| `DELETE /people/:id` | manager | Remove someone from the camp |
| `GET /people`, `/me` | the camp | Who is enrolled. A pacemaker sees only themselves |
| `POST /workouts` | coach | `athlete`, `place`, `starts_at` and `reps`, and optionally `relief_every_meters` and `leeway` |
| `DELETE /workouts/:id` | its coach, manager | Withdraw it, until its group starts |
| `GET /groups`, `/groups/:id` | the camp | Each rep's pace, and its claimed and uncovered stretches |
| `GET /uncovered` | coach | The stretches with no leader, in your groups |
| `GET /offers` | pacemaker | The stretches that you could claim, with their fees |
| `POST /groups/:id/stretches` | pacemaker | Claim `from` and `to` in a `rep`, counting reps from 1 |
| `DELETE /groups/:id/stretches/:id` | its pacemaker, the group's coaches, manager | Uncover it |
| `PUT /groups/:id/stretches/:id/split` | the group's coaches, manager | `seconds`, or `"dropped_out": true`. Send it again to correct it |
| `PUT /me/recovery` | pacemaker | `seconds_per_km` |
| `POST /pacemakers/:id/results` | coach | A race or a time trial: `run_at`, `meters` and `seconds` |
| `DELETE /pacemakers/:id/results/:id` | coach | Remove one |
| `GET /pacemakers/:id` | themselves, coaches, manager | Their `ability`, the pay they've `earned`, and fees `pending` |
| `GET /pacemakers/:id/results`, `/stretches` | the same | What's behind those |

A list has `items` and `next`, and takes `limit` and `cursor`. Lists of groups begin six hours ago,
unless you pass `since`. A refusal has an `error` code, such as `beyond_ability`, `needs_recovery` or
`taken`. To retry a write safely, send an `Idempotency-Key` header.

## The rules

- **Groups.** Workouts merge if they have the same place, relief points and distances, and the plan
  is within everyone's `leeway`. That's `{"pace": 3, "rest_seconds": 15, "start_minutes": 15}` either
  way, unless the coach says otherwise. Each rep's pace is the mean of the targets, or the nearest
  that all allow. It's fixed while anyone has a stretch in the group.
- **Stretches.** A stretch lies within one rep, between relief points. Those are every 400 m from the
  rep's start, unless the coach says otherwise, and at its end.
- **Ability.** A stretch takes a result or a split from the 90 days before it that was at least as
  long and as fast. After a slow split, older runs no longer count for that distance or more, at any
  pace faster than was run. After a drop-out, that goes for the target pace and faster.
- **Recovery.** After a stretch, a pacemaker rests for 180 s for each kilometer led, or for what they
  set, from 30 to 3,600. That holds across groups.
- **Changes.** If ability falls or recovery grows, the upcoming stretches that no longer fit are
  uncovered, and the reply lists them as `released`.
- **Pay.** The fee is the rate times the distance, fixed at the claim. A split within 2% of the target
  earns it all, one that's faster or slower earns half, and a drop-out earns nothing.

## What's proved, and what isn't

Proved, for every input:

- No group has a pace outside any member's range, or distances other than theirs.
- No stretch is offered or given unless the pacemaker's record shows that they can hold it, and it
  leaves their recovery whole on both sides. Gathering that record from the store, and working out a
  stretch's start, length and pace from the plan, are only tested.
- A group's claimed and uncovered meters add up to each member's distance. A rep's stretches add up
  to the rep, and no meter has two leaders. Which total a stretch is counted in is only tested.
- One stretch's pay follows the rule above, and is never over its fee. Adding up earnings is only
  tested.

Checked on every change, before it's saved:

- Only the manager sets a rate, only a coach records a result, and nobody reports their own split.
- A reported stretch is never removed, and its fee never changes.

Only tested: that close workouts do merge, that no stretch a pacemaker could take is missing from
their offers, how splits change ability, the release of stretches that no longer fit, the list of
uncovered stretches, and who may use each route. The tests include a plain model of the rules, callers
who act at once, crashes and disk faults, and the largest group on the built server.
