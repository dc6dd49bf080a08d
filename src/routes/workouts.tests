import tasks
import server/scenarios { anonymous, move_clock, TestClient, wait }
import ../scenes {
  coach, fit_pacemaker, join, lead_rep, pacemaker, post_at, refusal, report, with_server,
  workout_json,
}

with scenarios

fn group_of(coach: TestClient, pace: Int, reps: Size) -> Text {
  coach.post("/workouts", workout_json(pace, reps: reps)).text_at("group.id")
}

test "close workouts share a group and a pace, and a distant one gets its own" {
  with_server(() => {
    (ann, bo) = (coach("ann"), coach("bo"))
    first = post_at(ann, 180)
    expect first.int_at("group.meters") == 3_000 and first.int_at("group.reps.0.pace") == 180

    second = post_at(bo, 184)
    expect second.text_at("group.id") == first.text_at("group.id")
    expect post_at(bo, 187).text_at("group.id") != first.text_at("group.id")

    group = ann.get("/groups/{first.text_at("group.id")}")
    expect group.int_at("workouts.size") == 2 and group.text_at("workouts.1.coach") == "bo"
    expect group.int_at("reps.2.pace") == 182
  })
}

test "a workout joins the group whose pace is nearest" {
  with_server(() => {
    ann = coach("ann")
    (_, slower) = (post_at(ann, 180), post_at(ann, 188))
    expect post_at(ann, 185).text_at("group.id") == slower.text_at("group.id")
  })
}

test "company counts before pace, and meters that only the group would run don't count" {
  with_server(() => {
    ann = coach("ann")
    (short, long) = (group_of(ann, 180, reps: 2), group_of(ann, 187, reps: 4))
    (reps, winner) = each((2, short), (3, long), (5, long))
    expect short != long and group_of(ann, 182, reps) == winner
  })
}

test "of two groups that are as near, a workout joins the earlier, and then the older" {
  with_server(() => {
    (ann, start) = (coach("ann"), each("03:30", "03:25"))
    (older, newer) = (post_at(ann, 176), ann.post("/workouts", workout_json(184, start)))
    expect older.text_at("group.id") != newer.text_at("group.id")
    winner = if start == "03:25" { newer } else { older }
    expect post_at(ann, 180).text_at("group.id") == winner.text_at("group.id")
  })
}

test "a place is the same however it's capitalized, and the group keeps its start" {
  with_server(() => {
    ann = coach("ann")
    first = post_at(ann, 180)
    second = ann.post("/workouts", workout_json(180, "03:45").replace("Kamariny", " KAMARINY"))
    expect second.text_at("group.id") == first.text_at("group.id")
    expect second.text_at("group.starts_at") == "2027-03-02T03:30:00.000Z"
  })
}

test "nobody joins a group that has started" {
  with_server(() => {
    ann = coach("ann")
    first = post_at(ann, 180)
    wait(18h + 31m)
    late = ann.post("/workouts", workout_json(180, "03:40"))
    expect late.text_at("group.id") != first.text_at("group.id")
  })
}

test "workouts that are posted at once end up within every range" {
  with_server(() => {
    (ann, paces) = (coach("ann"), [176, 180, 184])
    replies = simulate(only: [], () => tasks.map_index(3, i => post_at(ann, paces[i])))
    groups = replies.map(reply => reply.text_at("group.id"))
    expect Set.of(groups).size == 2
    for i, id in groups {
      expect (ann.get("/groups/{id}").int_at("reps.0.pace") - paces[i]).abs() <= 3
    }
  })
}

test "a workout that can't be run is refused" {
  with_server(() => {
    (ann, good) = (coach("ann"), workout_json(180))
    bad = [
      good.replace("2027-03-02", "2027-02-28"),
      good.replace("2027-03-02", "9999-12-31"),
      good.replace("Faith", " "),
      good.replace(`"pace":180`, `"pace":0`),
      good.replace(`"meters":1000`, `"meters":0`),
      good.replace(`"meters":1000`, `"meters":40000`),
      `{"athlete":"Faith","place":"Kamariny","starts_at":"2027-03-02T03:30:00Z","reps":[]}`,
    ]

    for body in bad { expect ann.post("/workouts", body).status() == 400 }
  })
}

test "only coaches post, and only the camp reads" {
  with_server(() => {
    (ann, kip, stranger) = (coach("ann"), pacemaker("kip"), join("stranger"))
    expect refusal(post_at(kip, 180)) == "403 not_a_coach"
    path = "/groups/{post_at(ann, 180).text_at("group.id")}"
    expect kip.get(path).status() == 200
    expect refusal(stranger.get(path)) == "403 not_enrolled"
    expect anonymous().get(path).status() == 401
  })
}

test "a withdrawal gives the others their pace back, and the last one ends the group" {
  with_server(() => {
    (ann, bo) = (coach("ann"), coach("bo"))
    (first, second) = (post_at(ann, 180), post_at(bo, 184))
    path = "/groups/{first.text_at("group.id")}"
    expect refusal(bo.delete("/workouts/{first.text_at("id")}")) == "403 not_yours"
    expect ann.delete("/workouts/{first.text_at("id")}").status() == 204
    expect ann.get(path).int_at("reps.0.pace") == 184
    expect bo.delete("/workouts/{second.text_at("id")}").status() == 204
    expect ann.get(path).status() == 404
  })
}

test "a workout can't be withdrawn once its group has started" {
  with_server(() => {
    ann = coach("ann")
    id = post_at(ann, 180).text_at("id")
    wait(19h)
    expect refusal(ann.delete("/workouts/{id}")) == "409 started"
  })
}

test "a withdrawal can't take a reported stretch with it, even if the clock is set back" {
  with_server(() => {
    ann = coach("ann")
    posted = post_at(ann, 180)
    stretch = lead_rep(fit_pacemaker("kip", ann), "/groups/{posted.text_at("group.id")}", 1)
    wait(19h)
    expect report(ann, stretch, 180).status() == 200
    move_clock(-1h)
    expect refusal(ann.delete("/workouts/{posted.text_at("id")}")) == "409 reported"
  })
}

test "nor can a withdrawal shrink its group past a reported stretch" {
  with_server(() => {
    ann = coach("ann")
    (long, short) = (post_at(ann, 180), ann.post("/workouts", workout_json(180, reps: 2)))
    (group, rep) = ("/groups/{short.text_at("group.id")}", each(2, 3))
    stretch = lead_rep(fit_pacemaker("kip", ann), group, rep)
    wait(19h)
    expect report(ann, stretch, 180).status() == 200
    move_clock(-1h)
    reply = ann.delete("/workouts/{long.text_at("id")}")
    if rep == 3 { expect refusal(reply) == "409 reported" } else { expect reply.status() == 204 }
    expect ann.get(group).int_at("claimed_meters") == 1_000
  })
}

test "groups are listed by their start, in pages, and old ones only on request" {
  with_server(() => {
    ann = coach("ann")
    for start in ["05:00", "03:00", "04:00"] { _ = ann.post("/workouts", workout_json(180, start)) }
    first = ann.get("/groups?limit=2")
    expect first.int_at("items.size") == 2
    expect first.text_at("items.0.starts_at") == "2027-03-02T03:00:00.000Z"

    second = ann.get("/groups?limit=2&cursor={first.text_at("next")}")
    expect second.text_at("items.0.starts_at") == "2027-03-02T05:00:00.000Z"
    expect second.json_at("next") == "null"

    wait(48h)
    expect ann.get("/groups").int_at("items.size") == 0
    expect ann.get("/groups?since=2027-03-02T04:00:00Z").int_at("items.size") == 2
  })
}

test "a new group is all uncovered" {
  with_server(() => {
    posted = post_at(coach("ann"), 180)
    expect posted.int_at("group.claimed_meters") == 0
      and posted.int_at("group.uncovered_meters") == 3_000
    expect posted.json_at("group.reps.1.stretches") == `[{"from":0,"to":1000,"leader":null}]`
  })
}
