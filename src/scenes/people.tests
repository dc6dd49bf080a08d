// Enrolling people, and removing them from the camp.
import server/scenarios
import ../replies { released, show, verdict_and_pay }
import ../scenes {
  Camp, coach, enroll_coach, fit_pacemaker, id_of, join, kilometers, lead_rep, log_in, new_camp,
  pacemaker, post, refusal, report, set_rate, wait_until, with_server,
}

with scenarios

test "the manager enrolls a pacemaker, and changes their rate" {
  with_server(() => {
    (manager, _) = (log_in("manager"), join("kip"))
    first = set_rate(manager, "kip", 100)
    expect first.text_at("role") == "pacemaker" and first.int_at("shillings_per_km") == 100

    again = set_rate(manager, "Kip", 150)
    expect again.text_at("id") == first.text_at("id") and again.int_at("shillings_per_km") == 150
  })
}

test "an enrollment needs the manager, an account, and a rate that suits the role" {
  with_server(() => {
    (manager, ann) = (log_in("manager"), join("ann"))
    expect enroll_coach(ann, "ann").status() == 403
    expect enroll_coach(manager, "nobody").status() == 404
    expect manager.post("/people", `{"name":"ann","role":"pacemaker"}`).status() == 400
    expect manager.post("/people", `{"name":"ann","role":"coach","shillings_per_km":1}`).status()
      == 400
  })
}

test "a coach can't become a pacemaker" {
  with_server(() => {
    (manager, _) = (log_in("manager"), join("ann"))
    expect enroll_coach(manager, "ann").status() == 200
    reply = set_rate(manager, "ann", 1)
    expect refusal(reply) == "409 other_role"
  })
}

test "the manager can't become a pacemaker, and so set their own rate" {
  with_server(() => {
    manager = log_in("manager")
    reply = set_rate(manager, "Manager", 9000)
    expect refusal(reply) == "409 other_role"
    expect enroll_coach(manager, "manager").status() == 200
  })
}

test "coaches see everyone, and a pacemaker only themselves" {
  with_server(() => {
    (ann, kip, _) = (coach("ann"), pacemaker("kip"), pacemaker("tum"))
    expect ann.get("/people").int_at("items.size") == 3
    expect kip.get("/people").json_at("items") == "[{kip.get("/me").body}]"
    expect join("stranger").get("/me").status() == 404
  })
}

test "a pacemaker who leaves loses their upcoming stretches, and is still paid for the others" {
  with_server(() => {
    (manager, ann) = (log_in("manager"), coach("ann"))
    (kip, group) = (fit_pacemaker("kip", ann), post(ann, kilometers(3)).group())
    (first, _, id) = (lead_rep(kip, group, 1), lead_rep(kip, group, 3), id_of(kip))
    wait_until("06:04")
    expect ann.delete("/people/{id}").status() == 403
    expect manager.delete("/people/{id}").int_at("released.0.rep") == 3
    expect refusal(kip.get("/offers")) == "403 not_a_pacemaker"
    expect report(ann, first, 180).status() == 200
    expect manager.get("/pacemakers/{id}").int_at("earned") == 100

    _ = set_rate(manager, "kip", 100)
    expect kip.get("/offers").status() == 200
  })
}

test "a coach who leaves loses their groups, and the manager can withdraw their workouts" {
  with_server(() => {
    (manager, ann) = (log_in("manager"), coach("ann"))
    workout = post(ann, kilometers(3)).workout()
    expect manager.delete("/people/{id_of(ann)}").status() == 200
    expect refusal(ann.delete(workout)) == "403 not_enrolled"
    expect manager.delete(workout).status() == 204
  })
}

test "a coach who leaves keeps their workout, and may time it once they're enrolled again" {
  with_server(() => {
    Camp { manager, ann, bob, tum, .. } = new_camp()
    group = post(ann, kilometers(1)).group()
    stretch = lead_rep(tum, group, 1)
    expect released(manager.delete("/people/{id_of(ann)}")).is_empty()
    expect ann.get("/me").json_at("has_left") == "true"
    expect bob.get(group).text_at("workouts.0.coach") == "ann" and show(bob, group).cost == 125

    wait_until("06:04")
    expect refusal(report(ann, stretch, 190)) == "403 not_enrolled"
    expect enroll_coach(manager, "ann").status() == 200
    reported = report(ann, stretch, 190)
    expect reported.status() == 200 and verdict_and_pay(reported) == ("too_slow", 63)
  })
}
