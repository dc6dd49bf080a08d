import server/scenarios { move_clock, wait }
import ../scenes {
  coach, fit_pacemaker, group_at, id_of, post_at, report, join, lead_rep, log_in, pacemaker,
  refusal, with_server,
}

with scenarios

test "the manager enrolls a pacemaker, and changes their rate" {
  with_server(() => {
    (manager, _) = (log_in("manager"), join("kip"))
    first = manager.post("/people", `{"name":"kip","role":"pacemaker","shillings_per_km":100}`)
    expect first.text_at("role") == "pacemaker" and first.int_at("shillings_per_km") == 100

    again = manager.post("/people", `{"name":"Kip","role":"pacemaker","shillings_per_km":150}`)
    expect again.text_at("id") == first.text_at("id") and again.int_at("shillings_per_km") == 150
  })
}

test "an enrollment needs the manager, an account, and a rate that suits the role" {
  with_server(() => {
    (manager, ann) = (log_in("manager"), join("ann"))
    expect ann.post("/people", `{"name":"ann","role":"coach"}`).status() == 403
    expect manager.post("/people", `{"name":"nobody","role":"coach"}`).status() == 404
    expect manager.post("/people", `{"name":"ann","role":"pacemaker"}`).status() == 400
    expect manager.post("/people", `{"name":"ann","role":"coach","shillings_per_km":1}`).status()
      == 400
  })
}

test "a coach can't become a pacemaker" {
  with_server(() => {
    (manager, _) = (log_in("manager"), join("ann"))
    expect manager.post("/people", `{"name":"ann","role":"coach"}`).status() == 200
    reply = manager.post("/people", `{"name":"ann","role":"pacemaker","shillings_per_km":1}`)
    expect refusal(reply) == "409 other_role"
  })
}

test "the manager can't become a pacemaker, and so set their own rate" {
  with_server(() => {
    manager = log_in("manager")
    reply = manager.post("/people", `{"name":"Manager","role":"pacemaker","shillings_per_km":9000}`)
    expect refusal(reply) == "409 other_role"
    expect manager.post("/people", `{"name":"manager","role":"coach"}`).status() == 200
  })
}

test "coaches see everyone, and a pacemaker only themselves" {
  with_server(() => {
    (ann, kip, _) = (coach("ann"), pacemaker("kip"), pacemaker("tum"))
    expect ann.get("/people").int_at("items.size") == 3
    expect kip.get("/people").json_at("items") == "[{kip.get("/me").body}]"
    expect join("stranger").get("/me").status() == 404
  })
}

test "a longer recovery uncovers the later of two stretches, and outlasts a new rate" {
  with_server(() => {
    ann = coach("ann")
    (kip, group) = (fit_pacemaker("kip", ann), group_at(ann, 180))
    _ = (lead_rep(kip, group, 3), lead_rep(kip, group, 1))
    expect kip.put("/me/recovery", `{"seconds_per_km":0}`).status() == 400
    expect kip.put("/me/recovery", `{"seconds_per_km":360}`).int_at("released.size") == 0

    longer = kip.put("/me/recovery", `{"seconds_per_km":361}`)
    expect longer.int_at("released.size") == 1 and longer.int_at("released.0.rep") == 3

    _ = log_in("manager").post("/people", `{"name":"kip","role":"pacemaker","shillings_per_km":7}`)
    expect kip.get("/me").int_at("recovery_seconds_per_km") == 361
  })
}

test "a reported stretch needs its recovery, even if the clock is set back" {
  with_server(() => {
    ann = coach("ann")
    (kip, group) = (fit_pacemaker("kip", ann), group_at(ann, 180))
    (first, _) = (lead_rep(kip, group, 1), lead_rep(kip, group, 3))
    wait(18h + 34m)
    expect report(ann, first, 180).int_at("released.size") == 0
    move_clock(-1h)
    longer = kip.put("/me/recovery", `{"seconds_per_km":361}`)
    expect longer.int_at("released.size") == 1 and longer.int_at("released.0.rep") == 3
  })
}

test "a pacemaker who leaves loses their upcoming stretches, and is still paid for the others" {
  with_server(() => {
    (manager, ann) = (log_in("manager"), coach("ann"))
    (kip, group) = (fit_pacemaker("kip", ann), group_at(ann, 180))
    (first, _, id) = (lead_rep(kip, group, 1), lead_rep(kip, group, 3), id_of(kip))
    wait(18h + 34m)
    expect ann.delete("/people/{id}").status() == 403
    expect manager.delete("/people/{id}").int_at("released.0.rep") == 3
    expect refusal(kip.get("/offers")) == "403 not_a_pacemaker"
    expect report(ann, first, 180).status() == 200
    expect manager.get("/pacemakers/{id}").int_at("earned") == 100

    _ = manager.post("/people", `{"name":"kip","role":"pacemaker","shillings_per_km":100}`)
    expect kip.get("/offers").status() == 200
  })
}

test "a coach who leaves loses their groups, and the manager can withdraw their workouts" {
  with_server(() => {
    (manager, ann) = (log_in("manager"), coach("ann"))
    workout = "/workouts/{post_at(ann, 180).text_at("id")}"
    expect manager.delete("/people/{id_of(ann)}").status() == 200
    expect refusal(ann.delete(workout)) == "403 not_enrolled"
    expect manager.delete(workout).status() == 204
  })
}
