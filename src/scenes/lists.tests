// How lists are paged, and how long a group stays in them.
import server/scenarios
import ../scenes {
  at, claim_leg, coach, fit_pacemaker, id_of, kilometers, over, post, wait_until, with_server,
}

with scenarios

test "groups are listed by their start, in pages, and old ones only on request" {
  with_server(() => {
    ann = coach("ann")
    for start in ["07:30", "05:30", "06:30"] { _ = post(ann, kilometers(3), at(start)) }
    first = ann.get("/groups?limit=2")
    expect first.int_at("items.size") == 2
    expect first.text_at("items.0.starts_at") == "2027-03-02T05:30:00.000Z"

    second = ann.get("/groups?limit=2&cursor={first.text_at("next")}")
    expect second.text_at("items.0.starts_at") == "2027-03-02T07:30:00.000Z"
    expect second.json_at("next") == "null"

    wait_until("09:00", "2027-03-03")
    expect ann.get("/groups").int_at("items.size") == 0
    expect ann.get("/groups?since=2027-03-02T06:30:00Z").int_at("items.size") == 2
  })
}

test "a long session stays in every list, until six hours after it ends" {
  with_server(() => {
    ann = coach("ann")
    kip = fit_pacemaker("kip", ann)
    ultra = post(ann, over([100_000], 270))  // They finish at 13:30.
    id = ultra.reply.text_at("group.id")
    expect claim_leg(kip, ultra.group(), 1, 96_000, 100_000).status() == 201

    wait_until("12:01")
    lists = [
      (ann, "/uncovered"),
      (ann, "/groups"),
      (kip, "/offers"),
      (kip, "/pacemakers/{id_of(kip)}/stretches"),
    ]

    for (client, path) in lists { expect client.get(path).contains(id) }

    wait_until("19:29")
    expect ann.get("/groups").contains(id)
    wait_until("19:31")
    for (client, path) in lists { expect not client.get(path).contains(id) }
  })
}
