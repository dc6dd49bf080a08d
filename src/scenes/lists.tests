// How lists are paged, and how long a group stays in them.
import json { Json }
import server/scenarios { TestClient }
import ../replies { pages }
import ../scenes {
  at, Camp, claim_leg, coach, fit_pacemaker, id_of, kilometers, lead_rep, new_camp, over, pacemaker,
  post, wait_until, with_server,
}

with scenarios

test "groups are listed by their start, in pages, and old ones only on request" {
  with_server(() => {
    ann = coach("ann")
    for start in ["07:30", "05:30", "06:30"] { _ = post(ann, kilometers(3), at(start)) }
    first = ann.get("/groups?limit=2")
    expect first.int_at("items.size") == 2
    expect first.text_at("items.0.starts_at") == "2027-03-02T05:30:00.000Z"

    second = ann.get("/groups?limit=2&cursor={first.text_at("next")}")
    expect second.text_at("items.0.starts_at") == "2027-03-02T07:30:00.000Z"
    expect second.json_at("next") == "null"

    wait_until("09:00", "2027-03-03")
    expect ann.get("/groups").int_at("items.size") == 0
    expect ann.get("/groups?since=2027-03-02T06:30:00Z").int_at("items.size") == 2
  })
}

test "a long session stays in every list, until six hours after it ends" {
  with_server(() => {
    ann = coach("ann")
    kip = fit_pacemaker("kip", ann)
    ultra = post(ann, over([100_000], 270))  // They finish at 13:30.
    id = ultra.reply.text_at("group.id")
    expect claim_leg(kip, ultra.group(), 1, 96_000, 100_000).status() == 201

    wait_until("12:01")
    lists = [
      (ann, "/uncovered"),
      (ann, "/groups"),
      (kip, "/offers"),
      (kip, "/pacemakers/{id_of(kip)}/stretches"),
    ]

    for (client, path) in lists { expect client.get(path).contains(id) }

    wait_until("19:29")
    expect ann.get("/groups").contains(id)
    wait_until("19:31")
    for (client, path) in lists { expect not client.get(path).contains(id) }
  })
}

data Session is Json { starts_at: Moment }

fn expect_pages(client: TestClient, list: Str, clocks: List<List<Text>>) {
  expect pages<Session>(client, list).map(page => page.map(session => session.starts_at))
    == clocks.map(page => page.map(clock => at(clock)))
}

test "a page is filled from the groups that belong in its list, and skips the others" {
  with_server(() => {
    Camp { ann, kip, tum, .. } = new_camp()
    for clock in ["06:00", "07:00", "08:00", "09:00", "10:00"] {
      group = post(ann, kilometers(1, if clock == "07:00" { 160 } else { 180 }), at(clock)).group()
      if clock is "08:00" | "10:00" { _ = lead_rep(tum, group, 1) }
    }

    expect_pages(kip, "/offers?limit=1", [["06:00"], ["09:00"]])
    expect_pages(tum, "/pacemakers/{id_of(tum)}/stretches?limit=1", [["08:00"], ["10:00"]])
    expect_pages(ann, "/uncovered?limit=2", [["06:00", "07:00"], ["09:00"]])
  })
}

test "a page's limit is from 1 to 50" {
  with_server(() => {
    kip = pacemaker("kip")
    expect kip.get("/offers?limit=50").status() == 200
    for limit in [0, 51] { expect kip.get("/offers?limit={limit}").status() == 400 }
  })
}
