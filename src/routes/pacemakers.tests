import server/scenarios { day, wait }
import ../scenes {
  coach, fit_pacemaker, group_at, id_of, lead_rep, log_in, pacemaker, refusal, report, with_server,
}

with scenarios

test "earnings count each stretch once, by its latest split" {
  with_server(() => {
    ann = coach("ann")
    (kip, group) = (fit_pacemaker("kip", ann), group_at(ann, 180))
    (first, third, path) =
      (lead_rep(kip, group, 1), lead_rep(kip, group, 3), "/pacemakers/{id_of(kip)}")
    expect kip.get(path).int_at("pending") == 200 and kip.get(path).int_at("earned") == 0

    wait(19h)
    for seconds in [200, 180, 180] { _ = report(ann, first, seconds) }
    expect kip.get(path).int_at("pending") == 100 and kip.get(path).int_at("earned") == 100
    _ = report(ann, third, 190)
    expect kip.get(path).int_at("pending") == 0 and kip.get(path).int_at("earned") == 150

    listed = kip.get("{path}/stretches")
    expect listed.int_at("items.size") == 1 and listed.int_at("items.0.stretches.size") == 2
    expect listed.text_at("items.0.stretches.1.verdict") == "too_slow"
  })
}

test "ability follows the splits and then lapses, while earnings stay" {
  with_server(() => {
    ann = coach("ann")
    kip = fit_pacemaker("kip", ann)
    (stretch, path) = (lead_rep(kip, group_at(ann, 180), 1), "/pacemakers/{id_of(kip)}")
    expect kip.get(path).int_at("ability.size") == 5
    expect kip.get(path).json_at("ability.4") == `{"meters":5000,"pace":180}`

    wait(19h)
    _ = report(ann, stretch, 190)
    expect kip.get(path).json_at("ability.1") == `{"meters":400,"pace":180}`
    expect kip.get(path).json_at("ability.2") == `{"meters":1000,"pace":190}`

    wait(day * 89)
    expect log_in("kip").get(path).json_at("ability.1") == `{"meters":400,"pace":190}`
    wait(day * 30)
    later = log_in("kip").get(path)
    expect later.int_at("ability.size") == 0 and later.int_at("earned") == 50
  })
}

test "a pacemaker can't see another's pay" {
  with_server(() => {
    (kip, tum) = (pacemaker("kip"), pacemaker("tum"))
    for tail in ["", "/stretches"] {
      expect refusal(tum.get("/pacemakers/{id_of(kip)}{tail}")) == "403 not_yours"
    }
  })
}
