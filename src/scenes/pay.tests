// What a stretch pays, and what a pacemaker has earned.
import server/scenarios
import ../scenes {
  coach, fit_pacemaker, id_of, kilometers, lead_rep, log_in, pacemaker, post, refusal, report,
  report_drop_out, set_rate, wait_until, with_server,
}

with scenarios

test "a split sets the pay from the fee that was claimed, and can be corrected" {
  with_server(() => {
    ann = coach("ann")
    stretch = lead_rep(fit_pacemaker("kip", ann), post(ann, kilometers(3)).group(), 1)
    _ = set_rate(log_in("manager"), "kip", 7)
    wait_until("06:30")
    held = ann.put("{stretch}/split", `{"seconds":181.25}`)
    expect held.text_at("stretch.verdict") == "held" and held.int_at("stretch.pay") == 100
    expect held.json_at("stretch.seconds") == "181.25"
    expect report(ann, stretch, 190).int_at("stretch.pay") == 50
    expect report_drop_out(ann, stretch).int_at("stretch.pay") == 0
    expect refusal(ann.delete(stretch)) == "409 reported"
  })
}

test "earnings count each stretch once, by its latest split" {
  with_server(() => {
    ann = coach("ann")
    (kip, group) = (fit_pacemaker("kip", ann), post(ann, kilometers(3)).group())
    (first, third, path) =
      (lead_rep(kip, group, 1), lead_rep(kip, group, 3), "/pacemakers/{id_of(kip)}")
    expect kip.get(path).int_at("pending") == 200 and kip.get(path).int_at("earned") == 0

    wait_until("06:30")
    for seconds in [200, 180, 180] { _ = report(ann, first, seconds) }
    expect kip.get(path).int_at("pending") == 100 and kip.get(path).int_at("earned") == 100
    _ = report(ann, third, 190)
    expect kip.get(path).int_at("pending") == 0 and kip.get(path).int_at("earned") == 150

    listed = kip.get("{path}/stretches")
    expect listed.int_at("items.size") == 1 and listed.int_at("items.0.stretches.size") == 2
    expect listed.text_at("items.0.stretches.1.verdict") == "too_slow"
  })
}

test "a pacemaker can't see another's pay" {
  with_server(() => {
    (kip, tum) = (pacemaker("kip"), pacemaker("tum"))
    for tail in ["", "/stretches"] {
      expect refusal(tum.get("/pacemakers/{id_of(kip)}{tail}")) == "403 not_yours"
    }
  })
}
