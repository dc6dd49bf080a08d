// What a stretch pays, and what a pacemaker has earned.
import server/scenarios
import ../scenes {
  coach, fit_pacemaker, kilometers, lead_rep, log_in, post, refusal, report, report_drop_out,
  set_rate, wait_until, with_server,
}

with scenarios

test "a split sets the pay from the fee that was claimed, and can be corrected" {
  with_server(() => {
    ann = coach("ann")
    stretch = lead_rep(fit_pacemaker("kip", ann), post(ann, kilometers(3)).group(), 1)
    _ = set_rate(log_in("manager"), "kip", 7)
    wait_until("06:30")
    held = ann.put("{stretch}/split", `{"seconds":181.25}`)
    expect held.text_at("stretch.verdict") == "held" and held.int_at("stretch.pay") == 100
    expect held.json_at("stretch.seconds") == "181.25"
    expect report(ann, stretch, 190).int_at("stretch.pay") == 50
    expect report_drop_out(ann, stretch).int_at("stretch.pay") == 0
    expect refusal(ann.delete(stretch)) == "409 reported"
  })
}
