// What a pacemaker is offered.
import server/scenarios
import ../scenes {
  claim_leg, coach, fit_pacemaker, kilometers, pacemaker, post, record_race, with_server,
}

with scenarios

test "a pacemaker is offered only what they can hold" {
  with_server(() => {
    (ann, kip) = (coach("ann"), pacemaker("kip"))
    (_, slower) = (post(ann, kilometers(3, 170)), post(ann, kilometers(3)).group())
    expect kip.get("/offers").int_at("items.size") == 0

    _ = record_race(ann, kip, 800, 144)
    offers = kip.get("/offers")
    expect offers.int_at("items.size") == 1
      and "/groups/{offers.text_at("items.0.group")}" == slower
    expect offers.int_at("items.0.stretches.size") == 6
    expect offers.int_at("items.0.stretches.0.to") == 800
    expect ann.get("/offers").status() == 403
  })
}

test "a claim in one group takes away the offers that clash with it in another" {
  with_server(() => {
    ann = coach("ann")
    kip = fit_pacemaker("kip", ann)
    (first, _) = (post(ann, kilometers(3)).group(), post(ann, kilometers(3, 200)))
    _ = claim_leg(kip, first, 1, 0, 1_000)
    expect kip.get("/offers").json_at("items.1.stretches.0")
      == `{"rep":2,"from":400,"to":1000,"pace":200,"starts_at":"2027-03-02T06:06:10.000Z","fee":60}`
  })
}
