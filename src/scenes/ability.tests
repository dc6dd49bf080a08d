// What a pacemaker's results and splits show that they can hold. trifles.tests has the exceptions.
import server/scenarios
import ../scenes {
  at, claim_leg, coach, fit_pacemaker, id_of, kilometers, lead_rep, log_in, post, refusal, report,
  wait_until, with_server,
}

with scenarios

test "a result has to be recent on the day of the stretch" {
  with_server(() => {
    ann = coach("ann")
    kip = fit_pacemaker("kip", ann)
    in_june = post(ann, kilometers(3), at("06:00", "2027-06-01")).group()
    expect refusal(claim_leg(kip, in_june, 1, 0, 400)) == "409 beyond_ability"
  })
}

test "splits change what a pacemaker may claim next" {
  with_server(() => {
    ann = coach("ann")
    kip = fit_pacemaker("kip", ann)
    stretch = lead_rep(kip, post(ann, kilometers(3)).group(), 1)
    later = post(ann, kilometers(3, 177), at("17:30")).group()
    wait_until("06:30")
    expect refusal(claim_leg(kip, later, 1, 0, 1_000)) == "409 beyond_ability"
    _ = report(ann, stretch, 177)
    expect claim_leg(kip, later, 1, 0, 1_000).status() == 201
  })
}

test "a slow split uncovers the later stretches that are now too hard, even in the same session" {
  with_server(() => {
    ann = coach("ann")
    (kip, group) = (fit_pacemaker("kip", ann), post(ann, kilometers(3)).group())
    easy = post(ann, kilometers(3, 200), at("17:30")).group()
    (first, _, _) = (lead_rep(kip, group, 1), lead_rep(kip, group, 3), lead_rep(kip, easy, 1))
    wait_until("06:04")
    reported = report(ann, first, 190)
    expect reported.int_at("released.size") == 1 and reported.int_at("released.0.rep") == 3
    expect ann.get(group).int_at("claimed_meters") == 1_000
    expect ann.get(easy).int_at("claimed_meters") == 1_000
  })
}

test "ability follows the splits and then lapses, while earnings stay" {
  with_server(() => {
    ann = coach("ann")
    kip = fit_pacemaker("kip", ann)
    stretch = lead_rep(kip, post(ann, kilometers(3)).group(), 1)
    path = "/pacemakers/{id_of(kip)}"
    expect kip.get(path).int_at("ability.size") == 5
    expect kip.get(path).json_at("ability.4") == `{"meters":5000,"pace":180}`

    wait_until("06:30")
    _ = report(ann, stretch, 190)
    expect kip.get(path).json_at("ability.1") == `{"meters":400,"pace":180}`
    expect kip.get(path).json_at("ability.2") == `{"meters":1000,"pace":190}`

    wait_until("06:30", "2027-05-30")  // The race has lapsed, and the split is 89 days old.
    expect log_in("kip").get(path).json_at("ability.1") == `{"meters":400,"pace":190}`
    wait_until("06:30", "2027-06-29")
    later = log_in("kip").get(path)
    expect later.int_at("ability.size") == 0 and later.int_at("earned") == 50
  })
}
