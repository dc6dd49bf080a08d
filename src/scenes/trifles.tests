// The slow splits that don't count against a pacemaker's ability.
import server/scenarios { TestClient }
import ../replies { record_of, released, verdict_and_pay }
import ../scenes { at, coach, fit_pacemaker, lead, over, post, report, wait_until, with_server }

with scenarios

// Their paces at 200, 400, 1,000, 2,000, 5,000 and 10,000 m.
fn best_paces(runner: TestClient) -> List<Int> { record_of(runner).ability.map(best => best.pace) }

// Its target is 1,200 s. Returns the path of the stretch.
fn lead_jog(ann: TestClient, runner: TestClient, place: Str = "Kamariny") -> Text {
  lead(runner, post(ann, over([5_000], 240), place: place).group(), 1, 0, 5_000)
}

test "a jog that's up to 10% slow spares a far faster run" {
  with_server(() => {
    ann = coach("ann")
    ron = fit_pacemaker("ron", ann, 10_000, 1_710)
    jog = lead_jog(ann, ron)
    hard = lead(ron, post(ann, over([5_000]), at("06:00", "2027-03-03")).group(), 1, 0, 5_000)
    wait_until("06:30")
    for seconds in [1_230, 1_320] {
      spared = report(ann, jog, seconds)
      expect verdict_and_pay(spared) == ("too_slow", 250) and released(spared).is_empty()
      expect best_paces(ron) == List.filled(6, 171)
    }

    counted = report(ann, jog, 1_321)
    expect verdict_and_pay(counted) == ("too_slow", 250) and released(counted) == [hard]
    expect best_paces(ron) == [171, 171, 171, 171, 265, 265]
  })
}

test "a run is spared only if it was a full 30 s per km faster" {
  with_server(() => {
    ann = coach("ann")
    eli = fit_pacemaker("eli", ann, 10_000, 2_100)
    sam = fit_pacemaker("sam", ann, 10_000, 2_101)
    jogs = [lead_jog(ann, eli), lead_jog(ann, sam, place: "Moiben")]
    expect best_paces(eli)[5] == 210 and best_paces(sam)[5] == 211
    wait_until("06:30")
    for jog in jogs {
      slow = report(ann, jog, 1_230)
      expect verdict_and_pay(slow) == ("too_slow", 250) and released(slow).is_empty()
    }

    expect best_paces(eli)[5] == 210 and best_paces(sam)[5] == 246
  })
}

test "a slow split on a stretch under 100 m counts against nothing" {
  with_server(() => {
    ann = coach("ann")
    tum = fit_pacemaker("tum", ann, 10_000, 1_710)
    scrap = lead(tum, post(ann, over([1_609])).group(), 1, 1_600, 1_609)
    wait_until("06:10")
    for body in [`{"seconds":1.7}`, `{"seconds":5}`] {
      expect ann.put("{scrap}/split", body).text_at("stretch.verdict") == "too_slow"
      expect best_paces(tum) == List.filled(6, 171)
    }
  })
}

test "a split that's up to 1 s slow counts against nothing" {
  with_server(() => {
    ann = coach("ann")
    tum = fit_pacemaker("tum", ann, 10_000, 1_710)
    short = lead(tum, post(ann, over([200])).group(), 1, 0, 200)
    wait_until("06:01")
    expect report(ann, short, 37).text_at("stretch.verdict") == "too_slow"
    expect best_paces(tum) == List.filled(6, 171)
    expect ann.put("{short}/split", `{"seconds":37.01}`).status() == 200
    expect best_paces(tum) == List.filled(6, 186)
  })
}
