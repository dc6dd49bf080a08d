// A split that nobody could have run is refused.
import server/scenarios
import ../replies { Ability, Record, record_of, verdict_and_pay }
import ../scenes { Camp, lead, new_camp, over, post, refusal, report, wait_until, with_server }

with scenarios

test "a split under 80% of its target is refused, and changes nothing" {
  with_server(() => {
    Camp { ann, eli, .. } = new_camp()
    stretch = lead(eli, post(ann, over([10_000])).group(), 1, 0, 10_000)
    wait_until("06:31")
    too_slow = report(ann, stretch, 24_001)
    for body in [`{"seconds":1080}`, `{"seconds":1439.99}`] {
      reply = ann.put("{stretch}/split", body)
      expect reply.status() == 400 and refusal(reply) == refusal(too_slow)
      expect reply.text_at("field") == "seconds"
      expect reply.text_at("message") == too_slow.text_at("message")
    }

    ability = [200, 400, 1_000, 2_000, 5_000, 10_000].map(meters => Ability { meters, pace: 180 })
    expect record_of(eli) == Record { ability, earned: 0, pending: 1_000 }

    expect verdict_and_pay(report(ann, stretch, 1_440)) == ("too_fast", 500)
    expect verdict_and_pay(report(ann, stretch, 1_800)) == ("held", 1_000)
    expect report(ann, stretch, 864).status() == 400
    expect record_of(eli) == Record { ability, earned: 1_000, pending: 0 }
  })
}
