// All that decides whether one pacemaker may take on an effort.
import ./ability { Form, Millis }
import ./plan { Effort }
import ./split { Rate, Split }

// Seconds of rest for each kilometer led. It's never 0, or stretches could be chained into one
// that's beyond the pacemaker's ability.
pub type Recovery = Int where 30 <= it <= 3_600

// All that a stretch has to do with its pacemaker's recovery.
pub data Commitment { group_id: Text, effort: Effort, split: Split? = none }

// `commitments` are the stretches that they've already claimed, in any group and in any order.
pub data Pacemaker {
  id: Text,
  rate: Rate,
  form: Form,
  recovery: Recovery,
  commitments: List<Commitment> = [],
}

// Whether an effort in this group leaves their recovery whole, both after their earlier stretches
// and before their later ones.
pub fn Pacemaker.is_rested_for(self, group_id: Str, effort: Effort) -> Bool {
  spec wanted = Commitment { group_id, effort }
  claim result == every held in @commitments { leaves_recovery(held, wanted, @recovery) }

  // Nobody is asked to lead two stretches at once, or to run straight from one into another.
  claim if result {
    every held in @commitments {
      micros_between(held, wanted) > 0 or micros_between(wanted, held) > 0
    }
  }

  @commitments.all(held => {
    @recovers_between(held.effort, held.millis_before(group_id), effort)
      or @recovers_between(effort, effort.meters * effort.pace, held.effort)
  })
}

// How long this stretch took, as it bears on one in that group. Its own group was held up alike,
// so there the timetable stands. A fast split buys no time.
fn Commitment.millis_before(self, group_id: Str) -> Millis {
  target = @effort.meters * @effort.pace
  some(:timed(millis)) = @split else return target
  if millis > target and @group_id != group_id { millis } else { target }
}

// Whether the recovery from one of these stretches is over before the other starts.
pub spec fn leaves_recovery(a: Commitment, b: Commitment, recovery: Recovery) -> Bool {
  micros_between(a, b) >= 1_000 * a.effort.meters * recovery
    or micros_between(b, a) >= 1_000 * b.effort.meters * recovery
}

// The time from the end of one stretch to the start of another.
spec fn micros_between(first: Commitment, second: Commitment) -> Int {
  since_start = second.effort.starts_at.micros() - first.effort.starts_at.micros()
  by_timetable = since_start - 1_000 * first.effort.meters * first.effort.pace
  if first.split is some(:timed(millis)) and first.group_id != second.group_id {
    min(by_timetable, since_start - 1_000 * millis)
  } else {
    by_timetable
  }
}

fn Pacemaker.recovers_between(self, first: Effort, took: Millis, second: Effort) -> Bool {
  second.starts_at - first.starts_at >= Duration.from_ms(took + first.meters * @recovery)
}
