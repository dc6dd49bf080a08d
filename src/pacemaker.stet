// All that decides whether one pacemaker may take on a stretch.
import ./ability { Form }
import ./plan { Effort }
import ./split { Rate }
import ./stretch { Commitment }

// Seconds of rest for each kilometer led. It's never 0, or stretches could be chained into one
// that's beyond the pacemaker's ability.
pub type Recovery = Int where 30 <= it <= 3_600

// They've recovered this long after a stretch starts, even from the longest with the worst delay.
pub const longest_recovery = 9 * 24h

// `commitments` are the stretches that they've already claimed, in any group and in any order.
pub data Pacemaker {
  id: Text,
  rate: Rate,
  form: Form,
  recovery: Recovery,
  commitments: List<Commitment> = [],
}

// Whether a stretch leaves their recovery whole, both after their earlier stretches and before
// their later ones.
pub fn Pacemaker.is_rested_for(self, wanted: Commitment) -> Bool {
  claim result == every held in @commitments { leaves_recovery(held, wanted, @recovery) }

  // Nobody is asked to lead two stretches at once, or to run straight from one into another.
  claim if result {
    every held in @commitments {
      micros_between(held, wanted) > 0 or micros_between(wanted, held) > 0
    }
  }

  @commitments.all(held => @recovers_between(held, wanted) or @recovers_between(wanted, held))
}

// The first stretch's own group was held up alike, so there the timetable stands.
fn Pacemaker.recovers_between(self, first: Commitment, second: Commitment) -> Bool {
  Effort { starts_at, meters, pace } = first.effort
  delay = if first.group_id != second.group_id { first.delay } else { 0 }
  second.effort.starts_at - starts_at >= Duration.from_ms(meters * (pace + @recovery) + delay)
}

// Whether the recovery from one of these stretches is over before the other starts.
pub spec fn leaves_recovery(a: Commitment, b: Commitment, recovery: Recovery) -> Bool {
  micros_between(a, b) >= 1_000 * a.effort.meters * recovery
    or micros_between(b, a) >= 1_000 * b.effort.meters * recovery
}

// The time from the end of one stretch to the start of another.
spec fn micros_between(first: Commitment, second: Commitment) -> Int {
  since_start = second.effort.starts_at.micros() - first.effort.starts_at.micros()
  by_timetable = since_start - 1_000 * first.effort.meters * first.effort.pace
  if first.group_id == second.group_id { by_timetable } else { by_timetable - 1_000 * first.delay }
}
