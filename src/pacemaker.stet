// All that decides whether one pacemaker may take on an effort.
import ./ability { Form }
import ./plan { Effort }
import ./split { Rate }

// Seconds of rest for each kilometer led. It's never 0, or stretches could be chained into one
// that's beyond the pacemaker's ability.
pub type Recovery = Int where 30 <= it <= 3_600

// `duties` are the efforts that they've already claimed, in any group and in any order.
pub data Pacemaker {
  id: Text,
  rate: Rate,
  form: Form,
  recovery: Recovery,
  duties: List<Effort> = [],
}

// Whether the effort leaves their recovery whole, both after earlier duties and before later ones.
pub fn Pacemaker.is_rested_for(self, effort: Effort) -> Bool {
  claim result == every duty in @duties { leaves_recovery(duty, effort, @recovery) }

  // Nobody is asked to lead two stretches at once, or to run straight from one into another.
  claim if result {
    every duty in @duties {
      micros_between(duty, effort) > 0 or micros_between(effort, duty) > 0
    }
  }

  @duties.all(duty => @recovers_between(duty, effort) or @recovers_between(effort, duty))
}

// Whether the recovery from one of these efforts is over before the other starts.
pub spec fn leaves_recovery(a: Effort, b: Effort, recovery: Recovery) -> Bool {
  micros_between(a, b) >= 1_000 * a.meters * recovery
    or micros_between(b, a) >= 1_000 * b.meters * recovery
}

// The time from the end of one effort to the start of another.
spec fn micros_between(first: Effort, second: Effort) -> Int {
  second.starts_at.micros() - (first.starts_at.micros() + 1_000 * first.meters * first.pace)
}

fn Pacemaker.recovers_between(self, first: Effort, second: Effort) -> Bool {
  second.starts_at - first.starts_at
    >= first.duration() + Duration.from_ms(first.meters * @recovery)
}
