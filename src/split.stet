// How a stretch went, and what that means for the pacemaker's pay and ability.
import ./ability { Form, Millis, Miss, Run }
import ./plan { Effort, Meters, slowest_pace }

pub type Split = timed(Millis) | dropped_out

pub table Verdict | percent_paid: Int {
  held            | 100
  too_fast        | 50
  too_slow        | 50
  dropped_out     | 0
}

const tolerance_percent = 2

// Too fast is a fault too, since it spoils the athletes' workout.
pub fn Split.verdict(self, effort: Effort) -> Verdict {
  :timed(millis) = self else return :dropped_out
  target = effort.meters * effort.pace
  if (millis - target).abs() * 100 <= target * tolerance_percent { return :held }
  if millis < target { :too_fast } else { :too_slow }
}

// Shillings for each kilometer that a pacemaker leads.
pub type Rate = Int where 0 <= it <= 100_000

pub type Shillings = Int where 0 <= it <= 10_000_000

// To the nearest shilling, with a half going to the pacemaker.
pub fn fee_for(rate: Rate, meters: Meters) -> Shillings {
  claim -500 < result * 1_000 - rate * meters <= 500

  (rate * meters + 500) / 1_000
}

pub fn Split.pay(self, effort: Effort, fee: Shillings) -> Shillings {
  claim result <= fee
  claim if self is :timed(millis) {
    target = effort.meters * effort.pace
    if 98 * target <= 100 * millis <= 102 * target {
      result == fee
    } else {
      result == fee.ceil_div(2)
    }
  } else {
    result == 0
  }

  (fee * @verdict(effort).percent_paid).ceil_div(100)
}

// Adds what this split shows to a pacemaker's form.
pub fn Split.add_to(self, edit form: Form, effort: Effort) {
  // Whoever fell short isn't given the same again on the strength of what they ran before.
  claim if @verdict(effort) is :too_slow | :dropped_out
      and every run in (old form).runs { run.at <= effort.starts_at } {
    every later: Moment { not form.can_hold(Effort { ..effort, starts_at: later }) }
  }

  Effort { starts_at: at, meters, pace } = effort
  match self {
    :dropped_out => form.misses.push(Miss { at, meters, pace })
    :timed(millis) => {
      form.runs.push(Run { at, meters, millis })
      if @verdict(effort) is :too_slow {
        // They've missed every pace that's faster than the one they ran.
        form.misses.push(Miss { at, meters, pace: min(millis.ceil_div(meters) - 1, slowest_pace) })
      }
    }
  }
}
