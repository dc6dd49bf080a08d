// How a stretch went, and what that means for the pacemaker's pay and ability.
import ./ability { believable_run, Millis, Miss, Run }
import ./plan { Effort, Meters, slowest_pace }

pub type Split = timed(Millis) | dropped_out

pub table Verdict | percent_paid: Int {
  held            | 100
  too_fast        | 50
  too_slow        | 50
  dropped_out     | 0
}

const tolerance_percent = 2

// A slow split that's this little over, or on a stretch shorter than this, may be the stopwatch's.
const stopwatch_error_millis = 1_000
const shortest_telling_meters = 100

// A slow split that's this little over is a misjudged jog, to someone who has run this much faster.
const misjudged_percent = 10
const jog_margin = 30  // seconds per kilometer

// A time under this much of the target was mistyped, unless the stretch is too short to tell.
const fastest_believable_percent = 80

pub fn believable_split(effort: Effort, millis: Int) -> Split? {
  run = try believable_run(effort.starts_at, effort.meters, millis)
  target = effort.meters * effort.pace
  is_too_fast = run.millis * 100 < target * fastest_believable_percent
  if is_too_fast and effort.meters >= shortest_telling_meters { none } else { :timed(run.millis) }
}

// Too fast is a fault too, since it spoils the athletes' workout.
pub fn Split.verdict(self, effort: Effort) -> Verdict {
  :timed(millis) = self else return :dropped_out
  target = effort.meters * effort.pace
  if (millis - target).abs() * 100 <= target * tolerance_percent { return :held }
  if millis < target { :too_fast } else { :too_slow }
}

// Shillings for each kilometer that a pacemaker leads.
pub type Rate = Int where 0 <= it <= 100_000

pub type Shillings = Int where 0 <= it <= 10_000_000

// To the nearest shilling, with a half going to the pacemaker.
pub fn fee_for(rate: Rate, meters: Meters) -> Shillings {
  claim -500 < result * 1_000 - rate * meters <= 500

  (rate * meters + 500) / 1_000
}

pub fn Split.pay(self, effort: Effort, fee: Shillings) -> Shillings {
  claim result <= fee
  claim if self is :timed(millis) {
    target = effort.meters * effort.pace
    if 98 * target <= 100 * millis <= 102 * target {
      result == fee
    } else {
      result == fee.ceil_div(2)
    }
  } else {
    result == 0
  }

  (fee * @verdict(effort).percent_paid).ceil_div(100)
}

// What this split adds to a pacemaker's results.
pub fn Split.run(self, effort: Effort) -> Run? {
  claim (result is none) == (self is :dropped_out)
  claim if result is some(run) {
    run.at == effort.starts_at and run.meters == effort.meters and self == :timed(run.millis)
  }

  :timed(millis) = self else return none
  Run { at: effort.starts_at, meters: effort.meters, millis }
}

// What this split holds against them.
pub fn Split.miss(self, effort: Effort) -> Miss? {
  claim (result is not none) == @falls_short(effort)

  // A drop-out counts against its pace, and a slow split against any that's faster than was run.
  claim if result is some(miss) {
    miss.at == effort.starts_at and every wanted: Effort {
      miss.counts_against(wanted)
        == (wanted.meters >= effort.meters and match self {
          :dropped_out => wanted.pace <= effort.pace
          :timed(millis) => wanted.pace * effort.meters < millis
        })
    }
  }

  claim if result is some(miss) {
    every run: Run {
      miss.overrules(run) == (run.at <= effort.starts_at and not @is_excused_by(run, effort))
    }
  }

  Effort { starts_at: at, meters, pace } = effort
  :timed(millis) = self else return Miss { at, meters, pace }
  if @verdict(effort) is not :too_slow { return none }

  target = meters * pace
  if millis - target <= stopwatch_error_millis or meters < shortest_telling_meters { return none }

  is_near = (millis - target) * 100 <= target * misjudged_percent
  Miss {
    at,
    meters,
    pace: min(millis.ceil_div(meters) - 1, slowest_pace),
    spared_pace: if is_near { pace - jog_margin } else { none },
  }
}

// A drop-out, or a slow split that's more than a thumb on the stopwatch could explain.
pub spec fn Split.falls_short(self, effort: Effort) -> Bool {
  :timed(millis) = self else return true
  target = effort.meters * effort.pace
  100 * millis > 102 * target and millis > target + 1_000 and effort.meters >= 100
}

// Whether, for someone who has done this run, the split was only a misjudged jog.
pub spec fn Split.is_excused_by(self, run: Run, effort: Effort) -> Bool {
  self is :timed(millis)
    and 100 * millis <= 110 * effort.meters * effort.pace
    and run.millis <= run.meters * (effort.pace - 30)
}
