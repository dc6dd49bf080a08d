// What a pacemaker's recent running shows that they can hold.
import ./plan { Effort, fastest_pace, max_meters, Meters, Pace, slowest_pace }

// How long a run counts as recent.
pub const recent = 90 * 24h

// A time outside these paces is a slip of the finger. They leave room either side of any target.
const fastest_believable_pace = 80
pub const slowest_believable_pace = 2_400

pub type Millis = Int where 0 <= it <= slowest_believable_pace * max_meters

// A race, a time trial or a stretch that was timed.
pub data Run { at: Moment, meters: Meters, millis: Millis }

pub fn believable_run(at: Moment, meters: Meters, millis: Int) -> Run? {
  // Meters times seconds per kilometer is milliseconds.
  if not (meters * fastest_believable_pace <= millis <= meters * slowest_believable_pace) {
    return none
  }

  Run { at, meters, millis }
}

// It can be faster than any target.
pub type SparedPace = Int where 0 <= it <= slowest_pace

// They set out to lead this distance, and couldn't hold this pace. If there's a `spared_pace`, that
// says nothing against a run which was as fast or faster.
pub data Miss { at: Moment, meters: Meters, pace: Pace, spared_pace: SparedPace? = none }

pub data Form { runs: List<Run> = [], misses: List<Miss> = [] }

// Ability is never extrapolated. It takes a recent run that was as long and as fast as the effort,
// and that no miss at anything as easy overrules.
pub fn Form.can_hold(self, effort: Effort) -> Bool {
  claim result == any run in @runs {
    run.meters >= effort.meters
      and run.millis <= run.meters * effort.pace
      and 0s <= effort.starts_at - run.at <= 90 * 24h
      and every miss in @misses {
        if miss.meters <= effort.meters and miss.pace >= effort.pace { not miss.overrules(run) }
      }
  }

  // The latest miss that overrules one run mostly overrules the others too. Trying those first
  // leaves at most one search of the misses for each spared pace, and not one for each run.
  var found = List<Miss>()
  for run in @runs {
    invariant every miss in found { @misses.has(miss) and miss.counts_against(effort) }

    if not run.vouches_for(effort) or found.any(miss => miss.overrules(run)) { continue }
    against = @misses.filter(miss => miss.counts_against(effort) and miss.overrules(run))
    found.push(against.max_by(miss => miss.at) else return true)
  }

  false
}

// The fastest pace that they can hold over this distance.
pub fn Form.best_pace(self, meters: Meters, at: Moment) -> Pace? {
  // Whoever can hold a pace can hold any slower one, so this is a binary search.
  paces = List.filled_by(slowest_pace - fastest_pace + 1, i => Pace(fastest_pace + i))
  paces.get(paces.partition_point(pace => not @can_hold(Effort { starts_at: at, meters, pace })))
}

pub fn Run.vouches_for(self, effort: Effort) -> Bool {
  is_recent = 0s <= effort.starts_at - @at <= recent
  is_recent and @meters >= effort.meters and @millis <= @meters * effort.pace
}

pub fn Miss.counts_against(self, effort: Effort) -> Bool {
  @meters <= effort.meters and @pace >= effort.pace
}

// Whether the run no longer vouches for the efforts that this miss counts against.
pub fn Miss.overrules(self, run: Run) -> Bool {
  run.at <= @at and not (@spared_pace is some(pace) and run.millis <= run.meters * pace)
}
