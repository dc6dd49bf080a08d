// What the saved data as a whole says of a pacemaker's ability and recovery. Only claims use this.
// It looks at every result and every group, with no index and no cut-off date, so keep it apart
// from the code that loads a pacemaker.
import ./ability { Miss, Run }
import ./pacemaker { leaves_recovery, Recovery }
import ./plan { Effort }
import ./state { Booking, State }

pub spec fn leads(state: State, id: Str, booking: Booking) -> Bool {
  state.has_booking(booking) and booking.duty.stretch.pacemaker == id
}

pub spec fn has_result(state: State, id: Str, run: Run) -> Bool {
  any key: (Text, Text) { key.0 == id and state.results.row(key) == some(run) }
}

pub spec fn has_run(state: State, id: Str, run: Run) -> Bool {
  has_result(state, id, run) or any booking: Booking {
    leads(state, id, booking) and booking.duty.run() == some(run)
  }
}

pub spec fn has_miss(state: State, id: Str, miss: Miss) -> Bool {
  any booking: Booking {
    leads(state, id, booking) and booking.duty.miss() == some(miss)
  }
}

pub spec fn is_able(state: State, id: Str, effort: Effort) -> Bool {
  any run: Run {
    has_run(state, id, run) and run.vouches_for(effort) and every miss: Miss {
      if has_miss(state, id, miss) and miss.counts_against(effort) { miss.at < run.at }
    }
  }
}

pub spec fn is_rested(state: State, id: Str, recovery: Recovery, effort: Effort) -> Bool {
  every booking: Booking {
    if leads(state, id, booking) { leaves_recovery(booking.duty.effort, effort, recovery) }
  }
}

// Whoever fell short isn't given the same again on the strength of what they ran before.
pub proof fn falling_short_counts(state: State, id: Str, booking: Booking, later: Moment) {
  require leads(state, id, booking)
  require booking.duty.stretch.split is some(split)
    and split.verdict(booking.duty.effort) is :too_slow | :dropped_out
  require every run: Run {
    if has_run(state, id, run) { run.at <= booking.duty.effort.starts_at }
  }

  claim not is_able(state, id, Effort { ..booking.duty.effort, starts_at: later })

  if booking.duty.miss() is some(miss) { prove has_miss(state, id, miss) }
}
