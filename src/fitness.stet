// What the saved data as a whole says of a pacemaker's ability and recovery. Only claims use this.
// It looks at every result and every group, with no index and no cut-off date, so keep it apart
// from the code that loads a pacemaker.
import ./ability { Miss, Run }
import ./delays_spec
import ./pacemaker { leaves_recovery, Recovery }
import ./plan { Effort }
import ./state { State }
import ./stretch { Booking, Commitment, Duty }

pub spec fn leads(state: State, id: Str, booking: Booking) -> Bool {
  state.has_booking(booking) and booking.duty.stretch.pacemaker == id
}

pub spec fn has_result(state: State, id: Str, run: Run) -> Bool {
  any key: (Text, Text) { key.0 == id and state.results.row(key) == some(run) }
}

pub spec fn has_run(state: State, id: Str, run: Run) -> Bool {
  has_result(state, id, run) or any booking: Booking {
    leads(state, id, booking) and booking.duty.run() == some(run)
  }
}

pub spec fn has_miss(state: State, id: Str, miss: Miss) -> Bool {
  any booking: Booking {
    leads(state, id, booking) and booking.duty.miss() == some(miss)
  }
}

pub spec fn is_able(state: State, id: Str, effort: Effort) -> Bool {
  any run: Run {
    has_run(state, id, run) and run.vouches_for(effort) and every miss: Miss {
      if has_miss(state, id, miss) and miss.counts_against(effort) { not miss.overrules(run) }
    }
  }
}

// A stretch, with the delay that its pacemaker's splits in its group add up to by its end.
pub spec fn commitment_of(state: State, booking: Booking) -> Commitment {
  Booking { group_id, duty } = booking
  group = state.groups.row(group_id) else return Commitment { group_id, effort: duty.effort }
  delay = delays_spec.delay_at_end(group, duty.stretch.pacemaker, duty.leg())
  Commitment { group_id, effort: duty.effort, delay }
}

pub spec fn is_rested(state: State, id: Str, recovery: Recovery, wanted: Commitment) -> Bool {
  every booking: Booking {
    if leads(state, id, booking) {
      leaves_recovery(commitment_of(state, booking), wanted, recovery)
    }
  }
}

// Whether they can hold this stretch of theirs, with their recovery between it and every other.
pub spec fn fits(state: State, id: Str, booking: Booking) -> Bool {
  state.terms(id) is some(terms)
    and is_able(state, id, booking.duty.effort)
    and every other: Booking {
      if leads(state, id, other) and other != booking {
        leaves_recovery(commitment_of(state, other), commitment_of(state, booking), terms.recovery)
      }
    }
}

// Whether all of their upcoming stretches fit. `State.rules` proves that every change keeps this.
pub spec fn is_fit(state: State, id: Str, now: Moment) -> Bool {
  opaque
  every booking: Booking {
    if leads(state, id, booking) and booking.is_upcoming(now) { fits(state, id, booking) }
  }
}

// Whether they have the same splits, and no new stretch, lost result or longer recovery.
pub spec fn is_no_worse_off(before: State, after: State, id: Str) -> Bool {
  (if before.terms(id) is some(was) {
    after.terms(id) is some(terms) and terms.recovery <= was.recovery
  })
    and every booking: Booking {
      if leads(after, id, booking) { leads(before, id, booking) }
    }
    and every booking: Booking {
      if leads(before, id, booking) and booking.duty.stretch.split is not none {
        leads(after, id, booking)
      }
    }
    and every run: Run {
      if has_result(before, id, run) { has_result(after, id, run) }
    }
}

pub proof fn stays_able(before: State, after: State, id: Str) {
  require every booking: Booking {
    if booking.duty.stretch.split is not none {
      leads(after, id, booking) == leads(before, id, booking)
    }
  }

  require every run: Run {
    if has_result(before, id, run) { has_result(after, id, run) }
  }

  claim every effort: Effort {
    if is_able(before, id, effort) { is_able(after, id, effort) }
  }
}

pub proof fn delays_stay(before: State, after: State, id: Str) {
  require every booking: Booking {
    if booking.duty.stretch.split is not none {
      leads(after, id, booking) == leads(before, id, booking)
    }
  }

  claim every booking: Booking {
    if leads(after, id, booking) and before.groups.row(booking.group_id) is not none {
      commitment_of(after, booking) == commitment_of(before, booking)
    }
  } by {
    if before.groups.row(booking.group_id) is some(was)
        and after.groups.row(booking.group_id) is some(group) {
      prove every duty: Duty {
        if duty.stretch.pacemaker == id and duty.stretch.split is not none {
          was.has_duty(duty) == group.has_duty(duty)
        }
      } by {
        prove leads(after, id, Booking { ..booking, duty })
          == leads(before, id, Booking { ..booking, duty })
      }

      delays_spec.same_splits_same_delay(was, group, id, booking.duty.rep + 1, booking.duty.leg())
    }
  }
}

// This settles the rule for everyone whom a change does no harm.
pub proof fn stays_fit(before: State, after: State, now: Moment) {
  claim every id: Text {
    if is_no_worse_off(before, after, id) and is_fit(before, id, now) { is_fit(after, id, now) }
  } by {
    stays_able(before, after, id)
    delays_stay(before, after, id)
  }
}

pub proof fn new_camp_is_fit(id: Str, now: Moment) { claim is_fit(State {}, id, now) }

// Nothing has to be released as time passes, since a stretch is judged as of its own start.
pub proof fn stays_fit_over_time(state: State, id: Str, now: Moment, later: Moment) {
  require is_fit(state, id, now) and now <= later
  claim is_fit(state, id, later)
}

// Whoever really fell short isn't given the same again on the strength of what they ran before.
pub proof fn falling_short_counts(state: State, id: Str, booking: Booking, later: Moment) {
  require leads(state, id, booking)
  require booking.duty.stretch.split is some(split)
    and split.falls_short(booking.duty.effort)
    and every run: Run {
      if has_run(state, id, run) and run.meters >= booking.duty.effort.meters {
        run.at <= booking.duty.effort.starts_at
          and not split.is_excused_by(run, booking.duty.effort)
      }
    }

  claim not is_able(state, id, Effort { ..booking.duty.effort, starts_at: later })

  if booking.duty.miss() is some(miss) { prove has_miss(state, id, miss) }
}
