// Finding a pacemaker's stretches and results in the store.
import ./ability { Form, Miss, recent, Run }
import ./fitness { commitment_of, has_miss, has_result, has_run, is_able, is_rested, leads }
import ./group { Group }
import ./pacemaker { longest_recovery, Pacemaker }
import ./plan { Effort, Leg, longest_session, starts_within_the_session }
import ./state { State, Terms }
import ./stretch { Booking, Commitment }

// The groups that start at `group_start` or later, and in which the pacemaker has a stretch.
fn groups_led(state: State, id: Text, group_start: Moment) -> List<(Text, Group)> {
  claim every (group_id, group) in result { state.groups.row(group_id) == some(group) }
  claim every booking: Booking {
    if leads(state, id, booking)
        and state.groups.row(booking.group_id) is some(group)
        and group.plan.starts_at >= group_start {
      result.any(row => row.0 == booking.group_id)
    }
  }

  // The index has each such group under the pacemaker and its start, and the walk misses no entry.
  walk = state.groups.all_by(it => it.leader).under(id).from((id, group_start))
  prove every booking: Booking {
    if leads(state, id, booking) and state.groups.row(booking.group_id) is some(group) {
      state.groups.rows_with(it => it.leader, (id, group.plan.starts_at)).has(booking.group_id)
    }
  }

  rows = walk.to_list()
  prove every group_id: Text {
    if state.groups.row(group_id) is some(group)
        and group.plan.starts_at >= group_start
        and state.groups.rows_with(it => it.leader, (id, group.plan.starts_at)).has(group_id) {
      rows.any(row => row.0 == group_id)
    }
  }

  rows
}

// The pacemaker's stretches in the groups that start at `group_start` or later.
pub fn bookings_in_groups_from(state: State, id: Str, group_start: Moment) -> List<Booking> {
  claim every booking in result { leads(state, id, booking) }
  claim every booking: Booking {
    if leads(state, id, booking)
        and state.groups.row(booking.group_id) is some(group)
        and group.plan.starts_at >= group_start {
      result.has(booking)
    }
  }

  var found = List<Booking>()
  rows = groups_led(state, id, group_start)
  for at, (group_id, group) in rows {
    invariant every booking in found { leads(state, id, booking) }
    invariant every booking: Booking {
      if leads(state, id, booking) and rows[..at].any(row => row.0 == booking.group_id) {
        found.has(booking)
      }
    }

    found.append(group.duties_of(id).map(duty => Booking { group_id, duty }))
  }

  found
}

// The pacemaker's stretches that start at `stretch_start` or later, and perhaps a few from before.
pub fn bookings_starting_from(state: State, id: Str, stretch_start: Moment) -> List<Booking> {
  claim every booking in result { leads(state, id, booking) }
  claim every booking: Booking {
    if leads(state, id, booking) and booking.duty.effort.starts_at >= stretch_start {
      result.has(booking)
    }
  }

  prove every booking: Booking {
    if state.groups.row(booking.group_id) is some(group) and group.has_duty(booking.duty) {
      booking.duty.effort.starts_at - group.plan.starts_at < longest_session
    }
  } by {
    if state.groups.row(booking.group_id) is some(group) {
      starts_within_the_session(group.plan, Leg {
        rep: booking.duty.rep,
        span: booking.duty.stretch.span,
      })
    }
  }

  bookings_in_groups_from(state, id, stretch_start - longest_session)
}

fn results_of(state: State, id: Str) -> List<Run> {
  claim every run: Run { result.has(run) == has_result(state, id, run) }

  state.results.all().under(id).values()
}

// Gathers what decides which stretches this pacemaker may take from now on.
pub fn load_pacemaker(state: State, id: Str, now: Moment) -> Pacemaker {
  claim succeeds == (state.terms(id) is not none)
  claim if succeeds {
    result.id == id
      and state.terms(id) == some(Terms { rate: result.rate, recovery: result.recovery })
  }

  // It leaves out old stretches, but that never changes an answer.
  claim if succeeds {
    every effort: Effort {
      if effort.starts_at >= now { result.form.can_hold(effort) == is_able(state, id, effort) }
    }
  }

  claim if succeeds {
    every wanted: Commitment {
      if wanted.effort.starts_at >= now {
        result.is_rested_for(wanted) == is_rested(state, id, result.recovery, wanted)
      }
    }
  }

  terms = state.terms_of(id)
  held = bookings_starting_from(state, id, now - recent)
  form = Form {
    runs: results_of(state, id) + held.filter_map(booking => booking.duty.run()),
    misses: held.filter_map(booking => booking.duty.miss()),
  }

  // The form has only what's saved, and all of that which is recent.
  prove every run in form.runs { has_run(state, id, run) }

  // An older run can't vouch for anything from now on.
  prove every run: Run {
    if has_run(state, id, run) and run.at >= now - recent { form.runs.has(run) }
  }

  prove every miss in form.misses { has_miss(state, id, miss) }

  // An older miss can only overrule an older run.
  prove every miss: Miss {
    if has_miss(state, id, miss) and miss.at >= now - recent { form.misses.has(miss) }
  }

  // They've recovered from the older stretches, so those delays aren't worked out.
  latest = held.filter(booking => booking.duty.effort.starts_at >= now - longest_recovery)
  commitments = latest.map(booking => state.commitment(booking))
  prove every booking: Booking {
    if leads(state, id, booking) and booking.duty.effort.starts_at >= now - longest_recovery {
      latest.has(booking) and commitments.has(commitment_of(state, booking))
    }
  }

  Pacemaker { id, rate: terms.rate, form, recovery: terms.recovery, commitments }
}
