// Giving a pacemaker stretches, and taking them away.
import error
import ./fitness { commitment_of, delays_stay, is_able, is_fit, is_rested, leads, stays_able }
import ./judging { Assigned, Refusal }
import ./loading { bookings_starting_from, load_pacemaker }
import ./pacemaker { leaves_recovery, longest_recovery }
import ./plan { Leg }
import ./split { fee_for, Split }
import ./state { State }
import ./stretch { Booking, Duty }

const max_upcoming_stretches = 1_000  // for each pacemaker

pub fn claim_stretch(
  edit state: State,
  pacemaker_id: Str,
  group_id: Str,
  leg: Leg,
  stretch_id: Str,
  now: Moment,
) -> Booking {
  claim if succeeds {
    Duty { rep, stretch, effort } = result.duty
    (result.group_id == group_id and rep == leg.rep and stretch.span == leg.span)
      and stretch.pacemaker == pacemaker_id
      and result.is_upcoming(now)
      and (old state).terms(pacemaker_id) is some(terms)
      and stretch.fee == fee_for(terms.rate, effort.meters)
      and is_able(old state, pacemaker_id, effort)
      and is_rested(old state, pacemaker_id, terms.recovery, commitment_of(old state, result))
  }

  claim if succeeds {
    every booking: Booking {
      state.has_booking(booking) == (booking == result or (old state).has_booking(booking))
    }
  }

  claim if succeeds and is_fit(old state, pacemaker_id, now) { is_fit(state, pacemaker_id, now) }

  pacemaker = load_pacemaker(state, pacemaker_id, now)
  if pacemaker.commitments.count(held => held.effort.starts_at > now) >= max_upcoming_stretches {
    fail error.conflict("you have too many upcoming stretches", code: "over_quota")
  }

  Assigned { group, duty } = take state.read_group(group_id, row => {
    row.assign(pacemaker, leg, stretch_id, now) catch reason { fail error_for(reason) }
  })

  state.groups.put(group_id, group)
  proof stays_able(old state, state, pacemaker_id)
  proof delays_stay(old state, state, pacemaker_id)
  Booking { group_id, duty }
}

fn error_for(reason: Refusal) -> error.Error {
  match reason {
    :not_at_relief_points => error.bad_request(
      "a stretch runs between relief points of one rep",
      code: "not_at_relief_points",
    )
    :started => error.conflict("that stretch has started", code: "started")
    :taken => error.conflict("someone already leads part of that", code: "taken")
    :beyond_ability => error.conflict(
      "your recent results don't show that you can hold that",
      code: "beyond_ability",
    )
    :needs_recovery =>
      error.conflict("that's too close to another of your stretches", code: "needs_recovery")
  }
}

// Saves the split, and returns the stretches that its pacemaker loses because of it.
pub fn report_split(
  edit state: State,
  booking: Booking,
  split: Split,
  now: Moment,
) -> List<Booking> {
  proved require state.has_booking(booking)
  spec id = booking.duty.stretch.pacemaker
  spec reported = Booking { ..booking, duty: booking.duty.with_split(split) }
  claim if succeeds { is_fit(state, id, now) and state.has_booking(reported) }
  claim if succeeds {
    every lost in result { leads(old state, id, lost) and lost.is_upcoming(now) }
  }

  claim if succeeds {
    every other: Booking {
      if other != reported {
        state.has_booking(other)
          == ((old state).has_booking(other) and other != booking and not result.has(other))
      }
    }
  }

  var group = state.group(booking.group_id)
  group.report(booking.duty, split)
  state.groups.put(booking.group_id, group)
  release_unfit(edit state, booking.duty.stretch.pacemaker, now)
}

// Uncovers the upcoming stretches that the pacemaker couldn't claim today, and returns them. Call
// it after anything that can lower their ability or lengthen their recovery. Of two stretches that
// are now too close, the earlier stays.
pub fn release_unfit(edit state: State, id: Str, now: Moment) -> List<Booking> {
  claim if succeeds { is_fit(state, id, now) }
  claim if succeeds { lacks_only(state, old state, result) }
  claim if succeeds {
    every booking in result { leads(old state, id, booking) and booking.is_upcoming(now) }
  }

  var pacemaker = load_pacemaker(state, id, now), unfit = List<Booking>()
  held = bookings_starting_from(state, id, now - longest_recovery)
  pacemaker.commitments =
    held.filter(booking => not booking.is_upcoming(now)).map(booking => state.commitment(booking))
  queue = upcoming(held, now)
  for at, booking in queue {
    // Each stretch that has been kept can be held, and leaves the recovery for all that have
    // stayed.
    invariant every gone in unfit { queue.has(gone) }
    invariant every kept in held {
      if not kept.is_upcoming(now) or (queue[..at].has(kept) and not unfit.has(kept)) {
        pacemaker.commitments.has(commitment_of(state, kept))
      }
    }

    invariant every kept in queue[..at] {
      unfit.has(kept)
        or (pacemaker.form.can_hold(kept.duty.effort) and every other in held {
          if other != kept
              and (not other.is_upcoming(now)
                or (queue[..at].has(other) and not unfit.has(other))) {
            leaves_recovery(
              commitment_of(state, other),
              commitment_of(state, kept),
              pacemaker.recovery,
            )
          }
        })
    }

    commitment = state.commitment(booking)
    if pacemaker.form.can_hold(commitment.effort) and pacemaker.is_rested_for(commitment) {
      pacemaker.commitments.push(commitment)
    } else {
      unfit.push(booking)
    }
  }

  spec before = state
  release(edit state, unfit, now)
  proof stays_able(before, state, id)
  proof delays_stay(before, state, id)
  unfit
}

// Returns the stretches that they lose by leaving.
pub fn remove_from_camp(edit state: State, id: Str, now: Moment) -> List<Booking> {
  if not state.people.update(id, person => { person.has_left = true }) {
    fail error.not_found("there's no such person")
  }

  release_upcoming(edit state, id, now)
}

fn release_upcoming(edit state: State, id: Str, now: Moment) -> List<Booking> {
  claim if succeeds { lacks_only(state, old state, result) }
  claim if succeeds {
    every booking: Booking {
      result.has(booking) == (leads(old state, id, booking) and booking.is_upcoming(now))
    }
  }

  released = upcoming(bookings_starting_from(state, id, now), now)
  release(edit state, released, now)
  released
}

// In running order.
fn upcoming(held: [Booking], now: Moment) -> List<Booking> {
  claim every booking: Booking {
    result.has(booking) == (held.has(booking) and booking.is_upcoming(now))
  }

  held
    .filter(booking => booking.is_upcoming(now))
    .sorted_by(booking => booking.duty.effort.starts_at)
}

// Whether these stretches have gone, and the others, the people and the results are as they were.
pub spec fn lacks_only(state: State, was: State, released: [Booking]) -> Bool {
  identical(state.people, was.people)
    and identical(state.results, was.results)
    and every booking: Booking {
      state.has_booking(booking) == (was.has_booking(booking) and not released.has(booking))
    }
}

fn release(edit state: State, released: [Booking], now: Moment) {
  proved require every booking in released { state.has_booking(booking) }
  claim if succeeds { lacks_only(state, old state, released) }

  by_group = released.group_by(booking => copy booking.group_id)
  for group_id, in_group in by_group {
    invariant every booking: Booking {
      state.has_booking(booking)
        == ((old state).has_booking(booking)
          and not (released.has(booking) and not _rest.has(booking.group_id)))
    }

    var group = state.group(group_id)
    spec was = group
    for at, booking in in_group {
      invariant every duty: Duty {
        group.has_duty(duty)
          == (was.has_duty(duty) and not in_group[..at].has(Booking { group_id, duty }))
      }

      group.release(booking.duty, now)
    }

    state.groups.put(group_id, group)
  }
}
