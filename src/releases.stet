// Taking stretches from a pacemaker, which leaves those meters uncovered.
import ./fitness { commitment_of, delays_stay, is_fit, leads, stays_able }
import ./loading { bookings_starting_from, load_pacemaker }
import ./pacemaker { leaves_recovery, longest_recovery }
import ./state { State }
import ./stretch { Booking, Duty }

// Uncovers the upcoming stretches that the pacemaker couldn't claim today, and returns them. Call
// it after anything that can lower their ability or lengthen their recovery. Of two stretches that
// are now too close, the earlier stays.
pub fn release_unfit(edit state: State, id: Str, now: Moment) -> List<Booking> {
  claim if succeeds { is_fit(state, id, now) }
  claim if succeeds { lacks_only(state, old state, result) }
  claim if succeeds {
    every booking in result { leads(old state, id, booking) and booking.is_upcoming(now) }
  }

  var pacemaker = load_pacemaker(state, id, now), unfit = List<Booking>()
  held = bookings_starting_from(state, id, now - longest_recovery)
  pacemaker.commitments =
    held.filter(booking => not booking.is_upcoming(now)).map(booking => state.commitment(booking))
  queue = upcoming(held, now)
  for at, booking in queue {
    // Each stretch that has been kept can be held, and leaves the recovery for all that have
    // stayed.
    invariant every gone in unfit { queue.has(gone) }
    invariant every kept in held {
      if not kept.is_upcoming(now) or (queue[..at].has(kept) and not unfit.has(kept)) {
        pacemaker.commitments.has(commitment_of(state, kept))
      }
    }

    invariant every kept in queue[..at] {
      unfit.has(kept)
        or (pacemaker.form.can_hold(kept.duty.effort) and every other in held {
          if other != kept
              and (not other.is_upcoming(now)
                or (queue[..at].has(other) and not unfit.has(other))) {
            leaves_recovery(
              commitment_of(state, other),
              commitment_of(state, kept),
              pacemaker.recovery,
            )
          }
        })
    }

    commitment = state.commitment(booking)
    if pacemaker.form.can_hold(commitment.effort) and pacemaker.is_rested_for(commitment) {
      pacemaker.commitments.push(commitment)
    } else {
      unfit.push(booking)
    }
  }

  spec before = state
  release(edit state, unfit, now)
  proof stays_able(before, state, id)
  proof delays_stay(before, state, id)
  unfit
}

// Uncovers all of their upcoming stretches, and returns them.
pub fn release_upcoming(edit state: State, id: Str, now: Moment) -> List<Booking> {
  claim if succeeds { lacks_only(state, old state, result) }
  claim if succeeds {
    every booking: Booking {
      result.has(booking) == (leads(old state, id, booking) and booking.is_upcoming(now))
    }
  }

  released = upcoming(bookings_starting_from(state, id, now), now)
  release(edit state, released, now)
  released
}

// In running order.
fn upcoming(held: [Booking], now: Moment) -> List<Booking> {
  claim every booking: Booking {
    result.has(booking) == (held.has(booking) and booking.is_upcoming(now))
  }

  held
    .filter(booking => booking.is_upcoming(now))
    .sorted_by(booking => booking.duty.effort.starts_at)
}

// Whether these stretches have gone, and the others, the people and the results are as they were.
pub spec fn lacks_only(state: State, was: State, released: [Booking]) -> Bool {
  identical(state.people, was.people)
    and identical(state.results, was.results)
    and every booking: Booking {
      state.has_booking(booking) == (was.has_booking(booking) and not released.has(booking))
    }
}

// Uncovers just these stretches, whoever holds them.
pub fn release(edit state: State, released: [Booking], now: Moment) {
  proved require every booking in released { state.has_booking(booking) }
  claim if succeeds { lacks_only(state, old state, released) }

  by_group = released.group_by(booking => copy booking.group_id)
  for group_id, in_group in by_group {
    invariant every booking: Booking {
      state.has_booking(booking)
        == ((old state).has_booking(booking)
          and not (released.has(booking) and not _rest.has(booking.group_id)))
    }

    var group = state.group(group_id)
    spec was = group
    for at, booking in in_group {
      invariant every duty: Duty {
        group.has_duty(duty)
          == (was.has_duty(duty) and not in_group[..at].has(Booking { group_id, duty }))
      }

      group.release(booking.duty, now)
    }

    state.groups.put(group_id, group)
  }
}
