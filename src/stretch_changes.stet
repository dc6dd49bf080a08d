// The changes that a request makes to one stretch. Like those in board.stet, they take a plain
// State and the time.
import error
import ./fitness { commitment_of, delays_stay, is_able, is_fit, is_rested, leads, stays_able }
import ./judging { Assigned, Refusal }
import ./loading { load_pacemaker }
import ./plan { Leg }
import ./releases { lacks_only, release, release_unfit }
import ./split { fee_for, Split }
import ./state { State }
import ./stretch { Booking, Duty }

const max_upcoming_stretches = 1_000  // for each pacemaker

pub fn claim_stretch(
  edit state: State,
  pacemaker_id: Str,
  group_id: Str,
  leg: Leg,
  stretch_id: Str,
  now: Moment,
) -> Booking {
  claim if succeeds {
    Duty { rep, stretch, effort } = result.duty
    (result.group_id == group_id and rep == leg.rep and stretch.span == leg.span)
      and stretch.pacemaker == pacemaker_id
      and result.is_upcoming(now)
      and (old state).terms(pacemaker_id) is some(terms)
      and stretch.fee == fee_for(terms.rate, effort.meters)
      and is_able(old state, pacemaker_id, effort)
      and is_rested(old state, pacemaker_id, terms.recovery, commitment_of(old state, result))
  }

  claim if succeeds {
    every booking: Booking {
      state.has_booking(booking) == (booking == result or (old state).has_booking(booking))
    }
  }

  claim if succeeds and is_fit(old state, pacemaker_id, now) { is_fit(state, pacemaker_id, now) }

  pacemaker = load_pacemaker(state, pacemaker_id, now)
  if pacemaker.commitments.count(held => held.effort.starts_at > now) >= max_upcoming_stretches {
    fail error.conflict("you have too many upcoming stretches", code: "over_quota")
  }

  Assigned { group, duty } = take state.read_group(group_id, row => {
    row.assign(pacemaker, leg, stretch_id, now) catch reason { fail error_for(reason) }
  })

  state.groups.put(group_id, group)
  proof stays_able(old state, state, pacemaker_id)
  proof delays_stay(old state, state, pacemaker_id)
  Booking { group_id, duty }
}

fn error_for(reason: Refusal) -> error.Error {
  match reason {
    :not_at_relief_points => error.bad_request(
      "a stretch runs between relief points of one rep",
      code: "not_at_relief_points",
    )
    :started => error.conflict("that stretch has started", code: "started")
    :taken => error.conflict("someone already leads part of that", code: "taken")
    :beyond_ability => error.conflict(
      "your recent results don't show that you can hold that",
      code: "beyond_ability",
    )
    :needs_recovery =>
      error.conflict("that's too close to another of your stretches", code: "needs_recovery")
  }
}

// Uncovers a stretch that's given up or cleared. One that has a split stays, along with its pay.
pub fn release_stretch(edit state: State, booking: Booking, now: Moment) {
  proved require state.has_booking(booking)
  claim if succeeds { lacks_only(state, old state, [booking]) }

  if booking.duty.stretch.split is not none {
    fail error.conflict("its split has been reported", code: "reported")
  }

  release(edit state, [booking], now)
}

// Saves the split, and returns the stretches that its pacemaker loses because of it.
pub fn report_split(
  edit state: State,
  booking: Booking,
  split: Split,
  now: Moment,
) -> List<Booking> {
  proved require state.has_booking(booking)
  spec id = booking.duty.stretch.pacemaker
  spec reported = Booking { ..booking, duty: booking.duty.with_split(split) }
  claim if succeeds { is_fit(state, id, now) and state.has_booking(reported) }
  claim if succeeds {
    every lost in result { leads(old state, id, lost) and lost.is_upcoming(now) }
  }

  claim if succeeds {
    every other: Booking {
      if other != reported {
        state.has_booking(other)
          == ((old state).has_booking(other) and other != booking and not result.has(other))
      }
    }
  }

  var group = state.group(booking.group_id)
  group.report(booking.duty, split)
  state.groups.put(booking.group_id, group)
  release_unfit(edit state, booking.duty.stretch.pacemaker, now)
}
