// Giving a pacemaker stretches, and taking them away.
import error
import ./group { Refusal }
import ./loading { bookings_from, load_pacemaker }
import ./plan { Leg }
import ./state { Booking, State }

const max_upcoming_stretches = 1_000  // for each pacemaker

pub fn claim_stretch(
  edit state: State,
  pacemaker_id: Str,
  group_id: Str,
  leg: Leg,
  stretch_id: Str,
  now: Moment,
) {
  pacemaker = load_pacemaker(state, pacemaker_id, now)
  if pacemaker.duties.count(duty => duty.starts_at > now) >= max_upcoming_stretches {
    fail error.conflict("you have too many upcoming stretches", code: "over_quota")
  }

  var group = state.group(group_id)
  group.assign(pacemaker, leg, stretch_id, now) catch reason { fail error_for(reason) }
  state.groups.put(group_id, group)
}

fn error_for(reason: Refusal) -> error.Error {
  match reason {
    :not_at_relief_points => error.bad_request(
      "a stretch runs between relief points of one rep",
      code: "not_at_relief_points",
    )
    :started => error.conflict("that stretch has started", code: "started")
    :taken => error.conflict("someone already leads part of that", code: "taken")
    :beyond_ability => error.conflict(
      "your recent results don't show that you can hold that",
      code: "beyond_ability",
    )
    :needs_recovery =>
      error.conflict("that's too close to another of your stretches", code: "needs_recovery")
  }
}

// Uncovers the upcoming stretches that the pacemaker couldn't claim today, and returns them. Call
// it after anything that can lower their ability or lengthen their recovery. Of two stretches that
// are now too close, the earlier stays.
pub fn release_unfit(edit state: State, id: Str, now: Moment) -> List<Booking> {
  var pacemaker = load_pacemaker(state, id, now), unfit = List<Booking>()
  pacemaker.duties.retain(duty => duty.starts_at <= now)
  for booking in upcoming(state, id, now) {
    effort = booking.duty.effort
    if pacemaker.form.can_hold(effort) and pacemaker.is_rested_for(effort) {
      pacemaker.duties.push(effort)
    } else {
      unfit.push(booking)
    }
  }

  release(edit state, unfit)
  unfit
}

pub fn release_upcoming(edit state: State, id: Str, now: Moment) -> List<Booking> {
  released = upcoming(state, id, now)
  release(edit state, released)
  released
}

// In running order. A reported stretch has been run, whatever the clock says.
fn upcoming(state: State, id: Str, now: Moment) -> List<Booking> {
  bookings_from(state, id, now)
    .filter(booking => booking.duty.effort.starts_at > now and booking.duty.stretch.split is none)
    .sorted_by(booking => booking.duty.effort.starts_at)
}

fn release(edit state: State, released: [Booking]) {
  for group_id, in_group in released.group_by(booking => copy booking.group_id) {
    var group = state.group(group_id)
    for booking in in_group { group.release(booking.duty) }
    state.groups.put(group_id, group)
  }
}
