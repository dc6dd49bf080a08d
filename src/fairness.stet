// What a change may do to the stretches on the board, and so to anyone's pay. Only claims use this,
// and `State.rules` proves it of every route.
import ./split { fee_for }
import ./state { State }
import ./stretch { Booking, Duty }

// Whether these have the same pacemaker, group, leg, start, pace and fee.
spec fn is_same_but_for_split(a: Booking, b: Booking) -> Bool {
  a.group_id == b.group_id and a.duty.with_split(none) == b.duty.with_split(none)
}

spec fn is_claim_by(before: State, user_id: Str, booking: Booking, now: Moment) -> Bool {
  booking.duty.stretch.pacemaker == user_id
    and booking.is_upcoming(now)
    and before.role(user_id) is some(:pacemaker(terms))
    and booking.duty.stretch.fee == fee_for(terms.rate, booking.duty.effort.meters)
}

spec fn is_report_by(before: State, user_id: Str, booking: Booking, now: Moment) -> Bool {
  booking.duty.stretch.pacemaker != user_id
    and booking.duty.effort.starts_at <= now
    and any held: Booking {
      before.has_booking(held) and is_same_but_for_split(held, booking)
    }
}

// Each stretch is as it was, unless its pacemaker has just claimed it at their rate, or someone
// else has reported its split.
pub spec fn only_claims_and_reports(
  before: State,
  after: State,
  user_id: Str,
  now: Moment,
) -> Bool {
  every booking: Booking {
    if after.has_booking(booking) and not before.has_booking(booking) {
      is_claim_by(before, user_id, booking, now) or is_report_by(before, user_id, booking, now)
    }
  }
}

// A stretch that has a split is still there, though the split may have been corrected.
pub spec fn keeps_reported(before: State, after: State) -> Bool {
  every booking: Booking {
    if before.has_booking(booking) and booking.duty.stretch.split is not none {
      any kept: Booking {
        after.has_booking(kept)
          and is_same_but_for_split(kept, booking)
          and kept.duty.stretch.split is not none
      }
    }
  }
}

// No new split shows someone running 100 m or more in under 80% of the time that they were judged
// able to. One that's already saved may.
pub spec fn adds_no_impossible_run(before: State, after: State) -> Bool {
  every booking: Booking {
    if after.has_booking(booking)
        and not before.has_booking(booking)
        and booking.duty.run() is some(run)
        and run.meters >= 100 {
      100 * run.millis >= 80 * run.meters * booking.duty.effort.pace
    }
  }
}

// Each stretch that has started is as it was, and so is its pay, unless this user has an athlete
// who runs every meter of it.
pub spec fn changes_only_what_they_saw(
  before: State,
  after: State,
  user_id: Str,
  now: Moment,
) -> Bool {
  every booking: Booking {
    if before.has_booking(booking) and booking.duty.effort.starts_at <= now {
      after.has_booking(booking) or has_athlete_on_all_of(before, user_id, booking)
    }
  }
}

spec fn has_athlete_on_all_of(state: State, coach: Str, booking: Booking) -> Bool {
  Duty { rep, stretch, .. } = booking.duty
  state.groups.row(booking.group_id) is some(group) and any workout in group.workouts {
    workout.coach == coach
      and every meter in stretch.span.from..stretch.span.to { workout.runs(rep, meter) }
  }
}
