// Loading a pacemaker from the store, and giving them stretches.
import error
import ./ability { Form, recent }
import ./group { Group, Refusal }
import ./pacemaker { Pacemaker }
import ./plan { Leg }
import ./state { State }

const max_upcoming_stretches = 1_000  // for each pacemaker

// Groups are found by their start, and no stretch begins this long after that.
const longest_session = 7 * 24h

// Gathers what decides which stretches this pacemaker may take from now on.
pub fn load_pacemaker(state: State, id: Str, now: Moment) -> Pacemaker {
  form = Form { runs: state.results.all().under(id).values() }
  terms = state.terms_of(id)
  var pacemaker = Pacemaker { id, rate: terms.rate, form, recovery: terms.recovery }
  since = now - recent - longest_session
  for row in state.groups.all_by(it => it.leader).under(id).from((id, since)) {
    for duty in row.value().duties_of(id) {
      pacemaker.duties.push(duty.effort)
      if duty.stretch.split is some(split) { split.add_to(edit pacemaker.form, duty.effort) }
    }
  }

  pacemaker
}

pub fn claim_stretch(
  edit state: State,
  pacemaker_id: Str,
  group_id: Str,
  leg: Leg,
  stretch_id: Str,
  now: Moment,
) {
  pacemaker = load_pacemaker(state, pacemaker_id, now)
  if pacemaker.duties.count(duty => duty.starts_at > now) >= max_upcoming_stretches {
    fail error.conflict("you have too many upcoming stretches", code: "over_quota")
  }

  var group = state.group(group_id)
  group.assign(pacemaker, leg, stretch_id, now) catch reason { fail error_for(reason) }
  state.groups.put(group_id, group)
}

fn error_for(reason: Refusal) -> error.Error {
  match reason {
    :not_at_relief_points => error.bad_request(
      "a stretch runs between relief points of one rep",
      code: "not_at_relief_points",
    )
    :started => error.conflict("that stretch has started", code: "started")
    :taken => error.conflict("someone already leads part of that", code: "taken")
    :beyond_ability => error.conflict(
      "your recent results don't show that you can hold that",
      code: "beyond_ability",
    )
    :needs_recovery =>
      error.conflict("that's too close to another of your stretches", code: "needs_recovery")
  }
}
