// Who may do what. Every test of who the caller is belongs here.
//
// In a change, pass `tx.user_id` and not `caller.id`, since a proof doesn't know that they're
// equal.
import error
import server/http { SignedIn }
import server/members { Member, NewMember }
import server/saved_state { Tx }
import ./group { Group }
import ./state { State }
import ./stretch { Duty }

// The account role of the camp's manager. Coaches and pacemakers are in `State.people`.
pub const manager_role = 1

fn is_manager(caller: SignedIn<Text>) -> Bool { caller.role >= manager_role }

pub fn is_replaced_by(member: Member, successor: NewMember) -> Bool {
  member.role >= manager_role and member.id != successor.id
}

// Everyone in the camp may read the board.
pub fn require_camp_member(state: State, caller: SignedIn<Text>) {
  if not is_manager(caller) and state.role(caller.id) is none {
    fail error.forbidden("the manager hasn't enrolled you", code: "not_enrolled")
  }
}

// A pacemaker's terms, results and pay are for them, the coaches and the manager.
pub fn may_see_person(state: State, caller: SignedIn<Text>, id: Str) -> Bool {
  caller.id == id or is_manager(caller) or state.role(caller.id) == some(:coach)
}

// A group's costs give away the rate and the pay of those who lead in it.
pub fn may_see_costs(state: State, caller: SignedIn<Text>, group: Group) -> Bool {
  group.lineups.all(lineup => {
    lineup.stretches.all(stretch => may_see_person(state, caller, stretch.pacemaker))
  })
}

pub fn require_may_see_pacemaker(state: State, caller: SignedIn<Text>, id: Str) {
  require_camp_member(state, caller)
  if not may_see_person(state, caller, id) {
    fail error.forbidden("that's another pacemaker's record", code: "not_yours")
  }
}

// This only repeats what the library ensures, where the proof of `State.rules` can see it.
pub fn require_manager(tx: Tx) {
  if tx.role < manager_role { fail error.forbidden("only the manager may do that") }
}

pub fn require_coach(state: State, user_id: Str) {
  claim succeeds == (state.role(user_id) == some(:coach))

  if state.role(user_id) is not some(:coach) {
    fail error.forbidden("only a coach may do that", code: "not_a_coach")
  }
}

// The manager may too, since the coach may have left.
pub fn require_may_withdraw(caller: SignedIn<Text>, group: Group, workout_id: Str) {
  is_owner = group.workouts.any(workout => workout.id == workout_id and workout.coach == caller.id)
  if not is_owner and not is_manager(caller) {
    fail error.forbidden("that isn't your workout", code: "not_yours")
  }
}

pub fn require_pacemaker(state: State, user_id: Str) {
  if state.role(user_id) is not some(:pacemaker(_)) {
    fail error.forbidden("only a pacemaker may do that", code: "not_a_pacemaker")
  }
}

// A manager who was a pacemaker too could set their own rate.
pub fn require_may_be_paid(tx: Tx, member: Member) {
  if member.id == tx.user_id or member.role >= manager_role {
    fail error.conflict("the manager can't be a pacemaker", code: "other_role")
  }
}

// The manager is in charge of every meter of a rep, and a coach of those that their athletes run.
fn is_in_charge_of(tx: Tx, group: Group, rep: Size, meter: Int) -> Bool {
  tx.role >= manager_role or group.workouts.any(workout => {
    workout.coach == tx.user_id and meter < workout.wanted.meters_in(rep)
  })
}

// Until a stretch starts, any coach whose athlete runs some of it may clear it. After that, its
// pacemaker can't take it back to avoid a bad split. A coach still can, for someone who didn't turn
// up, but only if their athlete runs it to its end.
pub fn require_may_release(tx: Tx, group: Group, duty: Duty) {
  claim if duty.stretch.pacemaker != tx.user_id {
    succeeds
      == (tx.role >= manager_role
        or group.is_run_for(tx.user_id, duty.rep, duty.stretch.span.to - 1)
        or (tx.now < duty.effort.starts_at
          and group.is_run_for(tx.user_id, duty.rep, duty.stretch.span.from)))
  }

  (span, has_started) = (duty.stretch.span, duty.effort.starts_at <= tx.now)
  if duty.stretch.pacemaker == tx.user_id {
    if has_started {
      fail error.conflict("that stretch has started", code: "started")
    }
  } else if not is_in_charge_of(tx, group, duty.rep, span.from) {
    fail error.forbidden(
      "that isn't your stretch, or one that your athletes run",
      code: "not_yours",
    )
  } else if has_started and not is_in_charge_of(tx, group, duty.rep, span.to - 1) {
    fail error.forbidden(
      "that stretch has started, and none of your athletes runs it to its end",
      code: "not_yours",
    )
  }
}

pub fn require_may_report(tx: Tx, group: Group, duty: Duty) {
  claim succeeds
    == (tx.user_id != duty.stretch.pacemaker
      and (tx.role >= manager_role
        or group.is_run_for(tx.user_id, duty.rep, duty.stretch.span.to - 1)))

  last_meter = duty.stretch.span.to - 1
  if duty.stretch.pacemaker == tx.user_id or not is_in_charge_of(tx, group, duty.rep, last_meter) {
    fail error.forbidden(
      "a split is reported by a coach whose athlete ran the stretch to its end",
      code: "not_yours",
    )
  }
}
