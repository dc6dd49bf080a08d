// Proves that a pacemaker's rate, results and pay don't reach other pacemakers by the replies that
// are about them. Nothing calls this code. privacy.tests tries every route.
import error
import server/http { SignedIn }
import ./access
import ./coverage { claimed_over }
import ./group { Group }
import ./lineup { Lineup, Piece, pieces_of }
import ./plan { Point, Rep }
import ./routes/pacemakers
import ./routes/paging { ListQuery }
import ./routes/results
import ./routes/views { group_view, rep_view }
import ./state { State }
import ./stretch { Stretch }

// Neither a coach nor the manager. This doesn't call access.stet, or a mistake there would change
// the rule along with the code.
pub spec fn is_outsider(state: State, caller: SignedIn<Text>) -> Bool {
  caller.role == 0
    and not (state.people.row(caller.id) is some(person)
      and person.role is :coach
      and not person.has_left)
}

// The routes under /pacemakers/:id.
pub type Get = summary | sessions(ListQuery) | results(ListQuery)

fn refusal_of(
  state: State,
  caller: SignedIn<Text>,
  get: Get,
  id: Str,
  now: Moment,
) -> error.Error? {
  {
    match get {
      :summary => { _ = pacemakers.summary(state, caller, id, now) }
      :sessions(query) => { _ = pacemakers.sessions(state, caller, id, query, now) }
      :results(query) => { _ = results.recorded(state, caller, id, query) }
    }
  } catch refusal {
    return refusal
  }

  none
}

// Asking for someone else's record is refused, in words that depend on nothing but one's own row.
pub proof fn record_is_private(
  state: State,
  other: State,
  caller: SignedIn<Text>,
  get: Get,
  id: Str,
  now: Moment,
) {
  require is_outsider(state, caller) and caller.id != id
  require state.people.row(caller.id) == other.people.row(caller.id)
  claim refusal_of(state, caller, get, id, now) is not none
  claim identical(refusal_of(state, caller, get, id, now), refusal_of(other, caller, get, id, now))
}

// To a pacemaker, a group looks the same whatever anyone else's rate, results, fees and splits are.
pub proof fn groups_hide_pay(
  state: State,
  other: State,
  caller: SignedIn<Text>,
  id: Str,
  a: Group,
  b: Group,
) {
  require is_outsider(state, caller) and is_outsider(other, caller)
  require have_same_names(state, other) and a.plan == b.plan and a.workouts == b.workouts
  require every rep in 0..a.plan.reps.size { have_same_leaders(a.lineups[rep], b.lineups[rep]) }
  require keeps_stretches_of(caller.id, a, b)
  claim if group_view(state, caller, id, a) returns x
      and group_view(other, caller, id, b) returns y {
    x == y
  }

  prove every i in 0..a.plan.reps.size {
    if rep_view(state, a, i) returns x and rep_view(other, b, i) returns y { x == y }
  } by {
    reps_hide_pay(state, other, a, b, i)
  }

  prove every workout in a.workouts {
    claimed_over(a.lineups, workout.wanted.reps) == claimed_over(b.lineups, workout.wanted.reps)
  } by {
    totals_ignore_pay(a.lineups, b.lineups, workout.wanted.reps)
  }

  costs_hide_pay(state, other, caller, a, b)
}

// If an outsider gets a group's costs, every stretch in it is their own.
proof fn costs_hide_pay(state: State, other: State, caller: SignedIn<Text>, a: Group, b: Group) {
  require is_outsider(state, caller) and is_outsider(other, caller)
  require a.plan == b.plan and a.workouts == b.workouts
  require every rep in 0..a.plan.reps.size { have_same_leaders(a.lineups[rep], b.lineups[rep]) }
  require keeps_stretches_of(caller.id, a, b)
  claim access.may_see_costs(state, caller, a) == access.may_see_costs(other, caller, b)
  claim if access.may_see_costs(state, caller, a) { identical(a, b) }
}

// Whether this pacemaker's stretches in one group are in the other too, with their fees and splits.
spec fn keeps_stretches_of(id: Str, a: Group, b: Group) -> Bool {
  every rep, lineup in a.lineups {
    every at, stretch in lineup.stretches {
      if stretch.pacemaker == id {
        b.lineups.get(rep) is some(same) and same.stretches.get(at) == some(stretch)
      }
    }
  }
}

// The manager and the coaches always get a group's costs, and so does a pacemaker if nobody else
// has a stretch in it.
pub proof fn costs_are_otherwise_shown(
  state: State,
  caller: SignedIn<Text>,
  id: Str,
  group: Group,
) {
  require caller.role >= 1
    or state.role(caller.id) == some(:coach)
    or every lineup in group.lineups {
      every stretch in lineup.stretches { stretch.pacemaker == caller.id }
    }

  claim if group_view(state, caller, id, group) returns shown { shown.cost is not none }
}

proof fn totals_ignore_pay(a: [Lineup], b: [Lineup], reps: [Rep]) {
  require a.size == b.size and every i in 0..a.size { have_same_leaders(a[i], b[i]) }
  claim claimed_over(a, reps) == claimed_over(b, reps)

  if reps.last() is some(last) and reps.size <= a.size {
    totals_ignore_pay(a, b, reps[..reps.size - 1])
    claimed_ignores_pay(a[reps.size - 1].stretches, last.meters)
    claimed_ignores_pay(b[reps.size - 1].stretches, last.meters)
  }
}

proof fn claimed_ignores_pay(stretches: [Stretch], end: Point) {
  claim stretches.sum(stretch => stretch.span.meters_before(end))
    == stretches
      .map(stretch => without_pay(stretch))
      .sum(stretch => stretch.span.meters_before(end))
}

spec fn have_same_names(state: State, other: State) -> Bool {
  every id: Text { state.people.row(id)?.name == other.people.row(id)?.name }
}

spec fn have_same_leaders(a: Lineup, b: Lineup) -> Bool {
  a.stretches.map(stretch => without_pay(stretch))
    == b.stretches.map(stretch => without_pay(stretch))
}

spec fn without_pay(stretch: Stretch) -> Stretch { Stretch { ..stretch, fee: 0, split: none } }

spec fn piece_without_pay(piece: Piece) -> Piece {
  Piece { span: piece.span, stretch: piece.stretch.map(stretch => without_pay(stretch)) }
}

proof fn reps_hide_pay(state: State, other: State, a: Group, b: Group, index: Int) {
  require have_same_names(state, other) and a.plan == b.plan and 0 <= index < a.plan.reps.size
  require have_same_leaders(a.lineups[index], b.lineups[index])
  claim if rep_view(state, a, index) returns x and rep_view(other, b, index) returns y { x == y }

  meters = a.plan.reps[index].meters
  pieces_ignore_pay(a.lineups[index].stretches, meters)
  pieces_ignore_pay(b.lineups[index].stretches, meters)
  if rep_view(state, a, index) returns x and rep_view(other, b, index) returns y {
    (first, second) = (a.lineups[index].pieces(), b.lineups[index].pieces())
    prove first.map(piece => piece_without_pay(piece))
      == second.map(piece => piece_without_pay(piece))
    prove first.size == second.size
    prove every i in 0..first.size { piece_without_pay(first[i]) == piece_without_pay(second[i]) }
    prove every i in 0..first.size { x.stretches[i] == y.stretches[i] }
  }
}

proof fn pieces_ignore_pay(stretches: [Stretch], end: Point) {
  spec unpaid = stretches.map(stretch => without_pay(stretch))
  claim pieces_of(stretches, end).map(piece => piece_without_pay(piece)) == pieces_of(unpaid, end)
  claim stretches.sum(stretch => stretch.span.to - stretch.span.from)
    == unpaid.sum(stretch => stretch.span.to - stretch.span.from)

  if stretches.last() is some(last) {
    pieces_ignore_pay(stretches[..stretches.size - 1], last.span.from)
  }
}
