// The replies that several routes share. They have types of their own, so that a field that's added
// to a stored row isn't sent by accident.
import json { Json }
import server/http { SignedIn }
import ../access
import ../costs { divide_bill }
import ../costs_spec
import ../coverage { claimed_in, claimed_meters_of }
import ../group { Group }
import ../lineup { Piece }
import ../split { Verdict }
import ../state { State }
import ../stretch { Booking, Duty }
import ../workout { Workout }
import ./times { Seconds, seconds_of }

data WorkoutView is Json {
  id: Text,
  athlete: Text,
  coach: Text,
  meters: Int,
  claimed_meters: Int,
  uncovered_meters: Int,
  cost: Int?,
}

pub data LeaderView is Json { stretch_id: Text, pacemaker: Text }

pub data PieceView { from: Int, to: Int, leader: LeaderView? }
pub PieceView is Json { writes_null = true }

pub data RepView is Json {
  rep: Int,
  meters: Int,
  pace: Int,
  rest_seconds: Int,
  claimed_meters: Int,
  uncovered_meters: Int,
  stretches: List<PieceView>,
}

// The costs are left out for a caller who may not see them.
pub data GroupView is Json {
  id: Text,
  place: Text,
  starts_at: Moment,
  relief_every_meters: Int,
  meters: Int,
  claimed_meters: Int,
  uncovered_meters: Int,
  cost: Int?,
  workouts: List<WorkoutView>,
  reps: List<RepView>,
}

pub fn group_view(state: State, caller: SignedIn<Text>, id: Str, group: Group) -> GroupView {
  claim result.claimed_meters + result.uncovered_meters == result.meters
  claim result.claimed_meters == claimed_in(group)
  claim result.reps.size == group.plan.reps.size
  claim every i, rep in result.reps { rep == rep_view(state, group, i) }
  claim result.meters == group.plan.meters()

  // Each athlete's claimed and uncovered meters add up to the distance that their coach posted.
  claim result.workouts.size == group.workouts.size and every i, workout in group.workouts {
    shown = result.workouts[i]
    shown.id == workout.id
      and shown.meters == workout.wanted.reps.sum(rep => rep.meters)
      and shown.claimed_meters == claimed_meters_of(group, workout.wanted)
      and shown.claimed_meters + shown.uncovered_meters == shown.meters
  }

  // The athletes' costs add up to the group's, which is just what its stretches cost.
  claim (result.cost is not none) == access.may_see_costs(state, caller, group)
  claim if result.cost is some(total) {
    total == group.duties().sum(duty => costs_spec.stretch_cost(duty))
      and total == result.workouts.sum(shown => shown.cost else 0)
      and every i, shown in result.workouts {
        shown.cost is some(cost) and cost == costs_spec.owed_in_all(group, group.duties(), i)
      }
  }

  claim if result.cost is not none {
    costs_spec.is_even(group, result.workouts.map(shown => shown.cost else 0))
  }

  plan = group.plan
  reps = List.filled_by(plan.reps.size, i => rep_view(state, group, i))
  costs = if access.may_see_costs(state, caller, group) { some(divide_bill(group)) } else { none }
  GroupView {
    id,
    place: plan.place,
    starts_at: plan.starts_at,
    relief_every_meters: plan.relief_every,
    meters: plan.meters(),
    claimed_meters: reps.sum(rep => rep.claimed_meters),
    uncovered_meters: reps.sum(rep => rep.uncovered_meters),
    cost: costs.map(each_cost => each_cost.sum()),
    workouts: List.filled_by(group.workouts.size, i => {
      workout_view(state, group, group.workouts[i], costs.map(each_cost => each_cost[i]))
    }),
    reps,
  }
}

fn workout_view(state: State, group: Group, workout: Workout, cost: Int?) -> WorkoutView {
  (meters, claimed_meters) = (workout.wanted.meters(), claimed_meters_of(group, workout.wanted))
  WorkoutView {
    id: workout.id,
    athlete: workout.athlete,
    coach: state.name_of(workout.coach),
    meters,
    claimed_meters,
    uncovered_meters: meters - claimed_meters,
    cost,
  }
}

spec fn RepView.shows_gap_at(self, meter: Int) -> Bool {
  any piece in @stretches { piece.leader is none and piece.from <= meter < piece.to }
}

pub fn rep_view(state: State, group: Group, index: Int) -> RepView {
  require 0 <= index < group.plan.reps.size
  claim result.meters == group.plan.reps[index].meters
  claim result.pace == group.plan.reps[index].pace
  claim result.claimed_meters == group.lineups[index].claimed_meters()
  claim result.claimed_meters + result.uncovered_meters == result.meters
  claim result.stretches.sum(piece => piece.to - piece.from) == result.meters
  claim every meter in 0..result.meters {
    result.shows_gap_at(meter) == not group.lineups[index].has_leader_at(meter)
  }

  claim result.rep == index + 1 and result.rest_seconds == group.plan.reps[index].rest_seconds
  claim result.stretches.size == group.lineups[index].pieces().size
    and every i, piece in group.lineups[index].pieces() { result.stretches[i].shows(state, piece) }

  rep = group.plan.reps[index]
  pieces = group.lineups[index].pieces()
  prove every meter in 0..rep.meters {
    group.lineups[index].has_leader_at(meter)
      or any i in 0..pieces.size { pieces[i].stretch is none and pieces[i].span.covers(meter) }
  }

  RepView {
    rep: index + 1,
    meters: rep.meters,
    pace: rep.pace,
    rest_seconds: rep.rest_seconds,
    claimed_meters: pieces
      .filter(piece => piece.stretch is not none)
      .sum(piece => piece.span.meters()),
    uncovered_meters: pieces
      .filter(piece => piece.stretch is none)
      .sum(piece => piece.span.meters()),
    stretches: pieces.map(piece => piece_view(state, piece)),
  }
}

spec fn PieceView.shows(self, state: State, piece: Piece) -> Bool {
  @from == piece.span.from and @to == piece.span.to and match (@leader, piece.stretch) {
    (some(leader), some(stretch)) => leader.stretch_id == stretch.id
      and state.people.row(stretch.pacemaker)?.name == some(leader.pacemaker)
    (none, none) => true
    else => false
  }
}

fn piece_view(state: State, piece: Piece) -> PieceView {
  claim result.shows(state, piece)

  leader = piece.stretch.map(stretch => {
    LeaderView { stretch_id: stretch.id, pacemaker: state.name_of(stretch.pacemaker) }
  })

  PieceView { from: piece.span.from, to: piece.span.to, leader }
}

// This has pay in it, so it isn't for other pacemakers.
pub data StretchView is Json {
  id: Text,
  group: Text,
  rep: Int,
  from: Int,
  to: Int,
  pace: Int,
  starts_at: Moment,
  fee: Int,
  verdict: Verdict?,
  seconds: Seconds?,
  pay: Int?,
}

pub fn stretch_view(group_id: Str, duty: Duty) -> StretchView {
  StretchView {
    id: duty.stretch.id,
    group: group_id,
    rep: duty.rep + 1,
    from: duty.stretch.span.from,
    to: duty.stretch.span.to,
    pace: duty.effort.pace,
    starts_at: duty.effort.starts_at,
    fee: duty.stretch.fee,
    verdict: duty.stretch.split.map(split => split.verdict(duty.effort)),
    seconds: if duty.stretch.split is some(:timed(millis)) { seconds_of(millis) } else { none },
    pay: duty.pay(),
  }
}

pub fn stretch_views(bookings: [Booking]) -> List<StretchView> {
  bookings.map(booking => stretch_view(booking.group_id, booking.duty))
}

// The stretches that a change has left uncovered.
pub data Released is Json { released: List<StretchView> }
