// What each athlete should owe, and the proofs about that. None of this runs. The claims in
// costs.stet hold its code to this, so keep the two apart.
import ./group { Group }
import ./plan { Point }
import ./split { Shillings }
import ./stretch { Duty }
import ./workout { Workout }

// What the one at that index gets of an amount that's divided by meters.
pub spec fn share(amount: Int, meters: [Point], given: [Int], i: Int) -> Int {
  own = meters.get(i) else return 0
  total = meters.sum()
  if own == 0 or total <= 0 { return 0 }
  amount * own / total + leftover(amount, meters, given, i)
}

// The leftover shilling that's in that share, or 0.
pub spec fn leftover(amount: Int, meters: [Point], given: [Int], i: Int) -> Int {
  own = meters.get(i) else return 0
  total = meters.sum()
  if own == 0 or total <= 0 { return 0 }
  left_over = amount - meters.sum(other => amount * other / total)
  if turn(meters, given, i) < left_over { 1 } else { 0 }
}

// How many come before this one.
pub spec fn turn(meters: [Point], given: [Int], i: Int) -> Int {
  range_list(0, meters.size).count(j => meters[j] > 0 and is_ahead(given, j, i))
}

spec fn is_ahead(given: [Int], a: Int, b: Int) -> Bool {
  given.get(a) is some(ours)
    and given.get(b) is some(theirs)
    and (ours < theirs or (ours == theirs and a < b))
}

// Its fee until it has a split, and then its pay.
pub spec fn stretch_cost(duty: Duty) -> Int {
  fee = duty.stretch.fee
  if duty.stretch.split is some(split) { split.pay(duty.effort, fee) } else { fee }
}

// How many meters of a stretch the workout runs.
spec fn meters_run(workout: Workout, duty: Duty) -> Point {
  rep = workout.wanted.reps.get(duty.rep) else return 0
  max(min(rep.meters, duty.stretch.span.to) - duty.stretch.span.from, 0)
}

pub spec fn meters_run_by_each(group: Group, duty: Duty) -> [Point] {
  group.workouts.map(workout => meters_run(workout, duty))
}

// How many leftover shillings each workout is given for these stretches, taken in order.
pub spec fn leftovers_given(group: Group, duties: [Duty]) -> [Int] {
  claim result.size == group.workouts.size

  last = duties.last() else return group.workouts.map(_ => 0)
  given = leftovers_given(group, duties[..duties.size - 1])
  range_list(0, given.size)
    .map(i => given[i] + leftover(stretch_cost(last), meters_run_by_each(group, last), given, i))
}

// The share of a stretch that falls to the group's workout at that index, after those earlier ones.
spec fn owed_for_stretch(group: Group, earlier: [Duty], duty: Duty, i: Int) -> Int {
  share(stretch_cost(duty), meters_run_by_each(group, duty), leftovers_given(group, earlier), i)
}

// Its shares of these stretches, taken in order.
pub spec fn owed_in_all(group: Group, duties: [Duty], i: Int) -> Int {
  last = duties.last() else return 0
  earlier = duties[..duties.size - 1]
  owed_in_all(group, earlier, i) + owed_for_stretch(group, earlier, last, i)
}

// Whether athletes who run the same distances owe the same, to within a shilling.
pub spec fn is_even(group: Group, costs: [Int]) -> Bool {
  costs.size == group.workouts.size and every i, one in group.workouts {
    every j, other in group.workouts {
      if have_same_distances(one, other) { costs[i] - costs[j] <= 1 }
    }
  }
}

spec fn have_same_distances(a: Workout, b: Workout) -> Bool {
  a.wanted.reps.size == b.wanted.reps.size
    and every i, rep in a.wanted.reps { rep.meters == b.wanted.reps[i].meters }
}

// Once those with any meters are sorted by who's ahead, each one's index is their turn.
pub proof fn sorted_turns_count_up(meters: [Point], given: [Int], sharers: [Int], turns: [Int]) {
  require sharers == range_list(0, meters.size).filter(i => meters[i] > 0)
  require is_permutation(turns, sharers)
  require every later in 0..turns.size {
    every earlier in 0..later { is_ahead(given, turns[earlier], turns[later]) }
  }

  claim every at, i in turns { turn(meters, given, i) == at } by {
    prove turn(meters, given, i) == sharers.count(j => is_ahead(given, j, i))
    prove turns[..at].count(j => is_ahead(given, j, i)) == at
    count_range(turns[at..], j => is_ahead(given, j, i))
  }
}

// Rounding down takes at most a shilling from each who has any meters, so one round settles it.
pub proof fn rounding_loses_little(amount: Shillings, meters: [Point], total: Int) {
  require total > 0
  claim 0
    <= amount * meters.sum() - total * meters.sum(own => amount * own / total)
    <= total * meters.count(own => own > 0)

  if not meters.is_empty() {
    rounding_loses_little(amount, meters[..meters.size - 1], total)
  }
}

pub proof fn bill_is_even(group: Group, duties: [Duty], costs: [Int]) {
  require costs.size == group.workouts.size
  require every i, cost in costs { cost == owed_in_all(group, duties, i) }
  claim is_even(group, costs)

  prove every i, one in group.workouts {
    every j, other in group.workouts {
      if have_same_distances(one, other) { costs[i] - costs[j] <= 1 }
    }
  } by {
    equals_take_turns(group, duties, i, j)
  }
}

// Those who run the same distances have the same rounded shares. Neither gets a second leftover
// shilling more than the other, since the other's turn comes first.
proof fn equals_take_turns(group: Group, duties: [Duty], i: Int, j: Int) {
  require 0 <= i < group.workouts.size and 0 <= j < group.workouts.size
  require have_same_distances(group.workouts[i], group.workouts[j])
  claim owed_in_all(group, duties, i) - owed_in_all(group, duties, j)
    == leftovers_given(group, duties)[i] - leftovers_given(group, duties)[j]
    <= 1

  if duties.last() is some(last) {
    earlier = duties[..duties.size - 1]
    equals_take_turns(group, earlier, i, j)
    (meters, given) = (meters_run_by_each(group, last), leftovers_given(group, earlier))
    prove if given[j] < given[i] { turn(meters, given, j) <= turn(meters, given, i) }
  }
}

// No share is negative, and an athlete owes nothing for a stretch that they run none of.
pub proof fn only_those_who_run_pay(group: Group, earlier: [Duty], duty: Duty, i: Int) {
  require 0 <= i < group.workouts.size
  claim owed_for_stretch(group, earlier, duty, i) >= 0
  claim if every meter in duty.stretch.span.from..duty.stretch.span.to {
    not group.workouts[i].runs(duty.rep, meter)
  } {
    owed_for_stretch(group, earlier, duty, i) == 0
  }
}
