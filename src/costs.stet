// How the athletes in a group share their pacemakers' bill. Costs are worked out from the group
// each time, and never stored.
import ./group { Group }
import ./plan { Point }
import ./split { Shillings }
import ./stretch { Duty }
import ./workout { Workout }

// Divides an amount in proportion to the meters. Each share is rounded down, and what's left over
// goes a shilling each to those with any meters who've been given the fewest, and among equals to
// the first. `given` counts those shillings from one stretch to the next.
fn divide(amount: Shillings, meters: [Point], edit given: List<Int>) -> List<Int> {
  proved require meters.sum() > 0 and given.size == meters.size
  claim result.size == meters.size and result.sum() == amount
  claim every i, share in result { share == share_of(amount, meters, old given, i) }
  claim given.size == meters.size and every i, count in given {
    count == (old given)[i] + leftover_of(amount, meters, old given, i)
  }

  total = meters.sum()
  var shares = meters.map(own => amount * own / total)
  left_over = amount - shares.sum()
  turns = in_turn(meters, given)
  spec rounded = shares
  proof rounding_loses_little(amount, meters, total)
  for at in 0..left_over {
    invariant shares.size == meters.size
      and given.size == meters.size
      and shares.sum() == rounded.sum() + at
    invariant every i in 0..meters.size {
      extra = if meters[i] > 0 and turn_of(meters, old given, i) < at { 1 } else { 0 }
      shares[i] == rounded[i] + extra and given[i] == (old given)[i] + extra
    }

    shares[turns[at]] += 1
    given[turns[at]] += 1
  }

  shares
}

// The indexes of those who have any meters, in the order that they get a leftover shilling.
fn in_turn(meters: [Point], given: [Int]) -> List<Int> {
  proved require given.size == meters.size
  claim result.size == meters.count(own => own > 0)
  claim every i in result { 0 <= i < meters.size and meters[i] > 0 }
  claim every i, own in meters {
    if own > 0 { result.has(i) }
  }

  claim every at, i in result { turn_of(meters, given, i) == at }

  var turns = List.filled_by(meters.size, i => i).filter(i => meters[i] > 0)
  spec sharers = turns
  turns.sort_by(i => (given[i], i))
  prove every later in 0..turns.size {
    every earlier in 0..later { is_ahead(given, turns[earlier], turns[later]) }
  }

  prove every at, i in turns { turn_of(meters, given, i) == at } by {
    prove turn_of(meters, given, i) == sharers.count(j => is_ahead(given, j, i))
    prove turns.count(j => is_ahead(given, j, i)) == sharers.count(j => is_ahead(given, j, i))
    prove turns[..at].count(j => is_ahead(given, j, i)) == at
    prove every k in at..turns.size { not is_ahead(given, turns[k], i) }
    count_range(turns[at..], j => is_ahead(given, j, i))
    count_join(turns[..at], turns[at..], j => is_ahead(given, j, i))
  }

  turns
}

spec fn share_of(amount: Int, meters: [Point], given: [Int], i: Int) -> Int {
  own = meters.get(i) else return 0
  total = meters.sum()
  if own == 0 or total <= 0 { return 0 }
  amount * own / total + leftover_of(amount, meters, given, i)
}

spec fn leftover_of(amount: Int, meters: [Point], given: [Int], i: Int) -> Int {
  own = meters.get(i) else return 0
  total = meters.sum()
  if own == 0 or total <= 0 { return 0 }
  left_over = amount - meters.sum(other => amount * other / total)
  if turn_of(meters, given, i) < left_over { 1 } else { 0 }
}

// How many come before this one.
spec fn turn_of(meters: [Point], given: [Int], i: Int) -> Int {
  range_list(0, meters.size).count(j => meters[j] > 0 and is_ahead(given, j, i))
}

spec fn is_ahead(given: [Int], a: Int, b: Int) -> Bool {
  given.get(a) is some(ours)
    and given.get(b) is some(theirs)
    and (ours < theirs or (ours == theirs and a < b))
}

// Rounding down takes at most a shilling from each who has any meters, so one round settles it.
proof fn rounding_loses_little(amount: Shillings, meters: [Point], total: Int) {
  require total > 0
  claim 0
    <= amount * meters.sum() - total * meters.sum(own => amount * own / total)
    <= total * meters.count(own => own > 0)

  if not meters.is_empty() {
    rounding_loses_little(amount, meters[..meters.size - 1], total)
  }
}

pub spec fn cost_of(duty: Duty) -> Int {
  fee = duty.stretch.fee
  if duty.stretch.split is some(split) { split.pay(duty.effort, fee) } else { fee }
}

// How many meters of a stretch the workout runs.
spec fn meters_run(workout: Workout, duty: Duty) -> Point {
  rep = workout.wanted.reps.get(duty.rep) else return 0
  max(min(rep.meters, duty.stretch.span.to) - duty.stretch.span.from, 0)
}

spec fn meters_of(group: Group, duty: Duty) -> [Point] {
  group.workouts.map(workout => meters_run(workout, duty))
}

// How many leftover shillings each workout is given for these stretches, taken in order.
spec fn leftovers(group: Group, duties: [Duty]) -> [Int] {
  claim result.size == group.workouts.size

  last = duties.last() else return group.workouts.map(_ => 0)
  given = leftovers(group, duties[..duties.size - 1])
  range_list(0, given.size)
    .map(i => given[i] + leftover_of(cost_of(last), meters_of(group, last), given, i))
}

// The share of a stretch that falls to the group's workout at that index, after those earlier ones.
spec fn owed_for(group: Group, earlier: [Duty], duty: Duty, i: Int) -> Int {
  share_of(cost_of(duty), meters_of(group, duty), leftovers(group, earlier), i)
}

// Its shares of these stretches, taken in order.
pub spec fn owed(group: Group, duties: [Duty], i: Int) -> Int {
  last = duties.last() else return 0
  earlier = duties[..duties.size - 1]
  owed(group, earlier, i) + owed_for(group, earlier, last, i)
}

// What each workout owes for one of the group's stretches.
fn shares_of(group: Group, duty: Duty, edit given: List<Int>) -> List<Int> {
  proved require group.has_duty(duty) and given.size == group.workouts.size
  claim result.size == group.workouts.size and result.sum() == cost_of(duty)
  claim every i, share in result {
    share == share_of(cost_of(duty), meters_of(group, duty), old given, i)
  }

  claim given.size == group.workouts.size and every i, count in given {
    count == (old given)[i] + leftover_of(cost_of(duty), meters_of(group, duty), old given, i)
  }

  meters = group.workouts.map(workout => {
    duty.stretch.span.meters_before(workout.wanted.meters_in(duty.rep))
  })

  divide(duty.pay() else duty.stretch.fee, meters, edit given)
}

// Whether athletes who run the same distances owe the same, to within a shilling.
pub spec fn is_even(group: Group, costs: [Int]) -> Bool {
  costs.size == group.workouts.size and every i, one in group.workouts {
    every j, other in group.workouts {
      if have_same_distances(one, other) { costs[i] - costs[j] <= 1 }
    }
  }
}

spec fn have_same_distances(a: Workout, b: Workout) -> Bool {
  a.wanted.reps.size == b.wanted.reps.size
    and every i, rep in a.wanted.reps { rep.meters == b.wanted.reps[i].meters }
}

// What each workout owes in all. A group has its workouts in the order that they were posted.
pub fn costs_of(group: Group) -> List<Int> {
  claim result.size == group.workouts.size
  claim result.sum() == group.duties().sum(duty => cost_of(duty))
  claim every i, cost in result { cost == owed(group, group.duties(), i) }
  claim is_even(group, result)

  var costs = List.filled(group.workouts.size, 0), given = List.filled(group.workouts.size, 0)
  duties = group.duties()
  for at, duty in duties {
    invariant every i, cost in costs { cost == owed(group, duties[..at], i) }
    invariant given == leftovers(group, duties[..at])

    shares = shares_of(group, duty, edit given)
    spec before = costs
    for i, share in shares {
      invariant costs.size == before.size and costs.sum() == before.sum() + shares[..i].sum()

      costs[i] += share
    }
  }

  prove every i, one in group.workouts {
    every j, other in group.workouts {
      if have_same_distances(one, other) { costs[i] - costs[j] <= 1 }
    }
  } by {
    equals_take_turns(group, duties, i, j)
  }

  costs
}

// Those who run the same distances have the same rounded shares. Neither gets a second leftover
// shilling more than the other, since the other's turn comes first.
proof fn equals_take_turns(group: Group, duties: [Duty], i: Int, j: Int) {
  require 0 <= i < group.workouts.size and 0 <= j < group.workouts.size
  require have_same_distances(group.workouts[i], group.workouts[j])
  claim owed(group, duties, i) - owed(group, duties, j)
    == leftovers(group, duties)[i] - leftovers(group, duties)[j]
    <= 1

  if duties.last() is some(last) {
    earlier = duties[..duties.size - 1]
    equals_take_turns(group, earlier, i, j)
    (meters, given) = (meters_of(group, last), leftovers(group, earlier))
    prove if given[j] < given[i] { turn_of(meters, given, j) <= turn_of(meters, given, i) }
  }
}

// No share is negative, and an athlete owes nothing for a stretch that they run none of.
pub proof fn only_those_who_run_pay(group: Group, earlier: [Duty], duty: Duty, i: Int) {
  require 0 <= i < group.workouts.size
  claim owed_for(group, earlier, duty, i) >= 0
  claim if every meter in duty.stretch.span.from..duty.stretch.span.to {
    not group.workouts[i].runs(duty.rep, meter)
  } {
    owed_for(group, earlier, duty, i) == 0
  }
}
