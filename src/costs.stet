// How the athletes in a group share their pacemakers' bill. Costs are worked out from the group
// each time, and never stored.
import ./group { Duty, Group }
import ./plan { Point }
import ./split { Shillings }
import ./workout { Workout }

// Divides an amount in proportion to the meters. Each share is rounded down, and what's left over
// goes a shilling each to the first of those who have any meters.
fn divide(amount: Shillings, meters: [Point]) -> List<Int> {
  proved require meters.sum() > 0
  claim result.size == meters.size and result.sum() == amount
  claim every i, share in result { share == share_of(amount, meters, i) }

  total = meters.sum()
  var shares = meters.map(own => amount * own / total)
  var left_over = amount - shares.sum()
  spec rounded = shares
  spec spare = left_over
  proof rounding_loses_little(amount, meters, total)
  for i, own in meters {
    invariant shares.size == meters.size and shares.sum() + left_over == amount
    invariant left_over == max(spare - meters[..i].count(earlier => earlier > 0), 0)
    invariant every j in 0..i { shares[j] == share_of(amount, meters, j) }
    invariant every j in i..meters.size { shares[j] == rounded[j] }

    if own > 0 and left_over > 0 {
      shares[i] += 1
      left_over -= 1
    }
  }

  shares
}

spec fn share_of(amount: Int, meters: [Point], i: Int) -> Int {
  own = meters.get(i) else return 0
  total = meters.sum()
  if own == 0 or total <= 0 { return 0 }
  left_over = amount - meters.sum(other => amount * other / total)
  turn = meters[..i].count(earlier => earlier > 0)
  amount * own / total + if turn < left_over { 1 } else { 0 }
}

// Rounding down takes at most a shilling from each who has any meters, so one round settles it.
proof fn rounding_loses_little(amount: Shillings, meters: [Point], total: Int) {
  require total > 0
  claim 0
    <= amount * meters.sum() - total * meters.sum(own => amount * own / total)
    <= total * meters.count(own => own > 0)

  if not meters.is_empty() {
    rounding_loses_little(amount, meters[..meters.size - 1], total)
  }
}

pub spec fn cost_of(duty: Duty) -> Int {
  fee = duty.stretch.fee
  if duty.stretch.split is some(split) { split.pay(duty.effort, fee) } else { fee }
}

// How many meters of a stretch the workout runs.
spec fn meters_run(workout: Workout, duty: Duty) -> Point {
  rep = workout.wanted.reps.get(duty.rep) else return 0
  max(min(rep.meters, duty.stretch.span.to) - duty.stretch.span.from, 0)
}

// The share of a stretch that falls to the group's workout at that index.
pub spec fn owed_for(group: Group, duty: Duty, i: Int) -> Int {
  share_of(cost_of(duty), group.workouts.map(workout => meters_run(workout, duty)), i)
}

// What each workout owes for one of the group's stretches.
fn shares_of(group: Group, duty: Duty) -> List<Int> {
  proved require group.has_duty(duty)
  claim result.size == group.workouts.size and result.sum() == cost_of(duty)
  claim every i, share in result { share == owed_for(group, duty, i) }

  meters = group.workouts.map(workout => {
    duty.stretch.span.meters_before(workout.wanted.meters_in(duty.rep))
  })

  divide(duty.pay() else duty.stretch.fee, meters)
}

// Whether athletes who run the same distances owe the same, to within a shilling.
pub spec fn is_even(group: Group, costs: [Int]) -> Bool {
  costs.size == group.workouts.size and every i, one in group.workouts {
    every j, other in group.workouts {
      if have_same_distances(one, other) { costs[i] - costs[j] <= 1 }
    }
  }
}

spec fn have_same_distances(a: Workout, b: Workout) -> Bool {
  a.wanted.reps.size == b.wanted.reps.size
    and every i, rep in a.wanted.reps { rep.meters == b.wanted.reps[i].meters }
}

// What each workout owes in all. A group has its workouts in the order that they were posted.
pub fn costs_of(group: Group) -> List<Int> {
  claim result.size == group.workouts.size
  claim result.sum() == group.duties().sum(duty => cost_of(duty))
  claim every i, cost in result { cost == group.duties().sum(duty => owed_for(group, duty, i)) }
  claim is_even(group, result)

  var costs = List.filled(group.workouts.size, 0)
  duties = group.duties()
  for at, duty in duties {
    invariant every i, cost in costs { cost == duties[..at].sum(done => owed_for(group, done, i)) }

    shares = shares_of(group, duty)
    spec before = costs
    for i, share in shares {
      invariant costs.size == before.size and costs.sum() == before.sum() + shares[..i].sum()

      costs[i] += share
    }
  }

  costs
}

// No share is negative, and an athlete owes nothing for a stretch that they run none of.
pub proof fn only_those_who_run_pay(group: Group, duty: Duty, i: Int) {
  require 0 <= i < group.workouts.size
  claim owed_for(group, duty, i) >= 0
  claim if every meter in duty.stretch.span.from..duty.stretch.span.to {
    not group.workouts[i].runs(duty.rep, meter)
  } {
    owed_for(group, duty, i) == 0
  }
}
