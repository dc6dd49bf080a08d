// How the athletes in a group share their pacemakers' bill. Costs are worked out from the group
// each time, and never stored. This is the code that runs, and costs_spec.stet specifies it.
import ./costs_spec
import ./group { Group }
import ./plan { Point }
import ./split { Shillings }
import ./stretch { Duty }

// Divides an amount in proportion to the meters. Each share is rounded down, and what's left over
// goes a shilling each to those with any meters who've been given the fewest, and among equals to
// the first. `given` counts those shillings from one stretch to the next.
fn divide(amount: Shillings, meters: [Point], edit given: List<Int>) -> List<Int> {
  proved require meters.sum() > 0 and given.size == meters.size
  claim result.size == meters.size and result.sum() == amount
  claim every i, share in result { share == costs_spec.share(amount, meters, old given, i) }
  claim given.size == meters.size and every i, count in given {
    count == (old given)[i] + costs_spec.leftover(amount, meters, old given, i)
  }

  total = meters.sum()
  var shares = meters.map(own => amount * own / total)
  left_over = amount - shares.sum()
  turns = sort_into_turns(meters, given)
  spec rounded = shares
  proof costs_spec.rounding_loses_little(amount, meters, total)
  for at in 0..left_over {
    invariant shares.size == meters.size
      and given.size == meters.size
      and shares.sum() == rounded.sum() + at
    invariant every i in 0..meters.size {
      extra = if meters[i] > 0 and costs_spec.turn(meters, old given, i) < at { 1 } else { 0 }
      shares[i] == rounded[i] + extra and given[i] == (old given)[i] + extra
    }

    shares[turns[at]] += 1
    given[turns[at]] += 1
  }

  shares
}

// The indexes of those who have any meters, in the order that they get a leftover shilling.
fn sort_into_turns(meters: [Point], given: [Int]) -> List<Int> {
  proved require given.size == meters.size
  claim result.size == meters.count(own => own > 0)
  claim every i in result { 0 <= i < meters.size and meters[i] > 0 }
  claim every i, own in meters {
    if own > 0 { result.has(i) }
  }

  claim every at, i in result { costs_spec.turn(meters, given, i) == at }

  var turns = List.filled_by(meters.size, i => i).filter(i => meters[i] > 0)
  spec sharers = turns
  turns.sort_by(i => (given[i], i))
  proof costs_spec.sorted_turns_count_up(meters, given, sharers, turns)
  turns
}

// What each workout owes for one of the group's stretches.
fn divide_stretch(group: Group, duty: Duty, edit given: List<Int>) -> List<Int> {
  proved require group.has_duty(duty) and given.size == group.workouts.size
  spec cost = costs_spec.stretch_cost(duty)
  spec run = costs_spec.meters_run_by_each(group, duty)
  claim result.size == group.workouts.size and result.sum() == cost
  claim every i, share in result { share == costs_spec.share(cost, run, old given, i) }
  claim given.size == group.workouts.size and every i, count in given {
    count == (old given)[i] + costs_spec.leftover(cost, run, old given, i)
  }

  meters = group.workouts.map(workout => {
    duty.stretch.span.meters_before(workout.wanted.meters_in(duty.rep))
  })

  divide(duty.pay() else duty.stretch.fee, meters, edit given)
}

// What each workout owes in all. A group has its workouts in the order that they were posted.
pub fn divide_bill(group: Group) -> List<Int> {
  claim result.size == group.workouts.size
  claim result.sum() == group.duties().sum(duty => costs_spec.stretch_cost(duty))
  claim every i, cost in result { cost == costs_spec.owed_in_all(group, group.duties(), i) }
  claim costs_spec.is_even(group, result)

  var costs = List.filled(group.workouts.size, 0), given = List.filled(group.workouts.size, 0)
  duties = group.duties()
  for at, duty in duties {
    invariant every i, cost in costs { cost == costs_spec.owed_in_all(group, duties[..at], i) }
    invariant given == costs_spec.leftovers_given(group, duties[..at])

    shares = divide_stretch(group, duty, edit given)
    spec before = costs
    for i, share in shares {
      invariant costs.size == before.size and costs.sum() == before.sum() + shares[..i].sum()

      costs[i] += share
    }
  }

  proof costs_spec.bill_is_even(group, duties, costs)
  costs
}
