// How the athletes in a group share their pacemakers' bill. Costs are worked out from the group
// each time, and never stored.
import ./group { Duty, Group }
import ./plan { Point }
import ./split { Shillings }

// Divides an amount in proportion to the meters. Each share is rounded down, and what's left over
// goes a shilling each to the first of those who have any meters.
fn divide(amount: Shillings, meters: [Point]) -> List<Int> {
  total = meters.sum()
  var shares = meters.map(own => amount * own / total)
  var left_over = amount - shares.sum()
  for i, own in meters {
    if own > 0 and left_over > 0 {
      shares[i] += 1
      left_over -= 1
    }
  }

  shares
}

// What each workout owes for one of the group's stretches.
fn shares_of(group: Group, duty: Duty) -> List<Int> {
  meters = group.workouts.map(workout => {
    duty.stretch.span.meters_before(workout.wanted.meters_in(duty.rep))
  })

  divide(duty.pay() else duty.stretch.fee, meters)
}

// What each workout owes in all. A group has its workouts in the order that they were posted.
pub fn costs_of(group: Group) -> List<Int> {
  var costs = List.filled(group.workouts.size, 0)
  for duty in group.duties() {
    for i, share in shares_of(group, duty) { costs[i] += share }
  }

  costs
}
