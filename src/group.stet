// Workouts that are run together, to one plan.
import error
import server/store
import ./lineup { Lineup, no_meter_has_two_leaders }
import ./plan { Leg, Plan, Rep, shorter_start_is_within, start_is_within_limits }
import ./split { Split }
import ./stretch { Duty }
import ./workout { longest, with_shared_paces, Workout }

pub const max_workouts = 30

// A group has the distances of its longest workout, and the others step off along the way. It keeps
// its start and its rests. Its paces follow its members, but are fixed while anyone has a stretch,
// since that was judged at the old pace.
pub type Group {
  pub readonly plan: Plan,
  pub readonly workouts: List<Workout>,
  pub readonly lineups: List<Lineup>,
}
  // Every athlete runs the distances that their coach posted, and finishes at a relief point.
  // allow(slow-guard): a group has at most 30 workouts of 100 reps
  claim every workout in @workouts {
    workout.wanted.reps.size <= @plan.reps.size and every i, wanted in workout.wanted.reps {
      wanted.meters == @plan.reps[i].meters
        or (i == workout.wanted.reps.size - 1
          and wanted.meters < @plan.reps[i].meters
          and wanted.meters % @plan.relief_every == 0)
    }
  }

  // Some athlete runs every meter of the plan.
  // allow(slow-guard): as above
  claim any workout in @workouts {
    workout.wanted.reps.size == @plan.reps.size
      and every i, rep in @plan.reps { workout.wanted.reps[i].meters == rep.meters }
  }

  // The start, and each pace and rest that an athlete runs, are ones that their coach allowed.
  // allow(slow-guard): as above
  claim every workout in @workouts {
    (@plan.starts_at - workout.wanted.starts_at).abs() <= workout.leeway.start_minutes * 1m
      and every i, wanted in workout.wanted.reps {
        @plan.reps.get(i) is some(rep)
          and (rep.pace - wanted.pace).abs() <= workout.leeway.pace
          and (i == workout.wanted.reps.size - 1
            or (rep.rest_seconds - wanted.rest_seconds).abs() <= workout.leeway.rest_seconds)
      }
  }

  // Each rep has a lineup of its own length.
  claim @lineups.size == @plan.reps.size
    and every i, rep in @plan.reps { @lineups[i].meters == rep.meters }

  // The search for a pacemaker's stretches relies on this, to know how long a session can last.
  claim @plan.is_within_limits()

pub Group is store.Row, Equal

pub fn Group.new(take first: Workout) -> Group {
  proved require first.wanted.is_within_limits()

  lineups = first.wanted.reps.map(rep => Lineup(rep.meters))
  Group { plan: first.wanted, workouts: [first], lineups }
}

// The group as it would be with one more workout, or none if that doesn't fit.
pub fn Group.joined_by(self, workout: Workout) -> Group? {
  proved require workout.wanted.is_within_limits()
  claim if result is some(joined) { joined.workouts == @workouts + [workout] }
  claim if result is some(joined) { joined.keeps_plan_of(self) }
  claim if result is some(joined) {
    every duty: Duty { joined.has_duty(duty) == @has_duty(duty) }
  }

  if @workouts.size >= max_workouts or not workout.matches(@plan) { return none }
  workouts = @workouts + [workout]
  plan = if @plan.is_start_of(workout.wanted) { @plan.resized_to(workout.wanted) } else { @plan }
  lineups = @lineups_for(plan)
  if not has_leaders(lineups) {
    return Group { plan: try with_shared_paces(plan, workouts), workouts, lineups }
  }

  if workout.allows_paces_of(plan) { Group { plan, workouts, lineups } } else { none }
}

// The group as it would be without this workout, or none if nobody would be left.
pub fn Group.without(self, workout_id: Str) -> Group? {
  claim (result is none) == every workout in @workouts { workout.id == workout_id }
  claim if result is some(left) {
    left.workouts == @workouts.filter(workout => workout.id != workout_id)
  }

  claim if result is some(left) { left.keeps_plan_of(self) }

  // Just the stretches that go past the new finish are lost, and the others are as they were.
  claim if result is some(left) {
    every duty: Duty {
      left.has_duty(duty) == (@has_duty(duty) and duty.is_within(left.plan))
    }
  }

  workouts = @workouts.filter(workout => workout.id != workout_id)
  wanted = (try longest(workouts)).wanted
  proof @longest_goes_furthest(workouts, wanted)
  plan = @plan.resized_to(wanted)
  proof start_is_within_limits(plan, @plan)
  lineups = @lineups_for(plan)
  if has_leaders(lineups) { return Group { plan, workouts, lineups } }
  settled = with_shared_paces(plan, workouts) else panic("those who stay already share a pace")
  proof start_is_within_limits(settled, @plan)
  Group { plan: settled, workouts, lineups }
}

// Whether this group starts as the other does, with the same rest before each rep that both have.
// If anyone has a stretch in it, those reps have the same paces too.
spec fn Group.keeps_plan_of(self, was: Group) -> Bool {
  shared = min(@plan.reps.size, was.plan.reps.size)
  @plan.starts_at == was.plan.starts_at
    and @plan.place == was.plan.place
    and @plan.relief_every == was.plan.relief_every
    and every i in 0..shared - 1 { @plan.reps[i].rest_seconds == was.plan.reps[i].rest_seconds }
    and if has_leaders(@lineups) {
      every i in 0..shared { @plan.reps[i].pace == was.plan.reps[i].pace }
    }
}

// No member runs a meter that the longest of them doesn't.
proof fn Group.longest_goes_furthest(self, members: [Workout], wanted: Plan) {
  require wanted.is_start_of(@plan) and every member in members {
    @workouts.has(member)
      and member.wanted.reps.sum(rep => rep.meters) <= wanted.reps.sum(rep => rep.meters)
  }

  claim every member in members {
    member.wanted.reps.size <= wanted.reps.size
      and every i, rep in member.wanted.reps { rep.meters <= wanted.reps[i].meters }
  } by {
    shorter_start_is_within(member.wanted, wanted, @plan)
  }
}

// The lineups at this plan's distances, with the stretches that are within them.
fn Group.lineups_for(self, plan: Plan) -> List<Lineup> {
  List.filled_by(plan.reps.size, i => {
    meters = plan.reps[i].meters
    if @lineups.get(i) is some(lineup) { lineup.resized_to(meters) } else { Lineup(meters) }
  })
}

pub fn Group.has_started(self, now: Moment) -> Bool { @plan.starts_at <= now }

pub fn Group.has_coach(self, id: Str) -> Bool { @workouts.any(workout => workout.coach == id) }

fn has_leaders(lineups: [Lineup]) -> Bool { lineups.any(lineup => not lineup.stretches.is_empty()) }

pub spec fn Group.claimed_meters(self) -> Int { @lineups.sum(lineup => lineup.claimed_meters()) }

// How much of a member's workout has a leader.
pub fn Group.claimed_meters_of(self, wanted: Plan) -> Int {
  require wanted.reps.size <= @lineups.size
  claim result == claimed_over(@lineups, wanted.reps)

  var total = 0
  for i, rep in wanted.reps { total += @lineups[i].claimed_before(rep.meters) }
  total
}

// The claimed meters of each rep's lineup, as far as that rep goes.
pub spec fn claimed_over(lineups: [Lineup], reps: [Rep]) -> Int {
  last = reps.last() else return 0
  lineup = lineups.get(reps.size - 1) else return 0
  claimed_over(lineups, reps[..reps.size - 1])
    + lineup.stretches.sum(stretch => stretch.span.meters_before(last.meters))
}

// What nobody leads of a member's workout, in running order.
pub fn Group.uncovered(self, wanted: Plan) -> List<Leg> {
  require wanted.is_start_of(@plan)
  claim result.sum(leg => leg.span.to - leg.span.from) + @claimed_meters_of(wanted)
    == wanted.meters()
  claim every leg in result {
    leg.rep < wanted.reps.size and leg.span.to <= wanted.reps[leg.rep].meters
  }

  claim every i, rep in wanted.reps {
    every meter in 0..rep.meters {
      (any leg in result { leg.rep == i and leg.span.covers(meter) })
        == not @lineups[i].has_leader_at(meter)
    }
  }

  var legs = List<Leg>()
  for i, rep in wanted.reps {
    invariant legs.sum(leg => leg.span.to - leg.span.from)
        + claimed_over(@lineups, wanted.reps[..i])
      == wanted.reps[..i].sum(done => done.meters)
    invariant every leg in legs { leg.rep < i and leg.span.to <= wanted.reps[leg.rep].meters }

    legs.append(@lineups[i].gaps(rep.meters).map(span => Leg { rep: i, span }))
  }

  legs
}

// What nobody leads, as far as the finish of this coach's longest workout.
pub fn Group.uncovered_for(self, coach: Str) -> List<Leg> {
  claim every leg in result { @is_run_for(coach, leg.rep, leg.span.to - 1) }
  claim every rep, lineup in @lineups {
    every meter in 0..lineup.meters {
      (any leg in result { leg.rep == rep and leg.span.covers(meter) })
        == (@is_run_for(coach, rep, meter) and not lineup.has_leader_at(meter))
    }
  }

  own = @workouts.filter(workout => workout.coach == coach)
  wanted = (longest(own) else return []).wanted
  proof @longest_goes_furthest(own, wanted)
  @uncovered(wanted)
}

// Whether one of the coach's athletes runs that meter of that rep.
pub spec fn Group.is_run_for(self, coach: Str, rep: Int, meter: Int) -> Bool {
  any workout in @workouts { workout.coach == coach and workout.runs(rep, meter) }
}

// Whether this is one of the group's stretches, at the time and the pace that its plan gives it.
pub spec fn Group.has_duty(self, duty: Duty) -> Bool {
  duty.rep < @lineups.size
    and @lineups[duty.rep].stretches.has(duty.stretch)
    and duty.effort == @plan.effort(Leg { rep: duty.rep, span: duty.stretch.span })
}

pub proof fn every_led_meter_is_run(group: Group, duty: Duty) {
  require group.has_duty(duty)
  claim any workout in group.workouts { workout.runs(duty.rep, duty.stretch.span.to - 1) }
}

pub fn Group.duties(self) -> List<Duty> {
  claim every duty: Duty { result.has(duty) == @has_duty(duty) }

  // They're in running order. So none is listed twice, and a sum over them counts each once.
  claim every later in 0..result.size {
    every earlier in 0..later { result[earlier].is_before(result[later]) }
  }

  var duties = List<Duty>()
  for rep, lineup in @lineups {
    proof no_meter_has_two_leaders(lineup)
    for at, stretch in lineup.stretches {
      invariant every duty: Duty {
        duties.has(duty)
          == (@has_duty(duty)
            and (duty.rep < rep or (duty.rep == rep and lineup.stretches[..at].has(duty.stretch))))
      }

      duties.push(Duty { rep, stretch, effort: @plan.effort(Leg { rep, span: stretch.span }) })
    }
  }

  duties
}

pub fn Group.duties_of(self, pacemaker_id: Str) -> List<Duty> {
  claim every duty: Duty {
    result.has(duty) == (@has_duty(duty) and duty.stretch.pacemaker == pacemaker_id)
  }

  @duties().filter(duty => duty.stretch.pacemaker == pacemaker_id)
}

pub fn Group.duty(self, stretch_id: Str) -> Duty {
  claim if succeeds { @has_duty(result) and result.stretch.id == stretch_id }
  claim if fails {
    every duty: Duty {
      if @has_duty(duty) { duty.stretch.id != stretch_id }
    }
  }

  duties = @duties()
  duties.first_where(duty => duty.stretch.id == stretch_id)
    else fail error.not_found("there's no such stretch")
}

// The group gains that stretch, and nothing else changes. This doesn't judge the pacemaker, so
// package.stet lets only judging.stet call it.
pub fn Group.add(edit self, duty: Duty) {
  proved require duty.rep < @lineups.size and duty.effort == @plan.effort(duty.leg())
  proved require @lineups[duty.rep].has_room(duty.stretch.span) and duty.stretch.split is none
  claim @plan == old @plan and @workouts == old @workouts
  claim every other: Duty {
    @has_duty(other) == (other == duty or (old self).has_duty(other))
  }

  @lineups[duty.rep].add(duty.stretch)
}

// That stretch goes. If it was the last, and the group is yet to start, its paces are free to move
// again. Nothing else changes.
pub fn Group.release(edit self, duty: Duty, now: Moment) {
  claim @workouts == old @workouts and @plan.starts_at == old @plan.starts_at
  claim every i, rep in @plan.reps { rep.rest_seconds == (old self).plan.reps[i].rest_seconds }
  claim if has_leaders(@lineups) or (old self).has_started(now) { @plan == old @plan }
  claim every other: Duty {
    @has_duty(other)
      == ((old self).has_duty(other) and (other.rep != duty.rep or other.stretch != duty.stretch))
  }

  @lineups[duty.rep].remove(duty.stretch)
  if not has_leaders(@lineups) and not @has_started(now) {
    @plan = with_shared_paces(@plan, @workouts) else panic("its members already share a pace")
  }
}

// That stretch gets the split, in place of any that it had, and nothing else changes.
pub fn Group.report(edit self, duty: Duty, split: Split) {
  claim @plan == old @plan and @workouts == old @workouts
  claim if (old self).has_duty(duty) {
    every other: Duty {
      @has_duty(other)
        == (other == duty.with_split(split) or ((old self).has_duty(other) and other != duty))
    }
  }

  @lineups[duty.rep].report(duty.stretch, split)
}
