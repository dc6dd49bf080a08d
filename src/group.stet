// Workouts that are run together, to one plan, and the stretches that are claimed in it.
part membership

import error
import server/store
import ./lineup { Lineup, no_meter_has_two_leaders }
import ./plan { Leg, Plan, shorter_start_is_within, start_is_within_limits }
import ./split { Split }
import ./stretch { Duty }
import ./workout { longest, with_shared_paces, Workout }

// A group has the distances of its longest workout, and the others step off along the way. It keeps
// its start and its rests. Its paces follow its members, but are fixed while anyone has a stretch,
// since that was judged at the old pace.
pub type Group {
  pub readonly plan: Plan,
  pub readonly workouts: List<Workout>,
  pub readonly lineups: List<Lineup>,
}
  // Every athlete runs the distances that their coach posted, and finishes at a relief point.
  // allow(slow-guard): a group has at most 30 workouts of 100 reps
  claim every workout in @workouts {
    workout.wanted.reps.size <= @plan.reps.size and every i, wanted in workout.wanted.reps {
      wanted.meters == @plan.reps[i].meters
        or (i == workout.wanted.reps.size - 1
          and wanted.meters < @plan.reps[i].meters
          and wanted.meters % @plan.relief_every == 0)
    }
  }

  // Some athlete runs every meter of the plan.
  // allow(slow-guard): as above
  claim any workout in @workouts {
    workout.wanted.reps.size == @plan.reps.size
      and every i, rep in @plan.reps { workout.wanted.reps[i].meters == rep.meters }
  }

  // The start, and each pace and rest that an athlete runs, are ones that their coach allowed.
  // allow(slow-guard): as above
  claim every workout in @workouts {
    (@plan.starts_at - workout.wanted.starts_at).abs() <= workout.leeway.start_minutes * 1m
      and every i, wanted in workout.wanted.reps {
        @plan.reps.get(i) is some(rep)
          and (rep.pace - wanted.pace).abs() <= workout.leeway.pace
          and (i == workout.wanted.reps.size - 1
            or (rep.rest_seconds - wanted.rest_seconds).abs() <= workout.leeway.rest_seconds)
      }
  }

  // Each rep has a lineup of its own length.
  claim @lineups.size == @plan.reps.size
    and every i, rep in @plan.reps { @lineups[i].meters == rep.meters }

  // The search for a pacemaker's stretches relies on this, to know how long a session can last.
  claim @plan.is_within_limits()

pub Group is store.Row, Equal

pub fn Group.new(take first: Workout) -> Group {
  proved require first.wanted.is_within_limits()

  lineups = first.wanted.reps.map(rep => Lineup(rep.meters))
  Group { plan: first.wanted, workouts: [first], lineups }
}

pub fn Group.has_started(self, now: Moment) -> Bool { @plan.starts_at <= now }

pub fn Group.has_coach(self, id: Str) -> Bool { @workouts.any(workout => workout.coach == id) }

fn has_leaders(lineups: [Lineup]) -> Bool { lineups.any(lineup => not lineup.stretches.is_empty()) }

// Whether one of the coach's athletes runs that meter of that rep.
pub spec fn Group.is_run_for(self, coach: Str, rep: Int, meter: Int) -> Bool {
  any workout in @workouts { workout.coach == coach and workout.runs(rep, meter) }
}

// No member runs a meter that the longest of them doesn't.
pub proof fn Group.longest_goes_furthest(self, members: [Workout], wanted: Plan) {
  require wanted.is_start_of(@plan) and every member in members {
    @workouts.has(member)
      and member.wanted.reps.sum(rep => rep.meters) <= wanted.reps.sum(rep => rep.meters)
  }

  claim every member in members {
    member.wanted.reps.size <= wanted.reps.size
      and every i, rep in member.wanted.reps { rep.meters <= wanted.reps[i].meters }
  } by {
    shorter_start_is_within(member.wanted, wanted, @plan)
  }
}

// Whether this is one of the group's stretches, at the time and the pace that its plan gives it.
pub spec fn Group.has_duty(self, duty: Duty) -> Bool {
  duty.rep < @lineups.size
    and @lineups[duty.rep].stretches.has(duty.stretch)
    and duty.effort == @plan.effort(Leg { rep: duty.rep, span: duty.stretch.span })
}

pub proof fn every_led_meter_is_run(group: Group, duty: Duty) {
  require group.has_duty(duty)
  claim any workout in group.workouts { workout.runs(duty.rep, duty.stretch.span.to - 1) }
}

pub fn Group.duties(self) -> List<Duty> {
  claim every duty: Duty { result.has(duty) == @has_duty(duty) }

  // They're in running order. So none is listed twice, and a sum over them counts each once.
  claim every later in 0..result.size {
    every earlier in 0..later { result[earlier].is_before(result[later]) }
  }

  var duties = List<Duty>()
  for rep, lineup in @lineups {
    proof no_meter_has_two_leaders(lineup)
    for at, stretch in lineup.stretches {
      invariant every duty: Duty {
        duties.has(duty)
          == (@has_duty(duty)
            and (duty.rep < rep or (duty.rep == rep and lineup.stretches[..at].has(duty.stretch))))
      }

      duties.push(Duty { rep, stretch, effort: @plan.effort(Leg { rep, span: stretch.span }) })
    }
  }

  duties
}

pub fn Group.duties_of(self, pacemaker_id: Str) -> List<Duty> {
  claim every duty: Duty {
    result.has(duty) == (@has_duty(duty) and duty.stretch.pacemaker == pacemaker_id)
  }

  @duties().filter(duty => duty.stretch.pacemaker == pacemaker_id)
}

pub fn Group.duty(self, stretch_id: Str) -> Duty {
  claim if succeeds { @has_duty(result) and result.stretch.id == stretch_id }
  claim if fails {
    every duty: Duty {
      if @has_duty(duty) { duty.stretch.id != stretch_id }
    }
  }

  duties = @duties()
  duties.first_where(duty => duty.stretch.id == stretch_id)
    else fail error.not_found("there's no such stretch")
}

// The group gains that stretch, and nothing else changes. This doesn't judge the pacemaker, so
// package.stet lets only judging.stet call it.
pub fn Group.add(edit self, duty: Duty) {
  proved require duty.rep < @lineups.size and duty.effort == @plan.effort(duty.leg())
  require @lineups[duty.rep].has_room(duty.stretch.span) and duty.stretch.split is none
  claim @plan == old @plan and @workouts == old @workouts
  claim every other: Duty {
    @has_duty(other) == (other == duty or (old self).has_duty(other))
  }

  @lineups[duty.rep].add(duty.stretch)
}

// That stretch goes. If it was the last, and the group is yet to start, its paces are free to move
// again. Nothing else changes.
pub fn Group.release(edit self, duty: Duty, now: Moment) {
  claim @workouts == old @workouts and @plan.starts_at == old @plan.starts_at
  claim every i, rep in @plan.reps { rep.rest_seconds == (old self).plan.reps[i].rest_seconds }
  claim if has_leaders(@lineups) or (old self).has_started(now) { @plan == old @plan }
  claim every other: Duty {
    @has_duty(other)
      == ((old self).has_duty(other) and (other.rep != duty.rep or other.stretch != duty.stretch))
  }

  @lineups[duty.rep].remove(duty.stretch)
  if not has_leaders(@lineups) and not @has_started(now) {
    @plan = with_shared_paces(@plan, @workouts) else panic("its members already share a pace")
  }
}

// That stretch gets the split, in place of any that it had, and nothing else changes.
pub fn Group.report(edit self, duty: Duty, split: Split) {
  claim @plan == old @plan and @workouts == old @workouts
  claim if (old self).has_duty(duty) {
    every other: Duty {
      @has_duty(other)
        == (other == duty.with_split(split) or ((old self).has_duty(other) and other != duty))
    }
  }

  @lineups[duty.rep].report(duty.stretch, split)
}
