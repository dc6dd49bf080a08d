// Whether a pacemaker may have a leg of a group, and giving it to them if so.
import ./delays { add_up_delay }
import ./delays_spec
import ./group { Group }
import ./pacemaker { Pacemaker }
import ./plan { Leg }
import ./split { fee_for }
import ./stretch { Commitment, Duty, Stretch }

// A group as the board keeps it, with the id that it's kept under. Judging needs both: recovery
// counts a delay only between groups, so it has to know which of a pacemaker's stretches are here.
pub data GroupRow { id: Str, group: read Group }

// What leading this leg means for the pacemaker's recovery, whether or not they've claimed it.
pub fn GroupRow.commitment(self, pacemaker_id: Str, leg: Leg) -> Commitment {
  require leg.rep < @group.lineups.size
  claim result.group_id == @id and result.effort == @group.plan.effort(leg)
  claim result.delay == delays_spec.delay_at_end(@group, pacemaker_id, leg)

  delay = add_up_delay(@group, pacemaker_id, leg)
  Commitment { group_id: @id, effort: @group.plan.effort(leg), delay }
}

pub type Refusal = not_at_relief_points | started | taken | beyond_ability | needs_recovery

// Why this pacemaker can't have this leg, if they can't. Both offers and claims go by this.
pub fn GroupRow.refusal(self, pacemaker: Pacemaker, leg: Leg, now: Moment) -> Refusal? {
  if not @group.plan.has_leg(leg) { return :not_at_relief_points }
  effort = @group.plan.effort(leg)
  if effort.starts_at <= now { return :started }
  if not @group.lineups[leg.rep].has_room(leg.span) { return :taken }
  if not pacemaker.form.can_hold(effort) { return :beyond_ability }
  if not pacemaker.is_rested_for(@commitment(pacemaker.id, leg)) { return :needs_recovery }
  none
}

// A new stretch, and the group as it is with that stretch in it.
pub data Assigned { group: Group, duty: Duty }

// This is the only way that anyone gets a stretch.
pub fn GroupRow.assign(
  self,
  pacemaker: Pacemaker,
  leg: Leg,
  stretch_id: Str,
  now: Moment,
) -> Assigned {
  claim succeeds == (@refusal(pacemaker, leg, now) is none)
  claim if succeeds {
    result.group.plan == @group.plan and result.group.workouts == @group.workouts
  }

  claim if succeeds {
    @group.plan.has_leg(leg)
      and pacemaker.form.can_hold(@group.plan.effort(leg))
      and pacemaker.is_rested_for(@commitment(pacemaker.id, leg))
  }

  // What's added is the leg that was judged, for the pacemaker who was judged, at their rate.
  claim if succeeds {
    fee = fee_for(pacemaker.rate, leg.span.to - leg.span.from)
    result.duty.rep == leg.rep
      and result.duty.stretch
        == Stretch { id: stretch_id, pacemaker: pacemaker.id, span: leg.span, fee }
      and result.duty.effort == @group.plan.effort(leg)
  }

  claim if succeeds {
    every duty: Duty {
      result.group.has_duty(duty) == (duty == result.duty or @group.has_duty(duty))
    }
  }

  if @refusal(pacemaker, leg, now) is some(reason) { fail reason }
  fee = fee_for(pacemaker.rate, leg.span.meters())
  stretch = Stretch { id: stretch_id, pacemaker: pacemaker.id, span: leg.span, fee }
  duty = Duty { rep: leg.rep, stretch, effort: @group.plan.effort(leg) }
  var group = copy @group
  group.add(duty)
  Assigned { group, duty }
}
