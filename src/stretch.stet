// A stretch that someone has claimed. Users just say "stretch", but the code has a name for each
// amount that it knows about one. The first three are in plan.stet, since they need no pacemaker.
//
//   Span        From one meter of a rep to another.
//   Leg         A Span, and which rep it's in. It's what is offered and claimed.
//   Effort      When a Leg starts, how long it is and how fast, by the group's plan.
//   Stretch     A Span that's been claimed, with its pacemaker, fee and split.
//   Duty        A Stretch, with its rep and its Effort. It's what a group gives out.
//   Booking     A Duty, and which group it's in. It's what the whole board gives out.
//   Commitment  What recovery needs to know of a Booking, or of a Leg that might become one.
//   Piece       A Span of a rep as it's shown, with its Stretch or with none. It's in lineup.stet.
//
// A Stretch is saved, in its rep's Lineup. The others are worked out as they're needed.
import ./ability { Millis, Miss, Run, slowest_believable_pace }
import ./plan { Effort, Leg, Plan, Span }
import ./split { Shillings, Split }

// The fee is fixed when the stretch is claimed.
pub data Stretch { id: Text, pacemaker: Text, span: Span, fee: Shillings, split: Split? = none }

// Whether its split, if it has a time, is at most the slowest that's believed for its distance.
pub fn Stretch.is_no_slower_than_believable(self) -> Bool {
  not (@split is some(:timed(millis)) and millis > @span.meters() * slowest_believable_pace)
}

// A claimed stretch, with its place in the plan.
pub data Duty { rep: Size, stretch: Stretch, effort: Effort }

pub fn Duty.leg(self) -> Leg {
  claim result.rep == @rep and result.span == @stretch.span

  Leg { rep: @rep, span: @stretch.span }
}

pub fn Duty.is_within(self, plan: Plan) -> Bool { @stretch.span.to <= plan.meters_in(@rep) }

pub fn Duty.with_split(self, split: Split?) -> Duty {
  Duty { ..self, stretch: Stretch { ..@stretch, split } }
}

pub fn Duty.run(self) -> Run? {
  claim result == if @stretch.split is some(split) { split.run(@effort) } else { none }

  (try @stretch.split).run(@effort)
}

pub fn Duty.miss(self) -> Miss? {
  claim result == if @stretch.split is some(split) { split.miss(@effort) } else { none }

  (try @stretch.split).miss(@effort)
}

// None until a split is reported. Pay is worked out from the split each time and never stored, so
// a corrected split can't be paid twice.
pub fn Duty.pay(self) -> Shillings? {
  claim result
    == if @stretch.split is some(split) { some(split.pay(@effort, @stretch.fee)) } else { none }
  claim if result is some(pay) { pay <= @stretch.fee }

  @stretch.split.map(split => split.pay(@effort, @stretch.fee))
}

pub spec fn Duty.is_before(self, other: Duty) -> Bool {
  @rep < other.rep or (@rep == other.rep and @stretch.span.to <= other.stretch.span.from)
}

// A stretch as it's found anywhere on the board. A group doesn't hold its own id, so this does.
pub data Booking { group_id: Text, duty: Duty }

// A reported stretch has been run, whatever the clock says.
pub fn Booking.is_upcoming(self, now: Moment) -> Bool {
  claim result == not (@duty.effort.starts_at <= now or @duty.stretch.split is not none)

  @duty.effort.starts_at > now and @duty.stretch.split is none
}

// All that a stretch has to do with its pacemaker's recovery. `delay` is how late their own splits
// show that they end it, which counts only before a stretch with another `group_id`.
pub data Commitment { group_id: Text, effort: Effort, delay: Millis = 0 }
