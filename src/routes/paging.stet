// How every list is sent: a page at a time, with a cursor for the next.
import json { Json }
import server/http
import server/store
import ../plan { Leg, longest_session, Plan, starts_within_the_session }

type PageSize = Int where 1 <= it <= 50

// Without `since`, a list of groups has those that haven't ended, or did in the last few hours.
pub data Wanted is http.Query { since: Moment? = none, cursor: Text = "", limit: PageSize = 20 }

const listed_after_end = 6h

// Groups are found by their start, so walk from this time, and keep those that `includes` allows.
pub fn Wanted.earliest_start(self, now: Moment) -> Moment {
  @since else (now - listed_after_end - longest_session)
}

pub fn Wanted.includes(self, plan: Plan, now: Moment) -> Bool {
  @since is not none or plan.ends_at() >= now - listed_after_end
}

// Unless the caller passes `since`, no list hides a stretch that's still to be run.
pub proof fn upcoming_legs_are_listed(wanted: Wanted, plan: Plan, leg: Leg, now: Moment) {
  require wanted.since is none and plan.is_within_limits() and plan.has_leg(leg)
  require plan.effort(leg).starts_at > now
  claim plan.starts_at >= wanted.earliest_start(now) and wanted.includes(plan, now)

  starts_within_the_session(plan, leg)
}

pub data Listing<T> { items: List<T>, next: Text? }
pub Listing<T: Json> is Json { writes_null = true }

pub fn listing<T: Owned>(take page: store.Page<T>) -> Listing<T> {
  Listing { items: take page.items, next: take page.next }
}
