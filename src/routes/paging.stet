// How every list is sent: a page at a time, with a cursor for the next.
import json { Json }
import server/http
import server/store
import ../group { Group }
import ../judging { GroupRow }
import ../plan { Leg, longest_session, Plan, starts_within_the_session }
import ../state { State }

type PageSize = Int where 1 <= it <= 50

// Without `since`, a list of groups has those that haven't ended, or did in the last few hours.
pub data ListQuery is http.Query { since: Moment? = none, cursor: Text = "", limit: PageSize = 20 }

pub data Listing<T> { items: List<T>, next: Text? }
pub Listing<T: Json> is Json { writes_null = true }

pub fn listing<T: Owned>(take page: store.Page<T>) -> Listing<T> {
  Listing { items: take page.items, next: take page.next }
}

// The groups that a list is made from.
pub type GroupScope = all | coached_by(Str) | led_by(Str)

// A page with an item for each of those groups, by their start. `to_item` may leave a group out.
pub fn listing_by_group<T: Owned>(
  state: State,
  scope: GroupScope,
  query: ListQuery,
  now: Moment,
  to_item: fn(GroupRow) -> T?,
) -> Listing<T> {
  earliest = query.earliest_start(now)
  match scope {
    :all => query.page_of(state.groups.all_by(it => it.start).from(earliest), now, to_item)
    :coached_by(id) => {
      groups = state.groups.all_by(it => it.coach).under(id).from((id, earliest))
      query.page_of(groups, now, to_item)
    }
    :led_by(id) => {
      groups = state.groups.all_by(it => it.leader).under(id).from((id, earliest))
      query.page_of(groups, now, to_item)
    }
  }
}

fn ListQuery.page_of<K: store.SavedKey, T: Owned>(
  self,
  take groups: store.Iter<Text, Group, store.InMemory, store.ByIndex<K>>,
  now: Moment,
  to_item: fn(GroupRow) -> T?,
) -> Listing<T> {
  listing(groups.page(@cursor, @limit, (id, group) => {
    if @includes(group.plan, now) { to_item(GroupRow { id, group }) } else { none }
  }))
}

const listed_after_end = 6h

// Groups are found by their start, so walk from this time, and keep those that `includes` allows.
fn ListQuery.earliest_start(self, now: Moment) -> Moment {
  @since else (now - listed_after_end - longest_session)
}

fn ListQuery.includes(self, plan: Plan, now: Moment) -> Bool {
  @since is not none or plan.ends_at() >= now - listed_after_end
}

// Unless the caller passes `since`, no list hides a stretch that's still to be run.
pub proof fn upcoming_legs_are_listed(query: ListQuery, plan: Plan, leg: Leg, now: Moment) {
  require query.since is none and plan.is_within_limits() and plan.has_leg(leg)
  require plan.effort(leg).starts_at > now
  claim plan.starts_at >= query.earliest_start(now) and query.includes(plan, now)

  starts_within_the_session(plan, leg)
}
