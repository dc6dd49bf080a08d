// The stored data, and the rules that every change to it has to pass.
import error
import server/saved_state { Tx }
import server/store
import ./ability { Run }
import ./access
import ./fairness {
  adds_no_impossible_run, changes_only_what_they_saw, keeps_reported, only_claims_and_reports,
}
import ./fitness { commitment_of, is_fit, stays_fit }
import ./group { Group }
import ./judging { GroupRow }
import ./pacemaker { Recovery }
import ./split { Rate }
import ./stretch { Booking, Commitment, Duty, Stretch }
import ./workout { Workout }

pub data Terms { rate: Rate, recovery: Recovery = 180 }
pub type Role = coach | pacemaker(Terms)

// Someone who has left stays here, so that their workouts and their pay still have a name.
pub data Person { name: Text, role: Role, has_left: Bool = false }

pub data GroupIndexes {
  start: store.Index<Moment>,
  coach: store.Index<(Text, Moment)>,
  leader: store.Index<(Text, Moment)>,
  workout: store.Index<Text>,
}

pub GroupIndexes is store.Indexes<Text, Group> {
  fn add_keys(edit self, _id: Text, group: Group) {
    claim every duty: Duty {
      if group.has_duty(duty) { @leader.has((duty.stretch.pacemaker, group.plan.starts_at)) }
    }

    @start.add(group.plan.starts_at)
    for workout in group.workouts {
      @coach.add((workout.coach, group.plan.starts_at))
      @workout.add_unique(workout.id)
    }

    stretches = stretches_in(group)
    for at, stretch in stretches {
      invariant every i in 0..at { @leader.has((stretches[i].pacemaker, group.plan.starts_at)) }

      @leader.add((stretch.pacemaker, group.plan.starts_at))
    }
  }
}

pub type State {
  pub people: store.Table<Text, Person> = store.Table(),  // by account id
  pub groups: store.Table<Text, Group, store.InMemory, GroupIndexes> = store.Table(),
  pub results: store.Table<(Text, Text), Run> = store.Table(),  // by pacemaker and id
}

pub State is store.Tables

pub const database = saved_state.Database<State>.new()

// Someone who has left has none.
pub fn State.role(self, id: Str) -> Role? {
  person = try @people.get(id)
  if person.has_left { none } else { person.role }
}

pub fn State.name_of(self, id: Str) -> Text {
  @people.get(id)?.name else panic("people are never removed")
}

// A pacemaker keeps their terms after they've left.
pub fn State.terms(self, id: Str) -> Terms? {
  if @people.get(id)?.role is some(:pacemaker(terms)) { terms } else { none }
}

pub fn State.terms_of(self, id: Str) -> Terms { @terms(id) else fail no_such_pacemaker() }

// Fails with 404 unless they're a pacemaker, or were one when they left.
pub fn State.require_pacemaker_exists(self, id: Str) {
  if @terms(id) is none { fail no_such_pacemaker() }
}

fn no_such_pacemaker() -> error.Error { error.not_found("there's no such pacemaker") }

// Lends a group without copying it.
pub inline fn State.read_group<R: Owned>(
  self,
  id: Str,
  use_row: fn(GroupRow) -> R fails error.Error,
) -> R {
  @groups.read(id, group => use_row(GroupRow { id, group })) else fail no_such_group()
}

pub fn State.group(self, id: Str) -> Group { @groups.get(id) else fail no_such_group() }

fn no_such_group() -> error.Error { error.not_found("there's no such group") }

pub fn State.commitment(self, booking: Booking) -> Commitment {
  proved require @has_booking(booking)
  claim result == commitment_of(self, booking)

  Booking { group_id: id, duty } = booking
  @groups.read(id, group => GroupRow { id, group }.commitment(duty.stretch.pacemaker, duty.leg()))
    else panic("a booking's group is on the board")
}

pub spec fn State.has_booking(self, booking: Booking) -> Bool {
  @groups.row(booking.group_id) is some(group) and group.has_duty(booking.duty)
}

pub State is saved_state.Stored {
  keeps_members = true

  // The routes refuse these changes themselves. Each rule is checked at every change, and one with
  // a `proved require` is also proved of every route.
  fn rules(before: State, after: State, edit tx: Tx) {
    State { people, groups, results } = after  // A new table won't compile until it's listed here.

    is_manager = tx.role >= access.manager_role
    kept_enrollment = tx.keeps_rule(
      "only the manager enrolls people and sets rates",
      is_manager
        or people.all_changes(
          before.people,
          (id, old_person, new_person) => id == tx.user_id
            and only_recovery_differs(old_person, new_person),
        ),
    )
    proved require kept_enrollment

    kept_own_rate = tx.keeps_rule(
      "nobody sets their own rate",
      after.terms(tx.user_id)?.rate == before.terms(tx.user_id)?.rate,
    )
    proved require kept_own_rate

    // Otherwise a coach could record results, and then use them as a pacemaker.
    kept_roles = tx.keeps_rule(
      "nobody changes role or is forgotten",
      people.all_changes(before.people, (_, old_person, new_person) => {
        was = old_person else return true
        new_person is some(now) and (now.role is :coach) == (was.role is :coach)
      }),
    )
    proved require kept_roles

    tx.guard_rule(
      "only its coach or the manager posts or withdraws a workout",
      is_manager or groups.all_changes(before.groups, (_, old_group, new_group) => {
        workouts_of_others(old_group, tx.user_id) == workouts_of_others(new_group, tx.user_id)
      }),
    )

    tx.guard_rule(
      "a pacemaker gets a stretch only by claiming it",
      groups.all_changes(before.groups, (_, old_group, new_group) => {
        held = Set.of(stretches_in(old_group).map(stretch => (stretch.pacemaker, stretch.id)))
        stretches_in(new_group).all(
          stretch => stretch.pacemaker == tx.user_id or held.has((stretch.pacemaker, stretch.id))
        )
      }),
    )

    tx.guard_rule(
      "nobody reports their own split",
      groups.all_changes(before.groups, (_, old_group, new_group) => {
        reported(old_group).filter(stretch => stretch.pacemaker == tx.user_id)
          == reported(new_group).filter(stretch => stretch.pacemaker == tx.user_id)
      }),
    )

    tx.guard_rule(
      "a reported stretch stays, with its fee",
      groups.all_changes(before.groups, (_, old_group, new_group) => {
        kept = Set.of(reported(new_group).map(stretch => (stretch.id, stretch.fee)))
        reported(old_group).all(stretch => kept.has((stretch.id, stretch.fee)))
      }),
    )

    is_coach = before.role(tx.user_id) == some(:coach)
    kept_results = tx.keeps_rule(
      "only a coach records or removes a result",
      is_coach or results.all_changes(before.results, (_, _, _) => false),
    )
    proved require kept_results

    // These are proved, and never run.
    if not tx.skips_proof {
      proved require only_claims_and_reports(before, after, tx.user_id, tx.now)
      proved require keeps_reported(before, after)
      proved require adds_no_impossible_run(before, after)
      proved require is_manager or changes_only_what_they_saw(before, after, tx.user_id, tx.now)

      // A route that forgets `releases.release_unfit` fails here.
      proof stays_fit(before, after, tx.now)
      proved require every id: Text {
        if is_fit(before, id, tx.now) { is_fit(after, id, tx.now) }
      }
    }
  }
}

fn only_recovery_differs(old_person: Person?, new_person: Person?) -> Bool {
  (some(was), some(now)) = (old_person, new_person) else return false
  (:pacemaker(old_terms), :pacemaker(new_terms)) = (was.role, now.role) else return false
  now == Person { ..was, role: :pacemaker(Terms { ..old_terms, recovery: new_terms.recovery }) }
}

fn workouts_of_others(group: Group?, coach: Str) -> List<Workout> {
  found = group else return []
  found.workouts.filter(workout => workout.coach != coach)
}

fn stretches_in(group: Group?) -> List<Stretch> {
  claim if group is some(found) {
    every lineup in found.lineups {
      every stretch in lineup.stretches { result.has(stretch) }
    }
  }

  found = group else return []
  found.lineups.flat_map(lineup => copy lineup.stretches)
}

fn reported(group: Group?) -> List<Stretch> {
  stretches_in(group).filter(stretch => stretch.split is not none)
}
