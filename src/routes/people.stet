// Who belongs to the camp, and on what terms.
import error
import json { Json }
import server/http { Request, Response, SignedIn, Staff }
import server/verbs { Verbs }
import ../access
import ../leaving
import ../pacemaker { Recovery }
import ../privacy { is_outsider }
import ../releases
import ../split { Rate }
import ../state { database, Person, Role, State, Terms }
import ./paging { listing, Listing, ListQuery }
import ./views { Released, stretch_views }

pub fn add_routes(edit router: http.Router<Text>) {
  router.write("POST /people", enroll)
  router.write("DELETE /people/:id", dismiss)
  router.read("GET /people", list)
  router.read("GET /me", show_me)
  router.write("PUT /me/recovery", set_recovery)
}

type RoleName = coach | pacemaker

data PersonView is Json {
  id: Text,
  name: Text,
  role: RoleName,
  has_left: Bool,
  shillings_per_km: Int? = none,
  recovery_seconds_per_km: Int? = none,
}

fn person_view(id: Str, person: Person) -> PersonView {
  view = PersonView { id, name: person.name, role: :coach, has_left: person.has_left }
  match person.role {
    :coach => view
    :pacemaker(terms) => PersonView {
      ..view,
      role: :pacemaker,
      shillings_per_km: terms.rate,
      recovery_seconds_per_km: terms.recovery,
    }
  }
}

fn list(caller: SignedIn<Text>, request: Request, query: ListQuery) -> Listing<PersonView> {
  database.read(request, state => visible_people(state, caller, query))
}

fn visible_people(state: State, caller: SignedIn<Text>, query: ListQuery) -> Listing<PersonView> {
  // A pacemaker finds only themselves here.
  claim if succeeds and is_outsider(state, caller) {
    every shown in result.items {
      state.people.row(caller.id) is some(person) and shown == person_view(caller.id, person)
    }
  }

  access.require_camp_member(state, caller)
  listing(state.people.all().page(query.cursor, query.limit, (id, person) => {
    if access.may_see_person(state, caller, id) { person_view(id, person) } else { none }
  }))
}

fn show_me(caller: SignedIn<Text>, request: Request) -> PersonView {
  database.read(request, state => {
    person = state.people.get(caller.id) else fail error.not_found("you aren't enrolled")
    person_view(caller.id, person)
  })
}

data NewRecovery is Json { seconds_per_km: Recovery }

fn set_recovery(caller: SignedIn<Text>, request: Request, new: NewRecovery) -> Response {
  database.write(request, caller, (state, tx) => {
    access.require_pacemaker(state, tx.user_id)
    terms = Terms { ..state.terms_of(tx.user_id), recovery: new.seconds_per_km }
    _ = state.people.update(tx.user_id, person => { person.role = :pacemaker(terms) })
    released = stretch_views(releases.release_unfit(edit state, tx.user_id, tx.now))
    http.json_of(200, Released { released })
  })
}

data Enrollment is Json { name: Text, role: RoleName, shillings_per_km: Rate? = none }

// Enrolling a pacemaker again changes their rate, and enrolling someone who left brings them back.
fn enroll(manager: Staff<Text>, request: Request, enrollment: Enrollment) -> Response {
  database.write(request, manager, (state, tx) => {
    access.require_manager(tx)
    member = tx.members.by_name(enrollment.name)
      else fail error.not_found("nobody has joined under that name")
    role = enrollment.role_after(state.people.get(member.id)?.role)
    if role is :pacemaker(_) { access.require_may_be_paid(tx, member) }
    person = Person { name: member.name, role }
    state.people.put(member.id, person)
    http.json_of(200, person_view(member.id, person))
  })
}

// A role is for good. Otherwise someone could record results as a coach, and use them as a
// pacemaker.
fn Enrollment.role_after(self, current: Role?) -> Role {
  match (@role, current) {
    (:coach, none | some(:coach)) => {
      if @shillings_per_km is not none { fail error.bad_request("a coach has no rate") }
      :coach
    }
    (:pacemaker, none) => :pacemaker(Terms { rate: @rate() })
    (:pacemaker, some(:pacemaker(terms))) => :pacemaker(Terms { ..terms, rate: @rate() })
    else => fail error.conflict("they already have another role", code: "other_role")
  }
}

fn Enrollment.rate(self) -> Rate {
  error.check_field("shillings_per_km", @shillings_per_km, "is needed for a pacemaker")
}

// A coach's workouts stay on the board, since their athletes may still run them.
fn dismiss(manager: Staff<Text>, request: Request, id: Str) -> Response {
  database.write(request, manager, (state, tx) => {
    access.require_manager(tx)
    released = stretch_views(leaving.remove_from_camp(edit state, id, tx.now))
    tx.withhold_stored_responses(id)
    http.json_of(200, Released { released })
  })
}
