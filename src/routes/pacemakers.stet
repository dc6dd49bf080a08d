// A pacemaker's ability, earnings and stretches.
import json { Json }
import server/http { Request, SignedIn }
import server/verbs { Verbs }
import ../access
import ../loading
import ../plan { Meters }
import ../state { database, State }
import ./paging { listing, Listing, Wanted }
import ./views { stretch_view, StretchView }

pub fn add_routes(edit router: http.Router<Text>) {
  router.read("GET /pacemakers/:id", show)
  router.read("GET /pacemakers/:id/stretches", list_stretches)
}

const usual_distances: [Meters] = [200, 400, 1_000, 2_000, 5_000, 10_000, 20_000, 30_000]

pub data AbilityView is Json { meters: Int, pace: Int }

// `earned` is the pay for reported stretches, and `pending` is the fees of the others.
pub data PacemakerView is Json { name: Text, ability: List<AbilityView>, earned: Int, pending: Int }

fn show(caller: SignedIn<Text>, request: Request, id: Str) -> PacemakerView {
  now = Clock.now()
  database.read(request, state => summary(state, caller, id, now))
}

pub fn summary(state: State, caller: SignedIn<Text>, id: Str, now: Moment) -> PacemakerView {
  access.require_may_see_pacemaker(state, caller, id)
  form = loading.load_pacemaker(state, id, now).form
  var earned = 0, pending = 0
  for booking in loading.bookings_in_groups_from(state, id, Moment.epoch()) {
    match booking.duty.pay() {
      some(pay) => earned += pay
      none => pending += booking.duty.stretch.fee
    }
  }

  ability = usual_distances.filter_map(meters => AbilityView {
    meters,
    pace: try form.best_pace(meters, now),
  })

  PacemakerView { name: state.name_of(id), ability, earned, pending }
}

pub data Session is Json {
  group: Text,
  place: Text,
  starts_at: Moment,
  stretches: List<StretchView>,
}

fn list_stretches(
  caller: SignedIn<Text>,
  request: Request,
  id: Str,
  wanted: Wanted,
) -> Listing<Session> {
  now = Clock.now()
  database.read(request, state => sessions(state, caller, id, wanted, now))
}

pub fn sessions(
  state: State,
  caller: SignedIn<Text>,
  id: Str,
  wanted: Wanted,
  now: Moment,
) -> Listing<Session> {
  access.require_may_see_pacemaker(state, caller, id)
  _ = state.terms_of(id)
  groups = state.groups.all_by(it => it.leader).under(id).from((id, wanted.earliest_start(now)))
  listing(groups.page(wanted.cursor, wanted.limit, (group_id, group) => {
    if not wanted.includes(group.plan, now) { return none }
    stretches = group.duties_of(id).map(duty => stretch_view(group_id, duty))
    Session { group: group_id, place: group.plan.place, starts_at: group.plan.starts_at, stretches }
  }))
}
