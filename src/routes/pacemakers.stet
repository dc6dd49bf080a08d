// A pacemaker's ability, earnings and stretches.
import json { Json }
import server/http { Request, SignedIn }
import server/verbs { Verbs }
import ../access
import ../loading
import ../plan { Meters }
import ../state { database, State }
import ./paging { Listing, listing_by_group, ListQuery }
import ./views { stretch_view, StretchView }

pub fn add_routes(edit router: http.Router<Text>) {
  router.read("GET /pacemakers/:id", show)
  router.read("GET /pacemakers/:id/stretches", list_stretches)
}

const usual_distances: [Meters] = [200, 400, 1_000, 2_000, 5_000, 10_000, 20_000, 30_000]

pub data AbilityView is Json { meters: Int, pace: Int }

// `earned` is the pay for reported stretches, and `pending` is the fees of the others.
pub data PacemakerView is Json { name: Text, ability: List<AbilityView>, earned: Int, pending: Int }

fn show(caller: SignedIn<Text>, request: Request, id: Str) -> PacemakerView {
  now = Clock.now()
  database.read(request, state => summary(state, caller, id, now))
}

pub fn summary(state: State, caller: SignedIn<Text>, id: Str, now: Moment) -> PacemakerView {
  access.require_may_see_pacemaker(state, caller, id)
  form = loading.load_pacemaker(state, id, now).form
  var earned = 0, pending = 0
  for booking in loading.bookings_in_groups_from(state, id, Moment.epoch()) {
    match booking.duty.pay() {
      some(pay) => earned += pay
      none => pending += booking.duty.stretch.fee
    }
  }

  ability = usual_distances.filter_map(meters => AbilityView {
    meters,
    pace: try form.best_pace(meters, now),
  })

  PacemakerView { name: state.name_of(id), ability, earned, pending }
}

pub data Session is Json {
  group: Text,
  place: Text,
  starts_at: Moment,
  stretches: List<StretchView>,
}

fn list_stretches(
  caller: SignedIn<Text>,
  request: Request,
  id: Str,
  query: ListQuery,
) -> Listing<Session> {
  now = Clock.now()
  database.read(request, state => sessions(state, caller, id, query, now))
}

pub fn sessions(
  state: State,
  caller: SignedIn<Text>,
  id: Str,
  query: ListQuery,
  now: Moment,
) -> Listing<Session> {
  access.require_may_see_pacemaker(state, caller, id)
  state.require_pacemaker_exists(id)
  listing_by_group(state, :led_by(id), query, now, row => {
    plan = row.group.plan
    stretches = row.group.duties_of(id).map(duty => stretch_view(row.id, duty))
    Session { group: row.id, place: plan.place, starts_at: plan.starts_at, stretches }
  })
}
