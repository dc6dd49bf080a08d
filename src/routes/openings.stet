// The stretches that have no leader, as pacemakers and as coaches see them.
import json { Json }
import server/http { Request, SignedIn }
import server/verbs { Verbs }
import ../access
import ../coverage { uncovered_for }
import ../loading
import ../offers { offers }
import ../plan { Effort, Leg, Plan }
import ../split { fee_for, Rate }
import ../state { database }
import ./paging { Listing, listing_by_group, ListQuery }

pub fn add_routes(edit router: http.Router<Text>) {
  router.read("GET /offers", list_offers)
  router.read("GET /uncovered", list_uncovered)
}

data OpeningView is Json { rep: Int, from: Int, to: Int, pace: Int, starts_at: Moment, fee: Int? }

data Openings is Json {
  group: Text,
  place: Text,
  starts_at: Moment,
  relief_every_meters: Int,
  stretches: List<OpeningView>,
}

// A group with no openings is left out of the list. Fees are shown if there's a rate.
fn openings(group_id: Str, plan: Plan, legs: [Leg], rate: Rate? = none) -> Openings? {
  claim (result is none) == legs.is_empty()
  claim if result is some(shown) {
    shown.stretches.size == legs.size and every i, leg in legs {
      OpeningView { rep, from, to, pace, starts_at, .. } = shown.stretches[i]
      rep == leg.rep + 1
        and from == leg.span.from
        and to == leg.span.to
        and pace == plan.reps[leg.rep].pace
        and starts_at == plan.effort(leg).starts_at
    }
  }

  if legs.is_empty() { return none }
  Openings {
    group: group_id,
    place: plan.place,
    starts_at: plan.starts_at,
    relief_every_meters: plan.relief_every,
    stretches: legs.map(leg => {
      Effort { starts_at, meters, pace } = plan.effort(leg)
      fee = rate.map(per_km => fee_for(per_km, meters))
      OpeningView { rep: leg.rep + 1, from: leg.span.from, to: leg.span.to, pace, starts_at, fee }
    }),
  }
}

fn list_offers(caller: SignedIn<Text>, request: Request, query: ListQuery) -> Listing<Openings> {
  now = Clock.now()
  database.read(request, state => {
    access.require_pacemaker(state, caller.id)
    pacemaker = loading.load_pacemaker(state, caller.id, now)
    listing_by_group(state, :all, query, now, row => {
      openings(row.id, row.group.plan, offers(row, pacemaker, now), pacemaker.rate)
    })
  })
}

// Lists the groups that the coach has a workout in, as far as their athletes run.
fn list_uncovered(caller: SignedIn<Text>, request: Request, query: ListQuery) -> Listing<Openings> {
  now = Clock.now()
  database.read(request, state => {
    access.require_coach(state, caller.id)
    listing_by_group(state, :coached_by(caller.id), query, now, row => {
      openings(row.id, row.group.plan, uncovered_for(row.group, caller.id))
    })
  })
}
