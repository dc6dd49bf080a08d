// Claiming stretches, and giving them up.
import error
import json { Json }
import server/http { Created, Reply, Request, Response, SignedIn }
import server/verbs { Verbs }
import ../access
import ../claims
import ../group { Duty }
import ../plan { Leg, max_reps, Point, Span }
import ../state { database }

pub fn add_routes(edit router: http.Router<Text>) {
  router.write("POST /groups/:id/stretches", claim_stretch)
  router.write("DELETE /groups/:id/stretches/:stretch_id", release)
}

// Clients count reps from 1.
type RepNumber = Int where 1 <= it <= max_reps

data NewStretch is Json { rep: RepNumber, from: Point, to: Point }

data StretchView is Json {
  id: Text,
  group: Text,
  rep: Int,
  from: Int,
  to: Int,
  pace: Int,
  starts_at: Moment,
}

fn stretch_view(group_id: Str, duty: Duty) -> StretchView {
  StretchView {
    id: duty.stretch.id,
    group: group_id,
    rep: duty.rep + 1,
    from: duty.stretch.span.from,
    to: duty.stretch.span.to,
    pace: duty.effort.pace,
    starts_at: duty.effort.starts_at,
  }
}

fn claim_stretch(caller: SignedIn<Text>, request: Request, id: Str, new: NewStretch) -> Response {
  database.write(request, caller, (state, tx) => {
    access.require_pacemaker(state, caller)
    if new.to <= new.from {
      fail error.with_field(error.bad_request("must be after from"), "to")
    }

    leg = Leg { rep: new.rep - 1, span: Span { from: new.from, to: new.to } }
    stretch_id = tx.new_id()
    claims.claim_stretch(edit state, caller.id, id, leg, stretch_id, tx.now)
    Created(stretch_view(id, state.group(id).duty(stretch_id))).respond()
  })
}

fn release(caller: SignedIn<Text>, request: Request, id: Str, stretch_id: Str) -> Response {
  database.write(request, caller, (state, tx) => {
    access.require_camp_member(state, caller)
    var group = state.group(id)
    duty = group.duty(stretch_id)
    access.require_may_release(caller, group, duty, tx.now)
    group.release(duty)
    state.groups.put(id, group)
    http.empty(204)
  })
}
