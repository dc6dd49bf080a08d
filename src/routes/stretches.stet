// Claiming stretches, giving them up, and reporting how they went.
import error
import json { Json }
import server/http { Created, Reply, Request, Response, SignedIn }
import server/verbs { Verbs }
import ../access
import ../plan { Effort, Leg, max_reps, Point, Span }
import ../split { Split }
import ../state { database }
import ../stretch { Booking }
import ../stretch_changes
import ./times { Seconds, timed_split }
import ./views { stretch_view, stretch_views, StretchView }

pub fn add_routes(edit router: http.Router<Text>) {
  router.write("POST /groups/:id/stretches", claim_stretch)
  router.write("DELETE /groups/:id/stretches/:stretch_id", release_stretch)
  router.write("PUT /groups/:id/stretches/:stretch_id/split", report_split)
}

// Clients count reps from 1.
type RepNumber = Int where 1 <= it <= max_reps

data NewStretch is Json { rep: RepNumber, from: Point, to: Point }

fn claim_stretch(caller: SignedIn<Text>, request: Request, id: Str, new: NewStretch) -> Response {
  database.write(request, caller, (state, tx) => {
    access.require_pacemaker(state, tx.user_id)
    if new.to <= new.from {
      fail error.with_field(error.bad_request("must be after from"), "to")
    }

    leg = Leg { rep: new.rep - 1, span: Span { from: new.from, to: new.to } }
    stretch_id = tx.new_id()
    booking = stretch_changes.claim_stretch(edit state, tx.user_id, id, leg, stretch_id, tx.now)
    Created(stretch_view(id, booking.duty)).respond()
  })
}

fn release_stretch(caller: SignedIn<Text>, request: Request, id: Str, stretch_id: Str) -> Response {
  database.write(request, caller, (state, tx) => {
    access.require_camp_member(state, caller)
    booking = state.read_group(id, row => {
      duty = row.group.duty(stretch_id)
      access.require_may_release(tx, row.group, duty)
      Booking { group_id: id, duty }
    })

    stretch_changes.release_stretch(edit state, booking, tx.now)
    http.empty(204)
  })
}

data Report is Json { seconds: Seconds? = none, dropped_out: Bool = false }

fn Report.split(self, effort: Effort) -> Split {
  match (@seconds, @dropped_out) {
    (some(seconds), false) => timed_split(effort, seconds)
    (none, true) => :dropped_out
    else => fail error.bad_request("send either seconds or dropped_out")
  }
}

data Reported is Json { stretch: StretchView, released: List<StretchView> }

// A second report corrects the first.
fn report_split(
  caller: SignedIn<Text>,
  request: Request,
  id: Str,
  stretch_id: Str,
  report: Report,
) -> Response {
  database.write(request, caller, (state, tx) => {
    access.require_camp_member(state, caller)
    group = state.group(id)
    duty = group.duty(stretch_id)
    access.require_may_report(tx, group, duty)
    if duty.effort.starts_at > tx.now {
      fail error.conflict("that stretch hasn't started", code: "not_started")
    }

    split = report.split(duty.effort)
    released =
      stretch_changes.report_split(edit state, Booking { group_id: id, duty }, split, tx.now)
    stretch = stretch_view(id, duty.with_split(split))
    http.json_of(200, Reported { stretch, released: stretch_views(released) })
  })
}
