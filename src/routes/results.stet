// Races and time trials, which coaches record to show what a pacemaker can do.
import error
import json { Json }
import server/http { Created, Reply, Request, Response, SignedIn }
import server/verbs { Verbs }
import ../ability { Run }
import ../access
import ../plan { Meters }
import ../releases
import ../state { database, State }
import ./paging { listing, Listing, ListQuery }
import ./times { Seconds, seconds_of, timed_run }
import ./views { Released, stretch_views }

const max_results = 1_000  // for each pacemaker

pub fn add_routes(edit router: http.Router<Text>) {
  router.write("POST /pacemakers/:id/results", record)
  router.read("GET /pacemakers/:id/results", list)
  router.write("DELETE /pacemakers/:id/results/:result_id", remove)
}

data NewResult is Json { run_at: Moment, meters: Meters, seconds: Seconds }
pub data ResultView is Json { id: Text, run_at: Moment, meters: Int, seconds: Seconds }

fn result_view(id: Str, run: Run) -> ResultView {
  ResultView { id, run_at: run.at, meters: run.meters, seconds: seconds_of(run.millis) }
}

fn record(caller: SignedIn<Text>, request: Request, id: Str, new: NewResult) -> Response {
  database.write(request, caller, (state, tx) => {
    access.require_coach(state, tx.user_id)
    state.require_pacemaker_exists(id)
    if new.run_at > tx.now {
      fail error.with_field(error.bad_request("is in the future"), "run_at")
    }

    if state.results.count_under(id) >= max_results {
      fail error.conflict("they have too many results, so remove old ones", code: "over_quota")
    }

    run = timed_run(new.run_at, new.meters, new.seconds)
    result_id = tx.new_id()
    state.results.insert((id, result_id), run)
    Created(result_view(result_id, run)).respond()
  })
}

fn list(
  caller: SignedIn<Text>,
  request: Request,
  id: Str,
  query: ListQuery,
) -> Listing<ResultView> {
  database.read(request, state => recorded(state, caller, id, query))
}

// The last to be recorded comes first.
pub fn recorded(
  state: State,
  caller: SignedIn<Text>,
  id: Str,
  query: ListQuery,
) -> Listing<ResultView> {
  access.require_may_see_pacemaker(state, caller, id)
  state.require_pacemaker_exists(id)
  results = state.results.all().under(id).reversed()
  listing(results.page(query.cursor, query.limit, ((_, result_id), run) => {
    if query.since is some(since) and run.at < since { return none }
    result_view(result_id, run)
  }))
}

fn remove(caller: SignedIn<Text>, request: Request, id: Str, result_id: Str) -> Response {
  database.write(request, caller, (state, tx) => {
    access.require_coach(state, tx.user_id)
    if not state.results.has((id, result_id)) { fail error.not_found("there's no such result") }
    state.results.remove((id, result_id))
    released = stretch_views(releases.release_unfit(edit state, id, tx.now))
    http.json_of(200, Released { released })
  })
}
