// Posting and withdrawing workouts, and seeing the groups that they form.
import error
import json { Json }
import unicode
import server/http { Created, Reply, Request, Response, SignedIn }
import server/verbs { Verbs }
import ../access
import ../board
import ../plan { Plan, ReliefSpacing, Reps }
import ../state { database }
import ../workout { Leeway, Workout }
import ./paging { Listing, listing_by_group, ListQuery }
import ./views { group_view, GroupView }

pub fn add_routes(edit router: http.Router<Text>) {
  router.write("POST /workouts", post_workout)
  router.write("DELETE /workouts/:id", withdraw_workout)
  router.read("GET /groups", list_groups)
  router.read("GET /groups/:id", show_group)
}

type Name = Text
  where it.size <= 200 and not unicode.trim(it).is_empty(), "must be 1 to 200 bytes, and not blank"

data NewWorkout is Json {
  athlete: Name,
  place: Name,
  starts_at: Moment,
  relief_every_meters: ReliefSpacing = 400,
  reps: Reps,
  leeway: Leeway = Leeway {},
}

data Posted is Json { id: Text, group: GroupView }

fn post_workout(caller: SignedIn<Text>, request: Request, new: NewWorkout) -> Response {
  database.write(request, caller, (state, tx) => {
    access.require_coach(state, tx.user_id)
    wanted = Plan {
      place: unicode.trim(new.place),
      starts_at: new.starts_at,
      relief_every: new.relief_every_meters,
      reps: new.reps,
    }

    id = tx.new_id()
    workout = Workout { id, coach: caller.id, athlete: new.athlete, wanted, leeway: new.leeway }
    group_id = board.post_workout(edit state, workout, tx.new_id(), tx.now)
    Created(Posted { id, group: group_view(state, caller, group_id, state.group(group_id)) })
      .respond()
  })
}

fn withdraw_workout(caller: SignedIn<Text>, request: Request, id: Str) -> Response {
  database.write(request, caller, (state, tx) => {
    access.require_camp_member(state, caller)
    (group_id, group) =
      state.groups.find(it => it.workout, id) else fail error.not_found("there's no such workout")
    access.require_may_withdraw(caller, group, id)
    board.withdraw_workout(edit state, group_id, id, tx.now)
    http.empty(204)
  })
}

fn list_groups(caller: SignedIn<Text>, request: Request, query: ListQuery) -> Listing<GroupView> {
  now = Clock.now()
  database.read(request, state => {
    access.require_camp_member(state, caller)
    listing_by_group(state, :all, query, now, row => group_view(state, caller, row.id, row.group))
  })
}

fn show_group(caller: SignedIn<Text>, request: Request, id: Str) -> GroupView {
  database.read(request, state => {
    access.require_camp_member(state, caller)
    group_view(state, caller, id, state.group(id))
  })
}
