// Removing someone from the camp. They stay in `State.people`, and can be enrolled again.
import error
import ./releases { release_upcoming }
import ./state { State }
import ./stretch { Booking }

// Returns the stretches that they lose by leaving.
pub fn remove_from_camp(edit state: State, id: Str, now: Moment) -> List<Booking> {
  if not state.people.update(id, person => { person.has_left = true }) {
    fail error.not_found("there's no such person")
  }

  release_upcoming(edit state, id, now)
}
