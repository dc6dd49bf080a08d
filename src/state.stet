// The stored data, and the rules that every change to it has to pass.
import server/saved_state { Tx }
import server/store
import ./access

// Shillings for each kilometer that a pacemaker leads.
pub type Rate = Int where 0 <= it <= 100_000

pub data Terms { rate: Rate }
pub type Role = coach | pacemaker(Terms)
pub data Person { name: Text, role: Role }

pub type State {
  pub people: store.Table<Text, Person> = store.Table(),  // by account id
}

pub State is store.Tables

pub const database = saved_state.Database<State>.new()

pub State is saved_state.Stored {
  keeps_members = true

  // The routes refuse these changes themselves. The rules are for the day that one has a bug.
  fn rules(before: State, after: State, edit tx: Tx) {
    State { people } = after  // A new table won't compile until it's listed here.

    is_manager = tx.role >= access.manager_role
    tx.guard_rule(
      "only the manager enrolls people and sets rates",
      is_manager or people.all_changes(before.people, (_, _, _) => false),
    )
  }
}
