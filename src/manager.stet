// The camp has one manager, whose account is made when the server starts.
import server/members
import server/saved_state { Draft }
import ./access { manager_role }
import ./fitness { is_no_worse_off }
import ./leaving
import ./state { database }

// If MANAGER_NAME is a new name, this makes its account, and in the same change makes every earlier
// manager an ordinary one. A role is read at each request, so that covers the tokens they hold.
pub fn appoint_from_env() {
  members.add_admin_from_env_with(
    "MANAGER_NAME",
    "MANAGER_PASSWORD",
    database,
    manager_role,
    (Draft { state, tx }, successor) => {
      access.require_manager(tx)
      spec before = state
      for member in tx.members.list().items {
        invariant every id: Text { is_no_worse_off(before, state, id) }

        if not access.is_replaced_by(member, successor) { continue }
        members.set_role(edit tx, member.id, 0, members.allowed_by_app(), database)

        // An early version let the manager enroll as a pacemaker, at a rate of their own choosing.
        if state.role(member.id) is some(:pacemaker(_)) {
          _ = leaving.remove_from_camp(edit state, member.id, tx.now)
        }
      }
    },
  )
}
