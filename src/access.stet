// Who may do what. Every test of who the caller is belongs here.

// The account role of the camp's manager. Coaches and pacemakers are in `State.people`.
pub const manager_role = 1
