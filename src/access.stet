// Who may do what.
import error
import server/saved_state { Tx }
import ./state { admin_role, State }

// Fails with 403 unless the change is made for an admin or for one of the language's leads.
pub fn check_may_set_style(state: State, tx: Tx, language: Str) {
  if tx.role < admin_role and not state.leads.has((tx.user_id, language)) {
    fail error.forbidden("Only this language's leads can change its style.", code: "not_a_lead")
  }
}
