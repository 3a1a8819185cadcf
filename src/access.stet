// Who may do what.
import error
import server/http
import server/private_rows { Private, Reader }
import server/saved_state { Tx }
import ./state { admin_role, Review, State, Summary }

// Fails with 403 unless the change is made for an admin or for one of the language's leads.
pub fn check_may_set_style(state: State, tx: Tx, language: Str) {
  if tx.role < admin_role and not state.leads.has((tx.user_id, language)) {
    fail error.forbidden("Only this language's leads can change its style.", code: "not_a_lead")
  }
}

// A member, who can look inside their own files and nobody else's.
pub check Viewer { reader: Reader }

pub fn viewer_for(caller: http.SignedIn<Text>) -> Viewer {
  claim result.reader.owner == caller.id

  Viewer { reader: private_rows.read_as(caller.id) }
}

// The member that a change is made for.
pub fn writer_for(tx: Tx) -> Viewer {
  claim result.reader.owner == tx.user_id

  Viewer { reader: private_rows.read_as(tx.user_id) }
}

// The key of the rows of one of the viewer's files.
pub fn Viewer.key(self, id: Str) -> (Text, Text) { (@reader.owner, id) }

pub fn Viewer.read_summary(self, stored: Private<Summary>) -> Summary? { stored.read(@reader) }

// Someone else's file gets 404, as if it didn't exist.
pub fn Viewer.summary(self, state: State, id: Str) -> Summary {
  error.found(@read_summary(error.found(state.summaries.get(@key(id)))))
}

pub fn Viewer.review(self, state: State, id: Str) -> Review {
  stored = error.found(state.reviews.get(@key(id)))
  error.found(stored.read(@reader))
}
