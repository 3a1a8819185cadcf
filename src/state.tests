// These tests break each rule in `State.rules` on purpose. The routes never do, so nothing else
// would notice if a rule were weakened or removed.
import ./samples { english }

const appointment = Appointment { since: Moment.epoch() }

// Returns whether the rules let `user_id` make this edit, starting from a State in which Ann leads
// English.
fn is_allowed(user_id: Str, role: Int = 0, make_edit: fn(edit State)) -> Bool {
  var before = State {}
  before.leads.put(("ann", "en"), appointment)
  var after = copy before, tx = saved_state.fake_tx(user_id, Moment.epoch(), role)
  make_edit(edit after)
  saved_state.run_rules(before, after, edit tx)
  tx.broken_rule is none
}

test "only a language's lead or an admin changes its style" {
  expect is_allowed("ann", state => state.styles.put("en", english))
  expect is_allowed("boss", admin_role, state => state.styles.put("en", english))
  expect not is_allowed("ann", state => state.styles.put("fr", english))
  expect not is_allowed("bo", state => state.styles.put("en", english))
}

test "only an admin appoints a lead, or dismisses someone else" {
  expect is_allowed("boss", admin_role, state => state.leads.put(("bo", "en"), appointment))
  expect is_allowed("ann", state => state.leads.remove(("ann", "en")))
  expect not is_allowed(each("ann", "bo"), state => state.leads.put(("bo", "en"), appointment))
  expect not is_allowed("bo", state => state.leads.remove(("ann", "en")))
}

test "a removed member's rows are deleted, and nobody else's are" {
  var state = State {}, tx = saved_state.fake_tx("ann", Moment.epoch())
  for member in ["ann", "bo"] { state.leads.put((member, "en"), appointment) }
  state.remove_member(edit tx, "ann")
  expect state.leads.all().keys() == [("bo", "en")]
}
