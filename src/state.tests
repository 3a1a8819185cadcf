// These tests break each rule in `State.rules` on purpose. The routes never do, so nothing else
// would notice if a rule were weakened or removed.
import ./repair { Report }
import ./samples { english }

const appointment = Appointment { since: Moment.epoch() }

const summary = Summary {
  title: "Film",
  language: "en",
  submitted_at: Moment.epoch(),
  outcome: :passed,
}

const review = Review { style: english, report: Report { outcome: :passed, subtitles: [] } }

fn add_file(edit state: State, owner: Str, number: Int) {
  state.summaries.put((owner, "{number}"), Private(owner, summary))
  state.reviews.put((owner, "{number}"), Private(owner, review))
}

// Returns the first rule that `user_id` breaks by this edit, starting from a State in which Ann
// leads English and has one file.
fn broken_rule(user_id: Str, role: Int = 0, make_edit: fn(edit State)) -> Text? {
  var before = State {}
  before.leads.put(("ann", "en"), appointment)
  add_file(edit before, "ann", 0)
  var after = copy before, tx = saved_state.fake_tx(user_id, Moment.epoch(), role)
  make_edit(edit after)
  saved_state.run_rules(before, after, edit tx)
  tx.broken_rule.map(rule => "{rule}")
}

fn is_allowed(user_id: Str, role: Int = 0, make_edit: fn(edit State)) -> Bool {
  broken_rule(user_id, role, make_edit) is none
}

test "only a language's lead or an admin changes its style" {
  expect is_allowed("ann", state => state.styles.put("en", english))
  expect is_allowed("boss", admin_role, state => state.styles.put("en", english))
  expect not is_allowed("ann", state => state.styles.put("fr", english))
  expect not is_allowed("bo", state => state.styles.put("en", english))
}

test "only an admin appoints a lead, or dismisses someone else" {
  expect is_allowed("boss", admin_role, state => state.leads.put(("bo", "en"), appointment))
  expect is_allowed("ann", state => state.leads.remove(("ann", "en")))
  expect not is_allowed(each("ann", "bo"), state => state.leads.put(("bo", "en"), appointment))
  expect not is_allowed("bo", state => state.leads.remove(("ann", "en")))
}

test "a member changes only their own files" {
  rule = "a member changes only their own files"
  expect is_allowed("ann", state => state.remove_file(("ann", "0")))
  expect broken_rule("bo", state => state.summaries.remove(("ann", "0"))) == rule
  expect broken_rule("boss", admin_role, state => state.reviews.remove(("ann", "0"))) == rule
  expect broken_rule("bo", state => add_file(edit state, "ann", 1)) == rule
  expect broken_rule("bo", state => state.reviews.put(("bo", "1"), Private("ann", review))) == rule
}

test "a stored file is never edited" {
  rule = "a stored file is never edited"
  key: (Text, Text) = ("ann", "0")
  retitled = Private("ann", Summary { ..summary, title: "Sequel" })
  restyled = Private("ann", Review { ..review, style: Style { ..english, max_lines: 3 } })
  expect broken_rule("ann", state => state.summaries.put(key, retitled)) == rule
  expect broken_rule("ann", state => state.reviews.put(key, restyled)) == rule
}

test "a file's two rows come and go together" {
  rule = "a file's two rows come and go together"
  expect broken_rule("ann", state => state.summaries.remove(("ann", "0"))) == rule
  expect broken_rule("ann", state => state.reviews.remove(("ann", "0"))) == rule
  expect broken_rule("ann", state => state.summaries.put(("ann", "1"), Private("ann", summary)))
    == rule
  expect broken_rule("ann", state => state.reviews.put(("ann", "1"), Private("ann", review)))
    == rule
}

test "a member has at most 1,000 files" {
  expect is_allowed("ann", state => for i in 1..1_000 { add_file(edit state, "ann", i) })
  expect not is_allowed("ann", state => for i in 1..1_001 { add_file(edit state, "ann", i) })
}

test "a removed member's rows are deleted, and nobody else's are" {
  var state = State {}, tx = saved_state.fake_tx("ann", Moment.epoch())
  for member in ["ann", "bo"] {
    state.leads.put((member, "en"), appointment)
    add_file(edit state, member, 0)
  }

  for number in 1..10 { add_file(edit state, "ann", number) }
  while state.remove_member(edit tx, "ann") {}
  expect state.leads.all().keys() == [("bo", "en")]
  expect state.summaries.all().keys() == [("bo", "0")]
  expect state.reviews.all().keys() == [("bo", "0")]
}
