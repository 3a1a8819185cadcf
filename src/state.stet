// The stored data, and the rules that every change to it follows.
import server/private_rows { Private }
import server/saved_state { Tx }
import server/store
import ./repair { Outcome, Report }
import ./source { Format }
import ./style { Style }

pub const admin_role = 1

pub data Appointment { since: Moment }

// A submitted file has two rows: a small one for lists, and a large one that stays on disk.
pub data Summary { title: Text, language: Text, submitted_at: Moment, outcome: Outcome }
pub data Review { style: Style, report: Report, download: Download? = none }

// The repaired file, if one was sent as SRT or WebVTT.
pub data Download { format: Format, text: Text }

// In a key, a language is its tag in lower case.
pub type State {
  pub styles: store.Table<Text, Style> = store.Table(),               // by language
  pub leads: store.Table<(Text, Text), Appointment> = store.Table(),  // by member and language

  // These are by member and file id.
  pub summaries: store.Table<(Text, Text), Private<Summary>> = store.Table(),
  pub reviews: store.Table<(Text, Text), Private<Review>, store.OnDisk> = store.Table(),
}

pub State is store.Tables

pub const database = saved_state.Database<State>.new()

// Deletes some of a removed member's rows, and returns whether there are more. The library calls it
// as that member. A style belongs to its language, so it outlasts the lead who wrote it.
pub fn State.remove_member(edit self, edit tx: Tx, _member_id: Str) -> Bool {
  // A new table won't compile until it's listed here.
  State { styles: _, leads: _, summaries: _, reviews: _ } = self
  _ = @leads.remove_range(:under(tx.user_id))

  // Removing a review reads it into memory, and it may be many megabytes, so take a few at a time.
  for key in @summaries.all().under(tx.user_id).limit(3).keys() { @remove_file(key) }
  @summaries.count_under(tx.user_id) > 0
}

pub fn State.remove_file(edit self, key: (Text, Text)) {
  @summaries.remove(key)
  @reviews.remove(key)
}

pub State is saved_state.Stored {
  keeps_members = true

  fn rules(before: State, after: State, edit tx: Tx) {
    // A new table won't compile until it's listed here.
    State { styles, leads, summaries, reviews } = after
    is_admin = tx.role >= admin_role

    styled_by_leads = styles.all_changes(before.styles, (language, _, _) => {
      is_admin or before.leads.has((tx.user_id, language))
    })

    kept_styled_by_leads =
      tx.keeps_rule("only a language's lead or an admin changes its style", styled_by_leads)
    proved require kept_styled_by_leads

    appointed_by_admins = leads.all_changes(before.leads, ((member, _), _, appointment) => {
      is_admin or (appointment is none and member == tx.user_id)
    })

    kept_appointed_by_admins =
      tx.keeps_rule("only an admin appoints a lead, or dismisses someone else", appointed_by_admins)
    proved require kept_appointed_by_admins

    own_summaries = summaries.all_changes(
      before.summaries,
      ((member, _), _, row) => is_own(member, row, tx.user_id),
    )
    own_reviews =
      reviews.all_changes(before.reviews, ((member, _), _, row) => is_own(member, row, tx.user_id))
    kept_own_files =
      tx.keeps_rule("a member changes only their own files", own_summaries and own_reviews)
    proved require kept_own_files

    // So a report keeps the style that it was made with.
    summaries_unedited =
      summaries.all_changes(before.summaries, (_, was, now) => was is none or now is none)
    reviews_unedited =
      reviews.all_changes(before.reviews, (_, was, now) => was is none or now is none)
    kept_files_unedited =
      tx.keeps_rule("a stored file is never edited", summaries_unedited and reviews_unedited)
    proved require kept_files_unedited

    summaries_paired =
      summaries.all_changes(before.summaries, (key, _, row) => reviews.has(key) != (row is none))
    reviews_paired =
      reviews.all_changes(before.reviews, (key, _, row) => summaries.has(key) != (row is none))
    kept_files_whole =
      tx.keeps_rule("a file's two rows come and go together", summaries_paired and reviews_paired)
    proved require kept_files_whole

    // A request may break this rule, and then gets 409.
    tx.guard_rule(
      "a member has at most 1,000 files",
      summaries.count_under(tx.user_id) <= 1_000,
      message: "You have too many files. Delete some first.",
    )
  }
}

// Whether a row is under the user's key and, unless it's being removed, readable by them.
fn is_own<T>(member_in_key: Str, row: Private<T>?, user_id: Str) -> Bool {
  member_in_key == user_id and (row is none or row?.owner == user_id)
}
