// The stored data, and the rules that every change to it follows.
import server/saved_state { Tx }
import server/store
import ./style { Style }

pub const admin_role = 1

pub data Appointment { since: Moment }

// In a key, a language is its tag in lower case.
pub type State {
  pub styles: store.Table<Text, Style> = store.Table(),               // by language
  pub leads: store.Table<(Text, Text), Appointment> = store.Table(),  // by member and language
}

pub State is store.Tables

pub const database = saved_state.Database<State>.new()

// Deletes a removed member's rows. The library calls it as that member. A style belongs to its
// language, so it outlasts the lead who wrote it.
pub fn State.remove_member(edit self, edit tx: Tx, _member_id: Str) {
  State { styles: _, leads: _ } = self  // A new table won't compile until it's listed here.
  _ = @leads.remove_range(:under(tx.user_id))
}

pub State is saved_state.Stored {
  keeps_members = true

  fn rules(before: State, after: State, edit tx: Tx) {
    State { styles, leads } = after  // A new table won't compile until it's listed here.
    is_admin = tx.role >= admin_role

    styled_by_leads = styles.all_changes(before.styles, (language, _, _) => {
      is_admin or before.leads.has((tx.user_id, language))
    })

    kept_styled_by_leads =
      tx.keeps_rule("only a language's lead or an admin changes its style", styled_by_leads)
    proved require kept_styled_by_leads

    appointed_by_admins = leads.all_changes(before.leads, ((member, _), _, appointment) => {
      is_admin or (appointment is none and member == tx.user_id)
    })

    kept_appointed_by_admins =
      tx.keeps_rule("only an admin appoints a lead, or dismisses someone else", appointed_by_admins)
    proved require kept_appointed_by_admins
  }
}
