// The stored data, and the rules that every change to it follows.
import server/saved_state { Tx }
import server/store
import ./style { Style }

pub const admin_role = 1

pub type State {
  // By language tag, in lower case. Every member may read these.
  pub styles: store.Table<Text, Style> = store.Table(),
}

pub State is store.Tables

pub const database = saved_state.Database<State>.new()

pub State is saved_state.Stored {
  keeps_members = true

  fn rules(before: State, after: State, edit tx: Tx) {
    State { styles } = after  // A new table won't compile until it's listed here.

    only_admins = styles.all_changes(before.styles, (_, _, _) => tx.role >= admin_role)
    tx.guard_rule("only an admin changes a style", only_admins)
  }
}
