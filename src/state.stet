// The stored data, and the rules that every change to it has to follow.
import server/saved_state { Tx }
import server/store
import ./manifest { Functions }

pub data Library { functions: Functions }

pub type State {
  pub libraries: store.Table<(Text, Text), Library> = store.Table(),  // by name and version
}

pub State is store.Tables

pub const database = saved_state.Database<State>.new()

// Deletes a removed member's data. What they published stays, since others depend on it.
pub fn State.remove_member(edit self, edit _tx: Tx, _member_id: Str) {
  State { libraries: _ } = self  // A new table won't compile until it's listed here.
}

pub State is saved_state.Stored {
  keeps_members = true

  fn rules(before: State, after: State, edit tx: Tx) {
    State { libraries } = after  // A new table won't compile until it's listed here.

    versions_are_fixed = libraries.all_old_rows(before.libraries, _ => false)
    kept_versions = tx.keeps_rule("a published version never changes", versions_are_fixed)
    proved require kept_versions
  }
}
