// The stored data, and the rules that every change to it has to follow.
import server/saved_state { Tx }
import server/store
import ./manifest { Functions, ModManifest }
import ./tracing { Trace }

pub data Library { functions: Functions }

// One version of a mod. Its libraries' versions never change, so its trace is never out of date.
pub data Release { manifest: ModManifest, trace: Trace }

pub type State {
  // Mods and libraries share one set of names.
  pub authors: store.Table<Text, Text> = store.Table(),  // a member's id, by package name
  pub libraries: store.Table<(Text, Text), Library> = store.Table(),  // by name and version
  pub releases: store.Table<(Text, Text), Release> = store.Table(),  // by name and version
}

pub State is store.Tables

pub const database = saved_state.Database<State>.new()

// Deletes a removed member's data. What they published stays, since others depend on it. So do
// their names, or a stranger could publish an update that inherits players' grants.
pub fn State.remove_member(edit self, edit _tx: Tx, _member_id: Str) {
  // A new table won't compile until it's listed here.
  State { authors: _, libraries: _, releases: _ } = self
}

pub State is saved_state.Stored {
  keeps_members = true

  fn rules(before: State, after: State, edit tx: Tx) {
    // A new table won't compile until it's listed here.
    State { authors, libraries, releases } = after

    versions_are_fixed = libraries.all_old_rows(before.libraries, _ => false)
      and releases.all_old_rows(before.releases, _ => false)
    kept_versions = tx.keeps_rule("a published version never changes", versions_are_fixed)
    proved require kept_versions

    names_are_kept = authors.all_changes(before.authors, (_, old_author, author) => {
      old_author is none and author == tx.user_id
    })

    kept_names = tx.keeps_rule("a name stays with whoever first published it", names_are_kept)
    proved require kept_names

    is_by_author = libraries.all_changes(
      before.libraries,
      (key, _, _) => authors.get(key.0) == tx.user_id,
    ) and releases.all_changes(before.releases, (key, _, _) => authors.get(key.0) == tx.user_id)
    kept_authors = tx.keeps_rule("only a name's author publishes under it", is_by_author)
    proved require kept_authors
  }
}
