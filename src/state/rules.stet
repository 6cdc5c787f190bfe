// The rules that every change to the stored data has to follow. Each is checked on every write, and
// it's proved that no route breaks it. The other parts of this module say what each one means.
part of state

// One write. `reader` opens the rows of the member who makes it, and no others.
data Change { before: read State, after: read State, reader: Reader }

pub State is saved_state.Stored {
  keeps_members = true

  fn rules(before: State, after: State, edit tx: Tx) {
    change = Change { before, after, reader: private_rows.read_as(tx.user_id) }

    kept_versions = tx.keeps_rule("a published version never changes", change.keeps_versions())
    proved require kept_versions

    kept_names = tx.keeps_rule("a name stays with whoever first published it", change.keeps_names())
    proved require kept_names

    kept_authors = tx.keeps_rule("only a name's author publishes under it", change.is_by_author())
    proved require kept_authors

    kept_keys =
      tx.keeps_rule("a mod is saved under its own name and version", change.files_mods_rightly())
    proved require kept_keys

    kept_limit =
      tx.keeps_rule("publishing never takes the catalog over its limit", change.fits_catalog())
    proved require kept_limit

    kept_own_rows = tx.keeps_rule("members change only their own rows", change.is_to_own_rows())
    proved require kept_own_rows

    kept_grants =
      tx.keeps_rule("a version's requests come before its grants", change.follows_requests())
    proved require kept_grants

    kept_consent =
      tx.keeps_rule("a grant is only added with the player's consent", change.has_consent())
    proved require kept_consent

    kept_stopped = tx.keeps_rule(
      "what's off or held stays so until the player switches it on",
      change.keeps_switches(),
    )
    proved require kept_stopped

    kept_switches = tx.keeps_rule(
      "an update keeps the switches, and holds what gains a granted ability",
      change.carries_switches(),
    )
    proved require kept_switches

    kept_restores = tx.keeps_rule(
      "an undo restores the switches, and holds what gets an ability back without consent",
      change.restores_switches(),
    )
    proved require kept_restores

    kept_undos =
      tx.keeps_rule("an install remembers its last update truly", change.leaves_true_undos())
    proved require kept_undos

    // A session's grant can be stranded by saving the grant, or by removing the session.
    kept_open =
      tx.keeps_rule("a grant is only given for an open session", change.grants_in_open_sessions())
    proved require kept_open

    kept_ends = tx.keeps_rule("a session's grants end with it", change.ends_grants_with_sessions())
    proved require kept_ends

    if not tx.skips_proof {
      proved require if before.grants_name_open_sessions() { after.grants_name_open_sessions() }
      proved require if before.installs_follow_releases() { after.installs_follow_releases() }
      proved require if before.has_true_traces() { after.has_true_traces() }
    }
  }
}

fn Change.member(self) -> Str { @reader.owner }

fn Change.is_to_own_rows(self) -> Bool {
  // A new table won't compile until it's listed here. The first three have the catalog's rules.
  State {
    authors: _,
    libraries: _,
    releases: _,
    published_bytes,
    installs,
    sessions,
    consents,
    switch_ons,
  } = @after

  installs.all_changes(@before.installs, (key, _, row) => is_own(key, row, @member()))
    and sessions.all_changes(@before.sessions, (key, _, row) => is_own(key, row, @member()))
    and published_bytes.all_changes(@before.published_bytes, (id, _, _) => id == @member())
    and consents.all_changes(@before.consents, (id, _, _) => id == @member())
    and switch_ons.all_changes(@before.switch_ons, (id, _, _) => id == @member())
}

fn is_own<T>(key: (Text, Text), row: Private<T>?, player: Str) -> Bool {
  key.0 == player and (row is none or row?.owner == player)
}
