// The stored data, and the rules that every change to it has to follow.
part state/asked, state/catalog_totals, state/valid_states

import bitset { BitSet }
import settings
import server/private_rows { Private, Reader }
import server/saved_state { Tx }
import server/store
import ./abilities { Ability }
import ./manifest { Functions, ModManifest, PackageName, Version }
import ./permissions { Grant, Install, Scope, abilities_of }
import ./quotas { CatalogLimit }
import ./tracing { Feature, Trace }
import ./true_traces { has_true_trace }

pub data Library { functions: Functions }

// One version of a mod. Its libraries' versions never change, so its trace is never out of date.
pub data Release { manifest: ModManifest, trace: Trace }

// Both are by name and version.
pub type Libraries = store.Table<(Text, Text), Library, store.InMemory, LibraryTotal>
pub type Releases = store.Table<(Text, Text), Release, store.InMemory, ReleaseTotal>

// One run of a player's game.
pub data Session { started_at: Moment }

pub type State {
  // Mods and libraries share one set of names.
  pub authors: store.Table<Text, Text> = store.Table(),         // a member's id, by package name
  pub published_bytes: store.Table<Text, Int> = store.Table(),  // for the quota, by author
  pub libraries: Libraries = store.Table(),
  pub releases: Releases = store.Table(),
  pub installs: store.Table<(Text, Text), Private<Install>> = store.Table(),  // by player and mod
  pub sessions: store.Table<(Text, Text), Private<Session>> = store.Table(),  // by player and id
  consents: LastAsked<Consent> = store.Table(),
  switch_ons: LastAsked<SwitchOn> = store.Table(),
}

pub State is store.Tables

pub fn State.new() -> State { State {} }

pub const database = saved_state.Database<State>.new()

// The abilities that a mod's version asks for, or none if it isn't published.
pub fn State.requested_by(self, mod: Str, version: Str) -> List<Ability>? {
  @releases.read((mod, version), release => release.trace.requests.map(request => request.ability))
}

// Calls `look` with the features of a version that's known to be published. They aren't copied,
// since they may have very many starts.
pub inline fn State.read_features<R: Owned>(
  self,
  mod: Str,
  version: Str,
  look: fn([Feature]) -> R,
) -> R {
  found = @releases.read((mod, version), release => look(release.trace.features))
  found else panic("a version stays published")
}

pub fn State.libraries_of(self, mod: Str, install: Install) -> Frozen<Map<PackageName, Version>> {
  libraries = @releases.read((mod, install.version), release => release.manifest.libraries)
  libraries else panic("an installed version stays published")
}

// Deletes a removed member's data. What they published stays, since others depend on it. So do
// their names, or a stranger could publish an update that inherits players' grants.
pub fn State.remove_member(edit self, edit tx: Tx, _member_id: Str) {
  // A new table won't compile until it's listed here.
  State {
    authors: _,
    published_bytes: _,
    libraries: _,
    releases: _,
    installs: _,
    sessions: _,
    consents: _,
    switch_ons: _,
  } = self

  @consents.remove(tx.user_id)
  @switch_ons.remove(tx.user_id)
  @published_bytes.remove(tx.user_id)
  _ = @installs.remove_range(:under(tx.user_id))
  _ = @sessions.remove_range(:under(tx.user_id))
}

pub State is saved_state.Stored {
  keeps_members = true

  fn rules(before: State, after: State, edit tx: Tx) {
    // A new table won't compile until it's listed here.
    State {
      authors,
      published_bytes,
      libraries,
      releases,
      installs,
      sessions,
      consents,
      switch_ons,
    } = after

    versions_are_fixed = libraries.all_old_rows(before.libraries, _ => false)
      and releases.all_old_rows(before.releases, _ => false)
    kept_versions = tx.keeps_rule("a published version never changes", versions_are_fixed)
    proved require kept_versions

    names_are_kept = authors.all_changes(before.authors, (_, old_author, author) => {
      old_author is none and author == tx.user_id
    })

    kept_names = tx.keeps_rule("a name stays with whoever first published it", names_are_kept)
    proved require kept_names

    is_by_author = libraries.all_changes(
      before.libraries,
      (key, _, _) => authors.get(key.0) == tx.user_id,
    ) and releases.all_changes(before.releases, (key, _, _) => authors.get(key.0) == tx.user_id)
    kept_authors = tx.keeps_rule("only a name's author publishes under it", is_by_author)
    proved require kept_authors

    are_filed_rightly = releases.all_changes(before.releases, ((name, version), _, row) => {
      release = row else return true
      release.manifest.name == name and release.manifest.version == version
    })

    kept_keys = tx.keeps_rule("a mod is saved under its own name and version", are_filed_rightly)
    proved require kept_keys

    // The catalog may already be over a limit that was lowered, and other changes have to go on.
    publishes_nothing = libraries.all_changes(before.libraries, (_, _, _) => false)
      and releases.all_changes(before.releases, (_, _, _) => false)
    catalog_fits =
      publishes_nothing or after.catalog_bytes() <= settings.Given<CatalogLimit>.get().bytes
    kept_limit = tx.keeps_rule("publishing never takes the catalog over its limit", catalog_fits)
    proved require kept_limit

    are_own_rows = installs.all_changes(
      before.installs,
      (key, _, row) => is_own(key, row, tx.user_id),
    )
      and sessions.all_changes(before.sessions, (key, _, row) => is_own(key, row, tx.user_id))
      and published_bytes.all_changes(before.published_bytes, (id, _, _) => id == tx.user_id)
      and consents.all_changes(before.consents, (id, _, _) => id == tx.user_id)
      and switch_ons.all_changes(before.switch_ons, (id, _, _) => id == tx.user_id)
    kept_own_rows = tx.keeps_rule("members change only their own rows", are_own_rows)
    proved require kept_own_rows

    reader = private_rows.read_as(tx.user_id)
    grants_follow_requests = installs.all_changes(before.installs, ((_, mod), old_row, row) => {
      install = row?.read(reader) else return true
      after.may_follow(mod, old_row?.read(reader), install)
    })

    kept_grants =
      tx.keeps_rule("a version's requests come before its grants", grants_follow_requests)
    proved require kept_grants

    have_consent = installs.all_changes(before.installs, ((player, mod), old_row, row) => {
      install = row?.read(reader) else return true
      new_grants(old_row?.read(reader), install).all(grant => {
        asked_between(before.consents, consents, player)
            == Consent { mod, version: install.version, grant }
          or comes_back(grant, old_row?.read(reader), install)
      })
    })

    kept_consent = tx.keeps_rule("a grant is only added with the player's consent", have_consent)
    proved require kept_consent

    stay_stopped = installs.all_changes(before.installs, ((player, mod), old_row, row) => {
      earlier = old_row?.read(reader) else return true
      install = row?.read(reader) else return true
      install.version != earlier.version
        or after.keeps_switches(before, player, mod, earlier, install)
    })

    kept_stopped =
      tx.keeps_rule("what's off or held stays so until the player switches it on", stay_stopped)
    proved require kept_stopped

    carry_switches = installs.all_changes(before.installs, ((_, mod), old_row, row) => {
      earlier = old_row?.read(reader) else return true
      install = row?.read(reader) else return true
      install.version == earlier.version
        or install.undoes(earlier)
        or after.carries_switches(mod, earlier, install)
    })

    kept_switches = tx.keeps_rule(
      "an update keeps the switches, and holds what gains a granted ability",
      carry_switches,
    )
    proved require kept_switches

    restore_switches = installs.all_changes(before.installs, ((_, mod), old_row, row) => {
      earlier = old_row?.read(reader) else return true
      install = row?.read(reader) else return true
      not install.undoes(earlier) or after.restores_switches(mod, earlier, install)
    })

    kept_restores = tx.keeps_rule(
      "an undo restores the switches, and holds what gets an ability back without consent",
      restore_switches,
    )
    proved require kept_restores

    have_true_undos = installs.all_changes(before.installs, (_, old_row, row) => {
      install = row?.read(reader) else return true
      earlier = old_row?.read(reader) else return install.undo is none
      if install.version == earlier.version { return install.keeps_undo(earlier) }
      install.undoes(earlier) or install.undo == earlier.undo_for(install.requested)
    })

    kept_undos = tx.keeps_rule("an install remembers its last update truly", have_true_undos)
    proved require kept_undos

    // A session's grant can be stranded by saving the grant, or by removing the session.
    name_open_sessions = installs.all_changes(before.installs, ((player, _), old_row, row) => {
      new_grants(old_row?.read(reader), row?.read(reader))
        .all(grant => after.is_open(player, grant.scope))
    })

    kept_open = tx.keeps_rule("a grant is only given for an open session", name_open_sessions)
    proved require kept_open

    leave_no_grants = sessions.all_changes(before.sessions, ((_, id), _, row) => {
      row is not none or not after.has_grant_for(reader, id)
    })

    kept_ends = tx.keeps_rule("a session's grants end with it", leave_no_grants)
    proved require kept_ends

    if not tx.skips_proof {
      proved require if before.grants_name_open_sessions() { after.grants_name_open_sessions() }
      proved require if before.installs_follow_releases() { after.installs_follow_releases() }
      proved require if before.has_true_traces() { after.has_true_traces() }
    }
  }
}

fn new_grants(earlier: Install?, now: Install?) -> List<Grant> {
  install = now else return []
  install.grants.filter(grant => not (earlier is some(held) and held.grants.has(grant)))
}

// Whether the change is an undo, and the player had that grant until the update dropped it.
fn comes_back(grant: Grant, earlier: Install?, install: Install) -> Bool {
  earlier is some(updated) and install.undoes(updated) and updated.has_dropped(grant)
}

fn State.keeps_switches(
  self,
  before: State,
  player: Text,
  mod: Text,
  earlier: Install,
  install: Install,
) -> Bool {
  // Ending a session may save 1,000 installs, so those with the same switches pass quickly.
  if install.switches == earlier.switches { return true }
  switched_on = @switched_on_since(before, player, mod, install.version)
  count = @releases.read((mod, install.version), it => it.trace.features.size) else return false
  every at in 0..count {
    install.switches.keeps(earlier.switches, at) or switched_on.has(at)
  }
}

// The features of that version that this very change was asked to switch on.
fn State.switched_on_since(self, before: State, player: Text, mod: Text, version: Text) -> BitSet {
  asked = asked_between(before.switch_ons, @switch_ons, player) else return BitSet.new()
  if asked.mod == mod and asked.version == version { asked.features } else { BitSet.new() }
}

pub fn State.carries_switches(self, mod: Str, earlier: Install, install: Install) -> Bool {
  claim if result {
    @releases.row((mod, earlier.version)) is some(from)
      and @releases.row((mod, install.version)) is some(to)
      and earlier.switches.updates_to(
        install.switches,
        from.trace.features,
        to.trace.features,
        earlier.grants.map(grant => grant.ability),
      )
  }

  @releases.has((mod, earlier.version))
    and @releases.has((mod, install.version))
    and @read_features(mod, earlier.version, from => {
      @read_features(mod, install.version, to => install.follows_update(earlier, from, to))
    })
}

pub spec fn State.has_undone_switches(self, mod: Str, updated: Install, install: Install) -> Bool {
  updated.undo is some(undo)
    and @releases.row((mod, updated.version)) is some(later)
    and @releases.row((mod, install.version)) is some(release)
    and updated.switches.undoes_to(
      install.switches,
      undo.switches,
      later.trace.features,
      release.trace.features,
      abilities_of(install.grants),
      undo.agreed,
    )
}

fn State.restores_switches(self, mod: Str, updated: Install, install: Install) -> Bool {
  claim if result { @has_undone_switches(mod, updated, install) }

  undo = updated.undo else return false
  @releases.has((mod, updated.version))
    and @releases.has((mod, install.version))
    and @read_features(mod, updated.version, later => {
      @read_features(mod, install.version, to => install.follows_undo(updated, undo, later, to))
    })
}

pub fn State.is_open(self, player: Text, scope: Scope) -> Bool {
  match scope {
    :for_good => true
    :session(id) => @sessions.has((player, id))
  }
}

fn State.has_grant_for(self, reader: Reader, session: Text) -> Bool {
  @installs.keys_in(:under(reader.owner)).any(key => {
    @installs.get(key)?.read(reader) is some(install)
      and install.grants.any(grant => grant.scope == :session(session))
  })
}

fn is_own<T>(key: (Text, Text), row: Private<T>?, player: Str) -> Bool {
  key.0 == player and (row is none or row?.owner == player)
}

// A change that installs a version asks for just what that version does, and adds no grant, apart
// from those that an undo brings back.
fn State.may_follow(self, mod: Str, earlier: Install?, install: Install) -> Bool {
  if earlier is some(same) and same.version == install.version {
    return install.requested == same.requested
  }

  @requested_by(mod, install.version) == install.requested and install.grants.all(grant => {
    (earlier is some(held) and held.grants.has(grant)) or comes_back(grant, earlier, install)
  })
}
