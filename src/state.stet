// The stored data. state/rules.stet lists the rules that every change to it has to follow.
part state/asked, state/catalog_rules, state/catalog_totals, state/install_rules
part state/rules, state/valid_states

import bitset { BitSet }
import settings
import server/private_rows { Private, Reader }
import server/saved_state { Tx }
import server/store
import ./abilities { Ability }
import ./feature_lists { Move }
import ./manifest { Functions, ModManifest, PackageName, Version }
import ./permissions { Grant, Install, Scope, abilities_of }
import ./quotas { CatalogLimit }
import ./tracing { Feature, Trace }
import ./true_traces { has_true_trace }

pub data Library { functions: Functions }

// One version of a mod. Its libraries' versions never change, so its trace is never out of date.
pub data Release { manifest: ModManifest, trace: Trace }

// Both are by name and version.
pub type Libraries = store.Table<(Text, Text), Library, store.InMemory, LibraryTotal>
pub type Releases = store.Table<(Text, Text), Release, store.InMemory, ReleaseTotal>

// One run of a player's game.
pub data Session { started_at: Moment }

pub type State {
  // Mods and libraries share one set of names.
  pub authors: store.Table<Text, Text> = store.Table(),         // a member's id, by package name
  pub published_bytes: store.Table<Text, Int> = store.Table(),  // for the quota, by author
  pub libraries: Libraries = store.Table(),
  pub releases: Releases = store.Table(),
  pub installs: store.Table<(Text, Text), Private<Install>> = store.Table(),  // by player and mod
  pub sessions: store.Table<(Text, Text), Private<Session>> = store.Table(),  // by player and id
  consents: LastAsked<Consent> = store.Table(),
  switch_ons: LastAsked<SwitchOn> = store.Table(),
}

pub State is store.Tables

pub fn State.new() -> State { State {} }

pub const database = saved_state.Database<State>.new()

// The abilities that a mod's version asks for, or none if it isn't published.
pub fn State.requested_by(self, mod: Str, version: Str) -> List<Ability>? {
  @releases.read((mod, version), release => release.trace.requests.map(request => request.ability))
}

// Calls `look` with the features of a version that's known to be published. They aren't copied,
// since they may have very many starts.
pub inline fn State.read_features<R: Owned>(
  self,
  mod: Str,
  version: Str,
  look: fn([Feature]) -> R,
) -> R {
  found = @releases.read((mod, version), release => look(release.trace.features))
  found else panic("a version stays published")
}

// The same, for the two versions of an update or an undo.
pub inline fn State.read_move<R: Owned>(
  self,
  mod: Str,
  from_version: Str,
  to_version: Str,
  look: fn(Move) -> R,
) -> R {
  @read_features(mod, from_version, from => {
    @read_features(mod, to_version, to => look(Move { from, to }))
  })
}

pub fn State.libraries_of(self, mod: Str, install: Install) -> Frozen<Map<PackageName, Version>> {
  libraries = @releases.read((mod, install.version), release => release.manifest.libraries)
  libraries else panic("an installed version stays published")
}

pub fn State.is_open(self, player: Text, scope: Scope) -> Bool {
  match scope {
    :for_good => true
    :session(id) => @sessions.has((player, id))
  }
}

// Deletes a removed member's data. What they published stays, since others depend on it. So do
// their names, or a stranger could publish an update that inherits players' grants.
pub fn State.remove_member(edit self, edit tx: Tx, _member_id: Str) {
  // A new table won't compile until it's listed here.
  State {
    authors: _,
    published_bytes: _,
    libraries: _,
    releases: _,
    installs: _,
    sessions: _,
    consents: _,
    switch_ons: _,
  } = self

  @consents.remove(tx.user_id)
  @switch_ons.remove(tx.user_id)
  @published_bytes.remove(tx.user_id)
  _ = @installs.remove_range(:under(tx.user_id))
  _ = @sessions.remove_range(:under(tx.user_id))
}
