// What `State.rules` asks of a change to a player's installs and sessions.
part of state

// An install that a change saves, and the one that it replaces. A first install replaces none.
data Saved { player: read Text, mod: read Text, earlier: read Install?, install: read Install }

inline fn Change.all_saved(self, rule: fn(Saved) -> Bool) -> Bool {
  @after.installs.all_changes(@before.installs, ((player, mod), old_row, row) => {
    install = row?.read(@reader) else return true
    rule(Saved { player, mod, earlier: old_row?.read(@reader), install })
  })
}

// ## Grants

// A change that installs a version asks for just what that version does, and adds no grant, apart
// from those that an undo brings back.
fn Change.follows_requests(self) -> Bool {
  @all_saved(saved => {
    Saved { mod, install, .. } = saved
    if saved.earlier is some(earlier) and earlier.version == install.version {
      return install.requested == earlier.requested
    }

    @after.requested_by(mod, install.version) == install.requested
      and install.grants.all(grant => saved.had(grant) or saved.brings_back(grant))
  })
}

fn Change.has_consent(self) -> Bool {
  @all_saved(saved => saved.new_grants().all(grant => {
    asked_between(@before.consents, @after.consents, saved.player)
        == Consent { mod: saved.mod, version: saved.install.version, grant }
      or saved.brings_back(grant)
  }))
}

fn Change.grants_in_open_sessions(self) -> Bool {
  @all_saved(saved => saved.new_grants().all(grant => @after.is_open(saved.player, grant.scope)))
}

fn Change.ends_grants_with_sessions(self) -> Bool {
  @after.sessions.all_changes(@before.sessions, ((_, id), _, row) => {
    row is not none or not @after.has_grant_for(@reader, id)
  })
}

fn Saved.had(self, grant: Grant) -> Bool { @earlier is some(earlier) and earlier.grants.has(grant) }

fn Saved.new_grants(self) -> List<Grant> { @install.grants.filter(grant => not @had(grant)) }

// Whether the change is an undo, and the player had that grant until the update dropped it.
fn Saved.brings_back(self, grant: Grant) -> Bool {
  @earlier is some(earlier) and @install.undoes(earlier) and earlier.has_dropped(grant)
}

fn State.has_grant_for(self, reader: Reader, session: Text) -> Bool {
  @installs.keys_in(:under(reader.owner)).any(key => {
    @installs.get(key)?.read(reader) is some(install)
      and install.grants.any(grant => grant.scope == :session(session))
  })
}

// ## Switches and undos

fn Change.keeps_switches(self) -> Bool {
  @all_saved(saved => {
    earlier = saved.earlier else return true

    // Ending a session may save 1,000 installs, so those with the same switches pass quickly.
    saved.install.version != earlier.version
      or saved.install.switches == earlier.switches
      or @frees_only_as_asked(saved, earlier)
  })
}

fn Change.frees_only_as_asked(self, saved: Saved, earlier: Install) -> Bool {
  Saved { mod, install, .. } = saved
  switched_on = @switched_on(saved)
  count =
    @after.releases.read((mod, install.version), it => it.trace.features.size) else return false
  every at in 0..count {
    install.switches.keeps(earlier.switches, at) or switched_on.has(at)
  }
}

// The features of that install that this very change was asked to switch on.
fn Change.switched_on(self, saved: Saved) -> BitSet {
  asked =
    asked_between(@before.switch_ons, @after.switch_ons, saved.player) else return BitSet.new()
  is_for_it = asked.mod == saved.mod and asked.version == saved.install.version
  if is_for_it { asked.features } else { BitSet.new() }
}

fn Change.carries_switches(self) -> Bool {
  @all_saved(saved => {
    Saved { mod, install, .. } = saved
    earlier = saved.earlier else return true
    install.version == earlier.version
      or install.undoes(earlier)
      or @after.carries_switches(mod, earlier, install)
  })
}

fn Change.restores_switches(self) -> Bool {
  @all_saved(saved => {
    Saved { mod, install, .. } = saved
    earlier = saved.earlier else return true
    not install.undoes(earlier) or @after.restores_switches(mod, earlier, install)
  })
}

fn Change.leaves_true_undos(self) -> Bool {
  @all_saved(saved => {
    install = saved.install
    earlier = saved.earlier else return install.undo is none
    if install.version == earlier.version { return install.keeps_undo(earlier) }
    install.undoes(earlier) or install.undo == earlier.undo_for(install.requested)
  })
}

pub fn State.carries_switches(self, mod: Str, earlier: Install, install: Install) -> Bool {
  claim if result {
    @releases.row((mod, earlier.version)) is some(from)
      and @releases.row((mod, install.version)) is some(to)
      and earlier.switches.updates_to(
        install.switches,
        Move { from: from.trace.features, to: to.trace.features },
        abilities_of(earlier.grants),
      )
  }

  @releases.has((mod, earlier.version))
    and @releases.has((mod, install.version))
    and @read_move(mod, earlier.version, install.version, it => install.follows_update(earlier, it))
}

pub spec fn State.has_undone_switches(self, mod: Str, earlier: Install, install: Install) -> Bool {
  earlier.undo is some(undo)
    and @releases.row((mod, earlier.version)) is some(from)
    and @releases.row((mod, install.version)) is some(to)
    and earlier.switches.undoes_to(
      install.switches,
      undo,
      Move { from: from.trace.features, to: to.trace.features },
      abilities_of(install.grants),
    )
}

fn State.restores_switches(self, mod: Str, earlier: Install, install: Install) -> Bool {
  claim if result { @has_undone_switches(mod, earlier, install) }

  @releases.has((mod, earlier.version))
    and @releases.has((mod, install.version))
    and @read_move(mod, earlier.version, install.version, it => install.follows_undo(earlier, it))
}
