// The spec's promises, from the saved manifests to the replies. They don't mention a trace or a
// search, so a mistake in what those are claimed to do can't hide here. Nothing calls this code.
import ./abilities { Ability }
import ./call_graph { CallGraph }
import ./engine_list { ListedMod }
import ./feature_lists { Move, have_own_names }
import ./installs
import ./manifest { ModManifest }
import ./permissions { Grant, Install, Undo, abilities_of }
import ./state { Libraries, Release, State }
import ./switches { gains }
import ./tracing { Feature }
import ./true_traces { has_true_trace, is_graph_of, leads_to }
import ./undoing { is_undone }
import ./views { ReleaseView }

pub proof fn every_shown_chain_is_real(view: ReleaseView, release: Release, libraries: Libraries) {
  require has_true_trace(release, libraries) and view.shows(release)
  claim every shown in view.requests {
    leads_to(shown.chain, shown.chain_feature, shown.ability, release.manifest, libraries)
  }
}

// However a feature can get to an ability, the player is asked for it, and told which feature.
pub proof fn no_request_is_left_out(
  view: ReleaseView,
  release: Release,
  libraries: Libraries,
  chain: [Text],
  feature: Text,
  ability: Ability,
) {
  require has_true_trace(release, libraries) and view.shows(release)
  require leads_to(chain, feature, ability, release.manifest, libraries)
  claim any shown in view.requests { shown.ability == ability and shown.needed_by.has(feature) }

  chain_makes_need(release, libraries, chain, feature, ability)
}

proof fn chain_makes_need(
  release: Release,
  libraries: Libraries,
  chain: [Text],
  name: Text,
  ability: Ability,
) {
  require has_true_trace(release, libraries)
  require leads_to(chain, name, ability, release.manifest, libraries)
  claim any feature in release.trace.features { feature.name == name }
  claim every feature in release.trace.features {
    if feature.name == name { feature.needs.has(ability) }
  }

  prove every graph: CallGraph {
    if is_graph_of(graph, release.manifest, libraries) {
      graph.reaches(chain[0], ability.function())
    }
  } by {
    prove graph.is_chain(chain)
    call_graph.chain_reaches(graph, chain)
  }
}

// The engine loads the libraries that it's told. No chain of calls through those takes a feature
// that it may start to an ability that isn't granted.
pub proof fn listed_libraries_are_safe_to_load(
  state: State,
  player: Text,
  session: Text,
  listed: ListedMod,
  loaded: ModManifest,
  feature: Feature,
  chain: [Text],
  ability: Ability,
) {
  require state.has_true_traces() and listed.is_right(state, player, session)
  require state.releases.row((listed.mod, listed.version)) is some(release)
    and identical(loaded, ModManifest { ..release.manifest, libraries: listed.libraries })
  require listed.features.has(feature)
  require leads_to(chain, feature.name, ability, loaded, state.libraries)
  claim state.install_of(player, listed.mod) is some(install) and install.allows(ability, session)

  if state.releases.row((listed.mod, listed.version)) is some(release) {
    chain_makes_need(release, state.libraries, chain, feature.name, ability)
  }
}

// Every saved update passes `carries_switches`, and any other change to an install but an undo
// passes `Switches.keeps`. So once a feature is stopped here, only the player or another version
// frees it.
pub proof fn an_update_starts_nothing_unseen(
  state: State,
  mod: Text,
  earlier: Install,
  install: Install,
  from: Release,
  to: Release,
  at: Size,
) {
  require state.carries_switches(mod, earlier, install)
  require state.releases.row((mod, earlier.version)) is some(row) and identical(row, from)
  require state.releases.row((mod, install.version)) is some(row) and identical(row, to)
  require at < to.trace.features.size

  // A grant from before the update, for any session, doesn't cover what the feature gained.
  claim every ability: Ability, session: Text? {
    if earlier.allows(ability, session)
        and gains(to.trace.features[at], ability, from.trace.features) {
      install.switches.is_held_for(at, ability)
    }
  }

  // What was off stays off, and a hold lasts while the feature needs that ability.
  claim every was, feature in from.trace.features {
    if feature.name == to.trace.features[at].name {
      (install.switches.is_off(at) or not earlier.switches.is_off(was))
        and every ability in to.trace.features[at].needs {
          install.switches.is_held_for(at, ability)
            or not earlier.switches.is_held_for(was, ability)
        }
    }
  }
}

// An undo straight after an update leaves just what the player had before it.
pub proof fn an_undo_takes_the_update_back(
  state: State,
  player: Text,
  mod: Text,
  earlier: Install,
  version: Text,
  back: Install,
) {
  require state.has_true_traces() and state.installs_follow_releases()
  require state.grants_name_open_sessions()
  require identical(state.install_of(player, mod), some(earlier))
  require version != earlier.version and state.releases.has((mod, version))
  require is_undone(state, player, mod, installs.updated(state, mod, earlier, version), back)
  claim back.version == earlier.version
  claim every grant: Grant { back.grants.has(grant) == earlier.grants.has(grant) }
  claim state.releases.row((mod, earlier.version)) is some(release)
    and every at in 0..release.trace.features.size {
      back.switches.is_off(at) == earlier.switches.is_off(at) and every ability: Ability {
        back.switches.is_held_for(at, ability) == earlier.switches.is_held_for(at, ability)
      }
    }

  updated = installs.updated(state, mod, earlier, version)
  prove every grant: Grant {
    earlier.grants.has(grant) == (updated.grants.has(grant) or updated.has_dropped(grant))
  }

  if state.releases.row((mod, earlier.version)) is some(from)
      and state.releases.row((mod, version)) is some(to)
      and updated.undo is some(undo) {
    names_differ(from, state.libraries)
    names_differ(to, state.libraries)
    switches.undo_reverses_update(
      undo,
      updated.switches,
      back.switches,
      Move { from: from.trace.features, to: to.trace.features },
      abilities_of(earlier.grants),
      abilities_of(back.grants),
    )
  }
}

// A trace's features have the names in its manifest, which are the keys of a map.
proof fn names_differ(release: Release, libraries: Libraries) {
  require has_true_trace(release, libraries)
  claim have_own_names(release.trace.features)

  names = release.manifest.features.keys()
  prove release.trace.features.map(feature => feature.name) == names
}

spec fn could_use(undo: Undo, at: Int, ability: Ability) -> Bool {
  undo.agreed.has(ability)
    and not undo.switches.is_held_for(at, ability)
    and not undo.switches.is_off(at)
}

// Whatever the player has done since the update, an undo lets nothing start behind their back.
pub proof fn an_undo_starts_nothing_unseen(
  state: State,
  player: Text,
  mod: Text,
  earlier: Install,
  undo: Undo,
  install: Install,
  from: Release,
  to: Release,
  at: Size,
) {
  require is_undone(state, player, mod, earlier, install) and identical(earlier.undo, some(undo))
  require state.releases.row((mod, earlier.version)) is some(row) and identical(row, from)
  require state.releases.row((mod, install.version)) is some(row) and identical(row, to)
  require at < to.trace.features.size

  // A feature that gets a granted ability back is held for it, unless it could use it before the
  // update, or is just as off as it was then.
  claim every ability: Ability, session: Text? {
    if install.allows(ability, session)
        and gains(to.trace.features[at], ability, from.trace.features) {
      install.switches.is_held_for(at, ability)
        or could_use(undo, at, ability)
        or (undo.agreed.has(ability) and undo.switches.is_off(at) and install.switches.is_off(at))
    }
  }

  // It adds no hold for what the feature could use.
  claim every ability: Ability {
    if could_use(undo, at, ability) and install.switches.is_held_for(at, ability) {
      earlier.switches.had_held(from.trace.features, to.trace.features[at].name, ability)
    }
  }

  // What's off stays off, and a hold lasts while the feature needs that ability.
  claim every was, feature in from.trace.features {
    if feature.name == to.trace.features[at].name {
      (install.switches.is_off(at) or not earlier.switches.is_off(was))
        and every ability in to.trace.features[at].needs {
          install.switches.is_held_for(at, ability)
            or not earlier.switches.is_held_for(was, ability)
        }
    }
  }
}

// The engine is never told to start a feature that's off or held, whatever has been granted.
pub proof fn nothing_stopped_is_listed(
  state: State,
  player: Text,
  session: Text,
  listed: ListedMod,
) {
  require state.has_true_traces() and listed.is_right(state, player, session)
  claim state.install_of(player, listed.mod) is some(install)
    and state.releases.row((listed.mod, listed.version)) is some(release)
    and every at, feature in release.trace.features {
      if install.switches.stops(at) {
        every started in listed.features { started.name != feature.name }
      }
    }
}
