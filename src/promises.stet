// The spec's promises, from the saved manifests to the replies. They don't mention a trace or a
// search, so a mistake in what those are claimed to do can't hide here. Nothing calls this code.
import ./abilities { Ability }
import ./call_graph { CallGraph }
import ./manifest { ModManifest, names_one_of }
import ./sessions { EnabledMod }
import ./state { Libraries, Release, State }
import ./tracing { Feature }
import ./true_traces { has_true_trace, is_graph_of, lists_call }
import ./views { ReleaseView }

// Whether the manifests list each call in `chain`, from a start of `feature` to the ability.
spec fn leads_to(
  chain: [Text],
  feature: Text,
  ability: Ability,
  mod: ModManifest,
  libraries: Libraries,
) -> Bool {
  chain.size > 0
    and mod.features.get(feature) is some(starts)
    and names_one_of(chain[0], mod.name, starts)
    and (every i in 1..chain.size { lists_call(mod, libraries, chain[i - 1], chain[i]) })
    and chain[chain.size - 1] == ability.function()
}

pub proof fn every_shown_chain_is_real(view: ReleaseView, release: Release, libraries: Libraries) {
  require has_true_trace(release, libraries) and view.shows(release)
  claim every shown in view.requests {
    leads_to(shown.chain, shown.chain_feature, shown.ability, release.manifest, libraries)
  }
}

// However a feature can get to an ability, the player is asked for it, and told which feature.
pub proof fn no_request_is_left_out(
  view: ReleaseView,
  release: Release,
  libraries: Libraries,
  chain: [Text],
  feature: Text,
  ability: Ability,
) {
  require has_true_trace(release, libraries) and view.shows(release)
  require leads_to(chain, feature, ability, release.manifest, libraries)
  claim any shown in view.requests { shown.ability == ability and shown.needed_by.has(feature) }

  chain_makes_need(release, libraries, chain, feature, ability)
}

proof fn chain_makes_need(
  release: Release,
  libraries: Libraries,
  chain: [Text],
  name: Text,
  ability: Ability,
) {
  require has_true_trace(release, libraries)
  require leads_to(chain, name, ability, release.manifest, libraries)
  claim any feature in release.trace.features { feature.name == name }
  claim every feature in release.trace.features {
    if feature.name == name { feature.needs.has(ability) }
  }

  prove every graph: CallGraph {
    if is_graph_of(graph, release.manifest, libraries) {
      graph.reaches(chain[0], ability.function())
    }
  } by {
    prove graph.is_chain(chain)
    call_graph.chain_reaches(graph, chain)
  }
}

// The engine loads the libraries that it's told. No chain of calls through those takes a feature
// that it may start to an ability that isn't granted.
pub proof fn listed_libraries_are_safe_to_load(
  state: State,
  player: Text,
  session: Text,
  listed: EnabledMod,
  loaded: ModManifest,
  feature: Feature,
  chain: [Text],
  ability: Ability,
) {
  require state.has_true_traces() and listed.is_right(state, player, session)
  require state.releases.row((listed.mod, listed.version)) is some(release)
    and identical(loaded, ModManifest { ..release.manifest, libraries: listed.libraries })
  require listed.features.has(feature)
  require leads_to(chain, feature.name, ability, loaded, state.libraries)
  claim state.install_of(player, listed.mod) is some(install) and install.allows(ability, session)

  if state.releases.row((listed.mod, listed.version)) is some(release) {
    chain_makes_need(release, state.libraries, chain, feature.name, ability)
  }
}
