// What it means for a saved trace to be true of the saved manifests. Only claims use this.
import ./abilities { Ability }
import ./call_graph { CallGraph }
import ./linking { Package }
import ./manifest { ModManifest, names_one_of }
import ./state { Libraries, Release }

// Whether the mod's manifest lists that call, or a library's does in the version that the mod
// names.
pub spec fn lists_call(mod: ModManifest, libraries: Libraries, caller: Text, callee: Text) -> Bool {
  Package { name: mod.name, functions: mod.functions }.lists_call(caller, callee)
    or any name, version in mod.libraries {
      libraries.row((name, version)) is some(library)
        and Package { name, functions: library.functions }.lists_call(caller, callee)
    }
}

// Whether the manifests list each call in `chain`, from a start of `feature` to the ability.
pub spec fn leads_to(
  chain: [Text],
  feature: Text,
  ability: Ability,
  mod: ModManifest,
  libraries: Libraries,
) -> Bool {
  chain.size > 0
    and mod.features.get(feature) is some(starts)
    and names_one_of(chain[0], mod.name, starts)
    and (every i in 1..chain.size { lists_call(mod, libraries, chain[i - 1], chain[i]) })
    and chain[chain.size - 1] == ability.function()
}

pub spec fn is_graph_of(graph: CallGraph, mod: ModManifest, libraries: Libraries) -> Bool {
  (every name, version in mod.libraries { libraries.row((name, version)) is not none })
    and every caller: Text, callee: Text {
      graph.has_call(caller, callee) == lists_call(mod, libraries, caller, callee)
    }
}

pub spec fn has_true_trace(release: Release, libraries: Libraries) -> Bool {
  any graph: CallGraph {
    is_graph_of(graph, release.manifest, libraries)
      and release.trace.is_trace_of(release.manifest, graph)
  }
}

// Whether these are the mod, and then each library that it lists, in the version that it names.
pub spec fn are_packages_of(packages: [Package], mod: ModManifest, libraries: Libraries) -> Bool {
  pins = mod.libraries.entry_list()
  packages.size == 1 + pins.size
    and packages[0].name == mod.name
    and packages[0].functions == mod.functions
    and every i in 0..pins.size {
      packages[1 + i].name == pins[i].key
        and libraries.row((pins[i].key, pins[i].value)) is some(library)
        and library.functions == packages[1 + i].functions
    }
}

pub proof fn packages_have_its_calls(packages: [Package], mod: ModManifest, libraries: Libraries) {
  require are_packages_of(packages, mod, libraries)
  claim every name, version in mod.libraries { libraries.row((name, version)) is not none }
  claim every caller: Text, callee: Text {
    lists_call(mod, libraries, caller, callee)
      == any package in packages { package.lists_call(caller, callee) }
  }
}
