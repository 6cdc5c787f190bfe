// Which mods have to be traced, in README.md's numbers. Only claims use this.
import ./abilities { Ability }
import ./call_graph { CallGraph }
import ./linking { Package }
import ./manifest { Functions, ModManifest, is_full_name }
import ./state { Libraries }
import ./tracing
import ./true_traces { are_packages_of, is_graph_of, lists_call }

// Whether the engine, the mod or one of the library versions that it names has that function.
spec fn has_function(mod: ModManifest, libraries: Libraries, function: Text) -> Bool {
  (any ability: Ability { function == ability.function() })
    or (any own, _ in mod.functions { is_full_name(function, mod.name, own) })
    or any name, version in mod.libraries {
      libraries.row((name, version)) is some(library)
        and any own, _ in library.functions { is_full_name(function, name, own) }
    }
}

// Whether every library, start and callee that it names exists.
pub spec fn is_sound(mod: ModManifest, libraries: Libraries) -> Bool {
  not mod.libraries.has(mod.name)
    and (every name, version in mod.libraries { libraries.row((name, version)) is not none })
    and (every _, starts in mod.features {
      every start in starts { mod.functions.has(start) }
    })
    and every caller: Text, callee: Text {
      if lists_call(mod, libraries, caller, callee) { has_function(mod, libraries, callee) }
    }
}

pub proof fn sound_packages_link(packages: [Package], mod: ModManifest, libraries: Libraries) {
  require are_packages_of(packages, mod, libraries)
  claim if is_sound(mod, libraries) {
    every package in packages { package.has_no_unknown_call(packages) }
  }

  true_traces.packages_have_its_calls(packages, mod, libraries)
  prove every function: Text {
    if has_function(mod, libraries, function) { linking.is_defined(function, packages) }
  }
}

pub spec fn calls_in(functions: Functions) -> Int {
  functions.values().sum(callees => callees.size)
}

pub spec fn functions_in_library(libraries: Libraries, name: Text, version: Text) -> Int {
  if libraries.row((name, version)) is some(library) { library.functions.size } else { 0 }
}

pub spec fn calls_in_library(libraries: Libraries, name: Text, version: Text) -> Int {
  if libraries.row((name, version)) is some(library) { calls_in(library.functions) } else { 0 }
}

// All of the limits but the one on chains.
pub spec fn is_within_limits(mod: ModManifest, libraries: Libraries) -> Bool {
  pins = mod.libraries.entry_list()
  functions =
    mod.functions.size + pins.sum(pin => functions_in_library(libraries, pin.key, pin.value))
  calls = calls_in(mod.functions) + pins.sum(pin => calls_in_library(libraries, pin.key, pin.value))
  functions <= 50_000
    and calls <= 200_000
    and mod.features.size <= 1_000
    and mod.features.values().sum(starts => starts.size) <= 100_000
}

pub spec fn has_overlong_chains(mod: ModManifest, libraries: Libraries) -> Bool {
  any graph: CallGraph {
    is_graph_of(graph, mod, libraries) and tracing.has_overlong_chains(mod, graph)
  }
}
