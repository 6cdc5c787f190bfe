// Makes a release by tracing a mod through the saved libraries, and saves it.
import error
import ./call_graph { CallGraph }
import ./linking { Package }
import ./manifest { ModManifest }
import ./quotas
import ./refusals
import ./state { Libraries, Release, State }
import ./traceable { has_overlong_chains, is_sound, is_within_limits }
import ./tracing { Trace }
import ./true_traces { are_packages_of }

// A release, and the packages that it was traced through.
pub type Traced { pub readonly release: Release, packages: List<Package> }
  claim any graph: CallGraph {
    linking.has_calls_of(graph, @packages) and @release.trace.is_trace_of(@release.manifest, graph)
  }

pub fn trace_in(state: State, mod: ModManifest) -> Traced {
  claim if is_sound(mod, state.libraries) and is_within_limits(mod, state.libraries) {
    succeeds or has_overlong_chains(mod, state.libraries)
  }

  claim if succeeds {
    identical(result.release.manifest, mod)
      and are_packages_of(result.packages, mod, state.libraries)
  }

  quotas.check_features(mod)
  for feature, starts in mod.features {
    for start in starts {
      if not mod.functions.has(start) { fail refusals.unknown_start(feature, start) }
    }
  }

  trace = trace_of(state, mod)

  // The largest trace has no room beside a copy of its libraries, so they're fetched again.
  packages = packages_of(state, mod)
  proof true_traces.packages_have_its_calls(packages, mod, state.libraries)

  Traced { release: Release { manifest: mod, trace }, packages }
}

fn trace_of(state: State, mod: ModManifest) -> Trace {
  claim if is_sound(mod, state.libraries) and is_within_limits(mod, state.libraries) {
    succeeds or has_overlong_chains(mod, state.libraries)
  }

  claim if succeeds {
    any graph: CallGraph {
      true_traces.is_graph_of(graph, mod, state.libraries) and result.is_trace_of(mod, graph)
    }
  }

  graph = graph_of(state, mod)
  tracing.trace_mod(mod, graph)
}

pub fn graph_of(state: State, mod: ModManifest) -> CallGraph {
  claim if is_sound(mod, state.libraries) and is_within_limits(mod, state.libraries) { succeeds }
  claim if succeeds { true_traces.is_graph_of(result, mod, state.libraries) }

  packages = packages_of(state, mod)
  proof true_traces.packages_have_its_calls(packages, mod, state.libraries)
  proof traceable.sound_packages_link(packages, mod, state.libraries)
  linking.link(packages) catch call { fail refusals.unknown_call(call) }
}

fn packages_of(state: State, mod: ModManifest) -> List<Package> {
  claim if is_sound(mod, state.libraries) and is_within_limits(mod, state.libraries) { succeeds }
  claim if succeeds { are_packages_of(result, mod, state.libraries) }

  if mod.libraries.has(mod.name) {
    fail error.new(422, "a mod can't use a library of its own name", code: "name_clash")
  }

  var packages: List<Package> = [Package { name: mod.name, functions: mod.functions }]
  var tally = quotas.Tally()
  tally.add(mod.functions)
  pins = mod.libraries.entry_list()
  for at, pin in pins {
    invariant packages.size == 1 + at
    invariant tally.functions
      == mod.functions.size
        + pins[..at].sum(it => traceable.functions_in_library(state.libraries, it.key, it.value))
    invariant tally.calls
      == traceable.calls_in(mod.functions)
        + pins[..at].sum(it => traceable.calls_in_library(state.libraries, it.key, it.value))
    invariant every i in 0..at {
      packages[1 + i].name == pins[i].key
        and state.libraries.row((pins[i].key, pins[i].value)) is some(library)
        and library.functions == packages[1 + i].functions
    }

    (name, version) = (pin.key, pin.value)
    library = state.libraries.get((name, version)) else fail refusals.unknown_library(name, version)
    tally.add(library.functions)
    packages.push(Package { name, functions: library.functions })
  }

  packages
}

pub fn save_release(edit state: State, traced: Traced) {
  claim if succeeds {
    state.releases.row((traced.release.manifest.name, traced.release.manifest.version)) is some(row)
      and identical(row, traced.release)
  }

  mod = traced.release.manifest
  key: (Text, Text) = (mod.name, mod.version)
  if state.releases.has(key) { fail refusals.version_exists() }

  // A proof can't carry a fact about rows from a read to a later change, so they're compared again.
  if not matches_rows(traced.packages, mod, state.libraries) {
    panic("a published library never changes")
  }

  proof is_true_of_rows(traced, state.libraries)
  state.releases.insert(key, traced.release)
}

proof fn is_true_of_rows(traced: Traced, libraries: Libraries) {
  require are_packages_of(traced.packages, traced.release.manifest, libraries)
  claim true_traces.has_true_trace(traced.release, libraries)

  true_traces.packages_have_its_calls(traced.packages, traced.release.manifest, libraries)
}

fn matches_rows(packages: [Package], mod: ModManifest, libraries: Libraries) -> Bool {
  claim result == are_packages_of(packages, mod, libraries)

  pins = mod.libraries.entry_list()
  packages.size == 1 + pins.size
    and packages[0].name == mod.name
    and packages[0].functions == mod.functions
    and every i in 0..pins.size {
      packages[1 + i].name == pins[i].key
        and libraries.read(
          (pins[i].key, pins[i].value),
          it => it.functions == packages[1 + i].functions,
        ) == true
    }
}
