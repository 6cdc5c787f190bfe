// The routes by which authors submit manifests.
import error
import json { Json }
import tasks
import server/http { Body, Created, Later, Reply, Request, Response, SignedIn }
import server/slots
import server/verbs { Verbs }
import ./call_graph { CallGraph }
import ./linking { Package }
import ./manifest { LibraryManifest, ModManifest }
import ./quotas
import ./refusals
import ./room
import ./state { database, Libraries, Library, Release, State }
import ./traceable { has_overlong_chains, is_sound, is_within_limits }
import ./tracing { Trace }
import ./true_traces { are_packages_of }
import ./views { ReleaseView }

pub fn add_routes(edit router: http.Router<Text>) {
  // Copying the largest trace out of its read takes most of the usual 250 ms.
  router.with(http.Options { max_body: quotas.max_manifest_bytes, cpu: 1s }, group => {
    group.write("POST /libraries", submit_library)
    group.write("POST /mods", submit_mod)
  })
}

fn submit_library(
  caller: SignedIn<Text>,
  request: Request,
  body: Body,
  library: Later<LibraryManifest>,
) -> Response {
  in_turn(body, () => publish_library(caller, request, library.read()))
}

fn submit_mod(
  caller: SignedIn<Text>,
  request: Request,
  body: Body,
  mod: Later<ModManifest>,
) -> Response {
  in_turn(body, () => publish_mod(caller, request, mod.read()))
}

// The manifests that are waiting may take this much, and one author's half of it. A small one
// counts as more than its size, so that they can't take all of the server's slots for requests.
const max_waiting_bytes = 32 << 20
const min_waiting_bytes = 256 << 10

// One publish may take a fifth of 1 GiB, even if its own manifest is small. So they go one at a
// time, and those that wait haven't been parsed.
fn in_turn(body: Body, publish: concurrent fn() -> Response fails error.Error) -> Response {
  reply = slots.run_when_free_by_size(
    "waiting to publish",
    max(body.bytes.size, min_waiting_bytes),
    max_waiting_bytes,
    0s,
    max_per_tenant: max_waiting_bytes / 2,
    () => slots.run_when_free("publishing", () => 1, 10s, () => unless_out_of_memory(publish))
      else fail refusals.busy(),
  )

  reply else fail refusals.busy()
}

// Other requests may still take the memory that it needs. The library would then say that it's too
// large, or that it may have been saved.
fn unless_out_of_memory(publish: concurrent fn() -> Response fails error.Error) -> Response {
  tasks.isolated(publish) catch tasks.StopReport(stop) {
    if stop.had_side_effect {
      fail error.new(500, "it was stopped", code: "unsure").as_partly_done()
    }

    fail if stop.reason is :panic | :cpu {
      error.new(500, "it was stopped")
    } else {
      refusals.busy()
    }
  }
}

data Published is Json { name: Text, version: Text }

fn publish_library(caller: SignedIn<Text>, request: Request, library: LibraryManifest) -> Response {
  var tally = quotas.Tally()
  tally.add(library.functions)
  library.check_calls() catch call { fail refusals.unknown_call(call) }
  room.write(request, caller, (state, tx) => {
    take_name(edit state, tx.user_id, library.name)
    key: (Text, Text) = (library.name, library.version)
    if state.libraries.has(key) { fail refusals.version_exists() }
    row = Library { functions: library.functions }
    quotas.charge(edit state, tx.user_id, quotas.weigh_library(row))
    state.libraries.insert(key, row)
    quotas.check_catalog_fits(state)
    Created(Published { name: library.name, version: library.version }).respond()
  })
}

// A release, and the packages that it was traced through.
type Traced { release: Release, packages: List<Package> }
  claim any graph: CallGraph {
    linking.has_calls_of(graph, @packages) and @release.trace.is_trace_of(@release.manifest, graph)
  }

fn publish_mod(caller: SignedIn<Text>, request: Request, mod: ModManifest) -> Response {
  claim before trace_in(_, sent) { identical(sent, mod) }

  // Tracing can be slow, so it's done before the change, which other writers wait for.
  traced = database.read(request, state => trace_in(state, mod))
  weight = quotas.weigh_release(traced.release)
  room.write(request, caller, (state, tx) => {
    take_name(edit state, tx.user_id, traced.release.manifest.name)
    save_release(edit state, traced)
    quotas.charge(edit state, tx.user_id, weight)
    quotas.check_catalog_fits(state)
    Created(ReleaseView.of(traced.release)).respond()
  })
}

fn save_release(edit state: State, traced: Traced) {
  claim if succeeds {
    state.releases.row((traced.release.manifest.name, traced.release.manifest.version)) is some(row)
      and identical(row, traced.release)
  }

  mod = traced.release.manifest
  key: (Text, Text) = (mod.name, mod.version)
  if state.releases.has(key) { fail refusals.version_exists() }

  // A proof can't carry a fact about rows from a read to a later change, so they're compared again.
  if not matches_rows(traced.packages, mod, state.libraries) {
    panic("a published library never changes")
  }

  proof is_true_of_rows(traced, state.libraries)
  state.releases.insert(key, traced.release)
}

proof fn is_true_of_rows(traced: Traced, libraries: Libraries) {
  require are_packages_of(traced.packages, traced.release.manifest, libraries)
  claim true_traces.has_true_trace(traced.release, libraries)

  true_traces.packages_have_its_calls(traced.packages, traced.release.manifest, libraries)
}

fn trace_in(state: State, mod: ModManifest) -> Traced {
  claim if is_sound(mod, state.libraries) and is_within_limits(mod, state.libraries) {
    succeeds or has_overlong_chains(mod, state.libraries)
  }

  claim if succeeds {
    identical(result.release.manifest, mod)
      and are_packages_of(result.packages, mod, state.libraries)
  }

  quotas.check_features(mod)
  for feature, starts in mod.features {
    for start in starts {
      if not mod.functions.has(start) { fail refusals.unknown_start(feature, start) }
    }
  }

  trace = trace_of(state, mod)

  // The largest trace has no room beside a copy of its libraries, so they're fetched again.
  packages = packages_of(state, mod)
  proof true_traces.packages_have_its_calls(packages, mod, state.libraries)

  Traced { release: Release { manifest: mod, trace }, packages }
}

fn trace_of(state: State, mod: ModManifest) -> Trace {
  claim if is_sound(mod, state.libraries) and is_within_limits(mod, state.libraries) {
    succeeds or has_overlong_chains(mod, state.libraries)
  }

  claim if succeeds {
    any graph: CallGraph {
      true_traces.is_graph_of(graph, mod, state.libraries) and result.is_trace_of(mod, graph)
    }
  }

  graph = graph_of(state, mod)
  tracing.trace_mod(mod, graph)
}

pub fn graph_of(state: State, mod: ModManifest) -> CallGraph {
  claim if is_sound(mod, state.libraries) and is_within_limits(mod, state.libraries) { succeeds }
  claim if succeeds { true_traces.is_graph_of(result, mod, state.libraries) }

  packages = packages_of(state, mod)
  proof true_traces.packages_have_its_calls(packages, mod, state.libraries)
  proof traceable.sound_packages_link(packages, mod, state.libraries)
  linking.link(packages) catch call { fail refusals.unknown_call(call) }
}

fn matches_rows(packages: [Package], mod: ModManifest, libraries: Libraries) -> Bool {
  claim result == are_packages_of(packages, mod, libraries)

  pins = mod.libraries.entry_list()
  packages.size == 1 + pins.size
    and packages[0].name == mod.name
    and packages[0].functions == mod.functions
    and every i in 0..pins.size {
      packages[1 + i].name == pins[i].key
        and libraries.read(
          (pins[i].key, pins[i].value),
          it => it.functions == packages[1 + i].functions,
        ) == true
    }
}

fn packages_of(state: State, mod: ModManifest) -> List<Package> {
  claim if is_sound(mod, state.libraries) and is_within_limits(mod, state.libraries) { succeeds }
  claim if succeeds { are_packages_of(result, mod, state.libraries) }

  if mod.libraries.has(mod.name) {
    fail error.new(422, "a mod can't use a library of its own name", code: "name_clash")
  }

  var packages: List<Package> = [Package { name: mod.name, functions: mod.functions }]
  var tally = quotas.Tally()
  tally.add(mod.functions)
  pins = mod.libraries.entry_list()
  for at, pin in pins {
    invariant packages.size == 1 + at
    invariant tally.functions
      == mod.functions.size
        + pins[..at].sum(it => traceable.functions_in_library(state.libraries, it.key, it.value))
    invariant tally.calls
      == traceable.calls_in(mod.functions)
        + pins[..at].sum(it => traceable.calls_in_library(state.libraries, it.key, it.value))
    invariant every i in 0..at {
      packages[1 + i].name == pins[i].key
        and state.libraries.row((pins[i].key, pins[i].value)) is some(library)
        and library.functions == packages[1 + i].functions
    }

    (name, version) = (pin.key, pin.value)
    library = state.libraries.get((name, version)) else fail refusals.unknown_library(name, version)
    tally.add(library.functions)
    packages.push(Package { name, functions: library.functions })
  }

  packages
}

// Makes a new name the author's own, and refuses one that's someone else's.
fn take_name(edit state: State, author: Str, name: Str) {
  owner = state.authors.get(name) else return state.authors.insert(name, author)
  if owner != author {
    fail error.forbidden("that name belongs to another author", code: "name_taken")
  }
}
