// The routes by which authors submit manifests.
import error
import json { Json }
import server/http { Created, Reply, Request, Response, SignedIn }
import server/verbs { Verbs }
import ./linking { Package }
import ./manifest { LibraryManifest, ModManifest }
import ./quotas
import ./refusals
import ./state { database, Library, Release, State }
import ./tracing { Trace }
import ./views { ReleaseView }

pub fn add_routes(edit router: http.Router<Text>) {
  router.with(http.Options { max_body: quotas.max_manifest_bytes }, group => {
    group.write("POST /libraries", publish_library)
    group.write("POST /mods", publish_mod)
  })
}

data Published is Json { name: Text, version: Text }

fn publish_library(caller: SignedIn<Text>, request: Request, library: LibraryManifest) -> Response {
  var tally = quotas.Tally()
  tally.add(library.functions)
  library.check_calls() catch call { fail refusals.unknown_call(call) }
  database.write(request, caller, (state, tx) => {
    take_name(edit state, tx.user_id, library.name)
    key: (Text, Text) = (library.name, library.version)
    if state.libraries.has(key) { fail refusals.version_exists() }
    quotas.charge(edit state, tx.user_id, quotas.weight_of_functions(library.functions))
    state.libraries.insert(key, Library { functions: library.functions })
    Created(Published { name: library.name, version: library.version }).respond()
  })
}

fn publish_mod(caller: SignedIn<Text>, request: Request, mod: ModManifest) -> Response {
  // Tracing can be slow, so it's done before the change, which other writers wait for. That's safe
  // because a published library never changes.
  release = database.read(request, state => Release { manifest: mod, trace: trace_in(state, mod) })
  weight = quotas.weigh_release(release)
  database.write(request, caller, (state, tx) => {
    take_name(edit state, tx.user_id, mod.name)
    key: (Text, Text) = (mod.name, mod.version)
    if state.releases.has(key) { fail refusals.version_exists() }
    quotas.charge(edit state, tx.user_id, weight)
    state.releases.insert(key, release)
    Created(ReleaseView.of(release)).respond()
  })
}

fn trace_in(state: State, mod: ModManifest) -> Trace {
  quotas.check_features(mod)
  for feature, starts in mod.features {
    for start in starts {
      if not mod.functions.has(start) { fail refusals.unknown_start(feature, start) }
    }
  }

  packages = packages_of(state, mod)
  graph = linking.link(packages) catch call { fail refusals.unknown_call(call) }
  tracing.trace_mod(mod, graph)
}

// The mod, and the libraries that it lists.
fn packages_of(state: State, mod: ModManifest) -> List<Package> {
  if mod.libraries.has(mod.name) {
    fail error.new(422, "a mod can't use a library of its own name", code: "name_clash")
  }

  var packages: List<Package> = [Package { name: mod.name, functions: mod.functions }]
  var tally = quotas.Tally()
  tally.add(mod.functions)
  for name, version in mod.libraries {
    library = state.libraries.get((name, version)) else fail refusals.unknown_library(name, version)
    tally.add(library.functions)
    packages.push(Package { name, functions: library.functions })
  }

  packages
}

// Makes a new name the author's own, and refuses one that's someone else's.
fn take_name(edit state: State, author: Str, name: Str) {
  owner = state.authors.get(name) else return state.authors.insert(name, author)
  if owner != author {
    fail error.forbidden("that name belongs to another author", code: "name_taken")
  }
}
