// The routes by which authors submit manifests.
import error
import json { Json }
import server/http { Body, Created, Later, Reply, Request, Response, SignedIn }
import server/verbs { Verbs }
import ./manifest { LibraryManifest, ModManifest }
import ./publish_queue { in_turn }
import ./quotas
import ./refusals
import ./releases { save_release, trace_in }
import ./room
import ./state { database, Library, State }
import ./views { ReleaseView }

pub fn add_routes(edit router: http.Router<Text>) {
  // Copying the largest trace out of its read takes most of the usual 250 ms.
  router.with(http.Options { max_body: quotas.max_manifest_bytes, cpu: 1s }, group => {
    group.write("POST /libraries", submit_library)
    group.write("POST /mods", submit_mod)
  })
}

fn submit_library(
  caller: SignedIn<Text>,
  request: Request,
  body: Body,
  library: Later<LibraryManifest>,
) -> Response {
  in_turn(body, () => publish_library(caller, request, library.read()))
}

fn submit_mod(
  caller: SignedIn<Text>,
  request: Request,
  body: Body,
  mod: Later<ModManifest>,
) -> Response {
  in_turn(body, () => publish_mod(caller, request, mod.read()))
}

data Published is Json { name: Text, version: Text }

fn publish_library(caller: SignedIn<Text>, request: Request, library: LibraryManifest) -> Response {
  var tally = quotas.Tally()
  tally.add(library.functions)
  library.check_calls() catch call { fail refusals.unknown_call(call) }
  room.write(request, caller, (state, tx) => {
    take_name(edit state, tx.user_id, library.name)
    key: (Text, Text) = (library.name, library.version)
    if state.libraries.has(key) { fail refusals.version_exists() }
    row = Library { functions: library.functions }
    quotas.charge(edit state, tx.user_id, quotas.weigh_library(row))
    state.libraries.insert(key, row)
    quotas.check_catalog_fits(state)
    Created(Published { name: library.name, version: library.version }).respond()
  })
}

fn publish_mod(caller: SignedIn<Text>, request: Request, mod: ModManifest) -> Response {
  claim before trace_in(_, sent) { identical(sent, mod) }

  // Tracing can be slow, so it's done before the change, which other writers wait for.
  traced = database.read(request, state => trace_in(state, mod))
  weight = quotas.weigh_release(traced.release)
  room.write(request, caller, (state, tx) => {
    take_name(edit state, tx.user_id, traced.release.manifest.name)
    save_release(edit state, traced)
    quotas.charge(edit state, tx.user_id, weight)
    quotas.check_catalog_fits(state)
    Created(ReleaseView.of(traced.release)).respond()
  })
}

// Makes a new name the author's own, and refuses one that's someone else's.
fn take_name(edit state: State, author: Str, name: Str) {
  owner = state.authors.get(name) else return state.authors.insert(name, author)
  if owner != author {
    fail error.forbidden("that name belongs to another author", code: "name_taken")
  }
}
