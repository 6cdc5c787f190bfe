// The routes by which authors submit manifests.
import error
import json { Json }
import server/http { Created, Reply, Request, Response, SignedIn }
import server/verbs { Verbs }
import ./manifest { LibraryManifest }
import ./refusals
import ./state { database, Library, State }

const max_manifest_bytes = 1 << 20

pub fn add_routes(edit router: http.Router<Text>) {
  router.with(http.Options { max_body: max_manifest_bytes }, group => {
    group.write("POST /libraries", publish_library)
  })
}

data Published is Json { name: Text, version: Text }

fn publish_library(caller: SignedIn<Text>, request: Request, library: LibraryManifest) -> Response {
  library.check_calls() catch call { fail refusals.unknown_call(call) }
  database.write(request, caller, (state, tx) => {
    take_name(edit state, tx.user_id, library.name)
    key: (Text, Text) = (library.name, library.version)
    if state.libraries.has(key) {
      fail error.conflict("that version is already published", code: "version_exists")
    }

    state.libraries.insert(key, Library { functions: library.functions })
    Created(Published { name: library.name, version: library.version }).respond()
  })
}

// Makes a new name the author's own, and refuses one that's someone else's.
fn take_name(edit state: State, author: Str, name: Str) {
  owner = state.authors.get(name) else return state.authors.insert(name, author)
  if owner != author {
    fail error.forbidden("that name belongs to another author", code: "name_taken")
  }
}
