// The routes that show what's published. Every member may see all of it.
import error
import json { Json }
import server/http { Anyone, Request, SignedIn }
import server/store
import server/verbs { Verbs }
import ./abilities { Ability }
import ./manifest { LibraryManifest, ModManifest, PackageName, Version }
import ./state { database, State }
import ./views { Paging, ReleaseView }

pub fn add_routes(edit router: http.Router<Text>) {
  router.read("GET /abilities", list_abilities)
  router.read("GET /libraries", list_libraries)
  router.read("GET /libraries/:name/:version", show_library)
  router.read("GET /mods", list_mods)
  router.read("GET /mods/:name/:version", show_mod)
  router.read("GET /mods/:name/:version/manifest", show_manifest)
}

data AbilityView is Json { ability: Ability, function: Text, meaning: Text }
data Abilities is Json { abilities: List<AbilityView> }

fn list_abilities(_: Anyone) -> Abilities {
  abilities = Ability.all.map(ability => {
    AbilityView { ability, function: ability.function(), meaning: ability.meaning }
  })

  Abilities { abilities }
}

data Filter is http.Query { name: PackageName? }
data Listed is Json { name: Text, version: Text }
data Listing { versions: List<Listed>, next: Text? }
Listing is Json { writes_null = true }

fn list_libraries(_: SignedIn<Text>, request: Request, filter: Filter, paging: Paging) -> Listing {
  database.read(request, state => listing(state.libraries, filter, paging))
}

fn list_mods(_: SignedIn<Text>, request: Request, filter: Filter, paging: Paging) -> Listing {
  database.read(request, state => listing(state.releases, filter, paging))
}

fn listing<V: Copy + Owned, By: store.Indexes<(Text, Text), V>>(
  table: store.Table<(Text, Text), V, store.InMemory, By>,
  filter: Filter,
  paging: Paging,
) -> Listing {
  rows = if filter.name is some(name) { table.all().under(name) } else { table.all() }
  page = rows.page(paging.from, paging.limit, ((name, version), _) => Listed { name, version })
  Listing { versions: page.items, next: page.next }
}

fn show_library(
  _: SignedIn<Text>,
  request: Request,
  name: PackageName,
  version: Version,
) -> LibraryManifest {
  database.read(request, state => {
    library = error.found(state.libraries.get((name, version)))
    LibraryManifest { name, version, functions: library.functions }
  })
}

fn show_mod(
  _: SignedIn<Text>,
  request: Request,
  name: PackageName,
  version: Version,
) -> ReleaseView {
  claim if succeeds {
    any view_of_mod(_, shown_name, shown_version) returned view {
      shown_name == name and shown_version == version and identical(view, result)
    }
  }

  database.read(request, state => view_of_mod(state, name, version))
}

fn view_of_mod(state: State, name: Text, version: Text) -> ReleaseView {
  claim if state.releases.row((name, version)) is some(release) {
    succeeds and result.shows(release)
  } else {
    fails
  }

  error.found(state.releases.read((name, version), ReleaseView.of))
}

fn show_manifest(
  _: SignedIn<Text>,
  request: Request,
  name: PackageName,
  version: Version,
) -> ModManifest {
  database.read(request, state => error.found(state.releases.get((name, version))).manifest)
}
