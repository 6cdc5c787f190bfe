// The route that shows how one feature reaches one ability. Every member may see that.
import error
import json { Json }
import server/http { Request, SignedIn }
import server/verbs { Verbs }
import ./abilities { Ability }
import ./manifest { PackageName, Version }
import ./releases
import ./state { database, Release, State }
import ./true_traces { has_true_trace, leads_to }

pub fn add_routes(edit router: http.Router<Text>) {
  // Tracing the largest mod takes most of the usual 250 ms.
  router.with(http.Options { cpu: 1s }, group => group.read("GET /mods/:name/:version/chain", show))
}

data Question is http.Query { feature: Text, ability: Text }
data Answer is Json { chain: List<Text> }

fn show(
  _: SignedIn<Text>,
  request: Request,
  name: PackageName,
  version: Version,
  asked: Question,
) -> Answer {
  ability = error.found(Ability.from_name(asked.ability))
  database.read(request, state => {
    chain = state.releases.read(
      (name, version),
      release => chain_in(state, release, asked.feature, ability),
    )
    Answer { chain: error.found(chain) }
  })
}

// A chain for every feature could take gigabytes to save, so the one that's asked for is traced
// again.
fn chain_in(state: State, release: Release, name: Text, ability: Ability) -> List<Text> {
  claim if succeeds and has_true_trace(release, state.libraries) {
    leads_to(result, name, ability, release.manifest, state.libraries)
  }

  feature = release.trace.features.first_where(it => it.name == name and it.needs.has(ability))
    else fail error.not_found("that version has no such feature that needs that ability")
  graph = releases.graph_of(state, release.manifest)
  feature.chain_to(ability, graph) else panic("a feature reaches all that it needs")
}
