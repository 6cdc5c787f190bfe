// The parts of requests and replies that several groups of routes share.
import json { Json }
import server/http
import ./abilities { Ability }
import ./state { Release }
import ./tracing { Feature }

pub type PageSize = Int where 1 <= it <= 200

// `from` is the `next` of the page before.
pub data Paging is http.Query { from: Text = "", limit: PageSize = 50 }

// `chain` starts in the feature `chain_feature`, which is one of those in `needed_by`.
pub data RequestView is Json {
  ability: Ability,
  meaning: Text,
  needed_by: List<Text>,
  chain_feature: Text,
  chain: List<Text>,
}

pub data ReleaseView is Json {
  name: Text,
  version: Text,
  features: List<Feature>,
  requests: List<RequestView>,
}

pub fn ReleaseView.of(release: Release) -> ReleaseView {
  features = release.trace.features
  requests = release.trace.requests.map(request => RequestView {
    ability: request.ability,
    meaning: request.ability.meaning,
    needed_by: features.filter(it => it.needs.has(request.ability)).map(it => it.name),
    chain_feature: request.feature,
    chain: request.chain,
  })

  ReleaseView { name: release.manifest.name, version: release.manifest.version, features, requests }
}
