// The parts of requests and replies that several groups of routes share.
import json { Json }
import server/http
import ./abilities { Ability }
import ./permissions { Install }
import ./state { Release, State }
import ./tracing { Feature }

pub type PageSize = Int where 1 <= it <= 200

// `from` is the `next` of the page before.
pub data Paging is http.Query { from: Text = "", limit: PageSize = 50 }

// `chain` starts in the feature `chain_feature`, which is one of those in `needed_by`.
pub data RequestView is Json {
  ability: Ability,
  meaning: Text,
  needed_by: List<Text>,
  chain_feature: Text,
  chain: List<Text>,
}

pub data ReleaseView is Json {
  name: Text,
  version: Text,
  features: List<Feature>,
  requests: List<RequestView>,
}

pub fn ReleaseView.of(release: Release) -> ReleaseView {
  features = release.trace.features
  requests = release.trace.requests.map(request => RequestView {
    ability: request.ability,
    meaning: request.ability.meaning,
    needed_by: features.filter(it => it.needs.has(request.ability)).map(it => it.name),
    chain_feature: request.feature,
    chain: request.chain,
  })

  ReleaseView { name: release.manifest.name, version: release.manifest.version, features, requests }
}

// A grant with no `session` is for good.
pub data GrantView { ability: Ability, session: Text? }
pub GrantView is Json { writes_null = true }

// `ungranted` has the requests that have no grant, for good or for any session.
pub data GrantsView is Json { grants: List<GrantView>, ungranted: List<Ability> }

pub fn GrantsView.of(install: Install) -> GrantsView {
  grants = install.grants.map(grant => {
    GrantView {
      ability: grant.ability,
      session: if grant.scope is :session(id) { id } else { none },
    }
  })

  ungranted = install.requested.filter(ability => not grants.any(grant => grant.ability == ability))
  GrantsView { grants, ungranted }
}

pub data InstallView is Json { mod: ReleaseView, grants: List<GrantView>, ungranted: List<Ability> }

pub fn InstallView.of(state: State, mod: Str, install: Install) -> InstallView {
  release = state.releases.read((mod, install.version), ReleaseView.of)
    else panic("an installed version stays published")
  GrantsView { grants, ungranted } = GrantsView.of(install)
  InstallView { mod: release, grants, ungranted }
}
