// The parts of requests and replies that several groups of routes share.
import json { Json }
import server/http
import ./abilities { Ability }
import ./feature_lists { by_name, names_where, positions }
import ./permissions { Grant, Install }
import ./state { Release, State }
import ./tracing { AbilityRequest, Feature }

pub type PageSize = Int where 1 <= it <= 200

// `from` is the `next` of the page before.
pub data Paging is http.Query { from: Text = "", limit: PageSize = 50 }

// `chain` starts in the feature `chain_feature`, which is one of those in `needed_by`.
pub data RequestView is Json {
  ability: Ability,
  meaning: Text,
  needed_by: List<Text>,
  chain_feature: Text,
  chain: List<Text>,
}

pub data ReleaseView is Json {
  name: Text,
  version: Text,
  features: List<Feature>,
  requests: List<RequestView>,
}

spec fn RequestView.shows(self, request: AbilityRequest, features: [Feature]) -> Bool {
  @ability == request.ability
    and @meaning == request.ability.meaning
    and @chain_feature == request.feature
    and @chain == request.chain
    and every name: Text {
      @needed_by.has(name)
        == any feature in features { feature.name == name and feature.needs.has(@ability) }
    }
}

// Whether it has every feature and request that was traced, and no others.
pub spec fn ReleaseView.shows(self, release: Release) -> Bool {
  @name == release.manifest.name
    and @version == release.manifest.version
    and @features == release.trace.features
    and @requests.size == release.trace.requests.size
    and every i in 0..@requests.size { @requests[i].shows(release.trace.requests[i], @features) }
}

pub fn ReleaseView.of(release: Release) -> ReleaseView {
  claim result.shows(release)

  features = release.trace.features
  requests = release.trace.requests.map(request => RequestView {
    ability: request.ability,
    meaning: request.ability.meaning,
    needed_by: features.filter(it => it.needs.has(request.ability)).map(it => it.name),
    chain_feature: request.feature,
    chain: request.chain,
  })

  ReleaseView { name: release.manifest.name, version: release.manifest.version, features, requests }
}

// A grant with no `session` is for good.
pub data GrantView { ability: Ability, session: Text? }
pub GrantView is Json { writes_null = true }

// `ungranted` has the requests that have no grant, for good or for any session, apart from those
// that only switched-off features need.
pub data GrantsView is Json {
  grants: List<GrantView>,
  ungranted: List<Ability>,
  off: List<Text>,
  held: Map<Text, List<Ability>>,
}

spec fn GrantView.shows(self, grant: Grant) -> Bool {
  @ability == grant.ability and match grant.scope {
    :for_good => @session is none
    :session(id) => @session == id
  }
}

pub spec fn GrantsView.shows(self, install: Install, features: [Feature]) -> Bool {
  shows_grants = @grants.size == install.grants.size
    and every i in 0..@grants.size { @grants[i].shows(install.grants[i]) }
  shows_ungranted = every ability: Ability {
    @ungranted.has(ability)
      == (install.requested.has(ability)
        and (every grant in install.grants { grant.ability != ability })
        and any at, feature in features {
          feature.needs.has(ability) and not install.switches.is_off(at)
        })
  }

  shows_off = every name: Text {
    @off.has(name)
      == any at, feature in features { feature.name == name and install.switches.is_off(at) }
  }

  shows_held = (every at, feature in features {
    @held.has(feature.name) or not install.switches.is_held(at)
  })
    and every name, abilities in @held {
      any at, feature in features {
        feature.name == name
          and install.switches.is_held(at)
          and abilities == install.switches.held_for(at)
      }
    }

  shows_grants and shows_ungranted and shows_off and shows_held
}

pub fn GrantsView.of(state: State, mod: Str, install: Install) -> GrantsView {
  claim state.releases.row((mod, install.version)) is some(release)
    and result.shows(install, release.trace.features)

  grants = install.grants.map(it => GrantView { ability: it.ability, session: it.session() })

  state.read_features(mod, install.version, features => {
    switched_on = positions(features).filter(at => not install.switches.is_off(at))
    ungranted = install.requested.filter(ability => {
      not install.has_grant(ability) and switched_on.any(at => features[at].needs.has(ability))
    })

    off = names_where(features, at => install.switches.is_off(at)).sorted()
    held = by_name(features, at => {
      if install.switches.is_held(at) { install.switches.held_for(at) } else { none }
    })

    GrantsView { grants, ungranted, off, held }
  })
}

pub data InstallView {
  mod: ReleaseView,
  grants: List<GrantView>,
  ungranted: List<Ability>,
  off: List<Text>,
  held: Map<Text, List<Ability>>,
  undo_to: Text?,
}

pub InstallView is Json { writes_null = true }

pub spec fn InstallView.shows(self, state: State, mod: Text, install: Install) -> Bool {
  state.releases.row((mod, install.version)) is some(release)
    and @mod.shows(release)
    and @undo_to == install.undo?.version
    and GrantsView { grants: @grants, ungranted: @ungranted, off: @off, held: @held }.shows(
      install, release.trace.features,
    )
}

pub fn InstallView.of(state: State, mod: Str, install: Install) -> InstallView {
  claim result.shows(state, mod, install)

  release = state.releases.read((mod, install.version), ReleaseView.of)
    else panic("an installed version stays published")
  GrantsView { grants, ungranted, off, held } = GrantsView.of(state, mod, install)
  InstallView { mod: release, grants, ungranted, off, held, undo_to: install.undo_to() }
}
