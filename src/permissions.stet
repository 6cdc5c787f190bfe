// What one player has granted to one mod and switched off in it, and which features that enables.
part permissions/outlooks, permissions/reasons, permissions/undos, permissions/updates

import bitset { BitSet }
import json { Json }
import server/store
import ./abilities { Ability }
import ./feature_lists { Move, by_name, names_where, positions }
import ./switches { Switches }
import ./tracing { Feature }

pub type Scope = for_good | session(Text)
pub data Grant { ability: Ability, scope: Scope }

// `requested` is what the installed version asks for, which is what the player was shown.
pub type Install {
  pub readonly version: Text,
  pub readonly requested: List<Ability>,
  pub readonly grants: List<Grant>,
  pub readonly switches: Switches = Switches.new(),
  pub readonly undo: Undo? = none,
}
  // allow(slow-guard): `requested` has each of the engine's few abilities at most once.
  claim every grant in @grants { @requested.has(grant.ability) }
  claim @undo?.version != @version

pub Install is store.Row, Equal

pub fn Install.new(version: Text, requested: [Ability]) -> Install {
  claim result.version == version and result.requested == requested and result.grants.is_empty()
  claim every at: Int { not result.switches.stops(at) }
  claim result.undo is none

  Install { version, requested, grants: [] }
}

// A `session` of none stands for a new session, which has no grants of its own.
pub fn Install.allows(self, ability: Ability, session: Text?) -> Bool {
  claim result
    == (@grants.has(Grant { ability, scope: :for_good })
      or (session is some(id) and @grants.has(Grant { ability, scope: :session(id) })))

  @grants.any(
    grant => grant.ability == ability and match grant.scope {
      :for_good => true
      :session(id) => session == id
    }
  )
}

// Whether it's granted for good or for any session.
pub fn Install.has_grant(self, ability: Ability) -> Bool {
  @grants.any(grant => grant.ability == ability)
}

// `at` is the feature's position in the installed version.
pub fn Install.enables(self, feature: Feature, at: Int, session: Text?) -> Bool {
  claim result
    == (not @switches.stops(at) and every ability in feature.needs { @allows(ability, session) })

  not @switches.stops(at) and feature.needs.all(ability => @allows(ability, session))
}

pub type GrantError = other_version | not_requested

// `seen_version` is the version whose request the player is answering. A grant for a session
// replaces one for good, and the other way around, so the player's latest answer counts.
pub fn Install.grant(edit self, seen_version: Text, ability: Ability, scope: Scope) {
  claim succeeds == (seen_version == old @version and (old @requested).has(ability))
  claim if fails { self == old self }
  claim @version == old @version and @requested == old @requested
  claim identical(@switches, old @switches) and @keeps_undo(old self)
  claim every grant: Grant { @has_dropped(grant) == (old self).has_dropped(grant) }
  claim if succeeds {
    every other: Ability, session: Text? {
      @allows(other, session)
        == if other != ability {
          (old self).allows(other, session)
        } else if scope is :session(id) {
          session == id
            or (session is some(other_id)
              and (old @grants).has(Grant { ability, scope: :session(other_id) }))
        } else {
          true
        }
    }
  }

  if seen_version != @version { fail GrantError.other_version }
  if not @requested.has(ability) { fail GrantError.not_requested }
  given = Grant { ability, scope }
  if not @allows(ability, given.session()) and edit @undo is some(undo) {
    undo.agreed.retain(other => other != ability)
  }

  @grants.retain(other => other.ability != ability or are_different_sessions(other.scope, scope))
  @grants.push(given)
}

fn are_different_sessions(a: Scope, b: Scope) -> Bool {
  a is :session(_) and b is :session(_) and a != b
}

// Takes the ability away in every session, and keeps an undo from bringing it back.
pub fn Install.withdraw(edit self, ability: Ability) {
  claim @version == old @version and @requested == old @requested
  claim identical(@switches, old @switches)
  claim every grant in @grants { (old @grants).has(grant) }
  claim @keeps_undo(old self)
  claim every grant: Grant {
    @has_dropped(grant) == (grant.ability != ability and (old self).has_dropped(grant))
  }

  claim every other: Ability, session: Text? {
    @allows(other, session) == (other != ability and (old self).allows(other, session))
  }

  // Just the features that `outlook_without` calls surviving are enabled afterward.
  claim every feature: Feature, at: Int, session: Text? {
    @enables(feature, at, session) == (old self).survives(feature, at, ability, session)
  }

  @grants.retain(grant => grant.ability != ability)
  if edit @undo is some(undo) { undo.dropped.retain(it => it.grant.ability != ability) }
}

pub fn Install.end_session(edit self, id: Text) {
  claim @version == old @version and @requested == old @requested
  claim identical(@switches, old @switches) and identical(@undo, old @undo)
  claim every grant: Grant {
    @grants.has(grant) == ((old @grants).has(grant) and grant.scope != :session(id))
  }

  @grants.retain(grant => grant.scope != :session(id))
}

pub fn Install.switch_off(edit self, chosen: BitSet) { @switches.switch_off(chosen) }
pub fn Install.switch_on(edit self, chosen: BitSet) { @switches.switch_on(chosen) }

pub fn abilities_of(grants: [Grant]) -> List<Ability> {
  claim every ability: Ability {
    result.has(ability) == any grant in grants { grant.ability == ability }
  }

  grants.map(grant => grant.ability)
}

// It's none if the grant is for good.
pub fn Grant.session(self) -> Text? {
  if @scope is :session(id) { id } else { none }
}
