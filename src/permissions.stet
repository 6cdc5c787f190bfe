// What one player has granted to one mod and switched off in it, and which features that enables.
import bitset { BitSet }
import json { Json }
import server/store
import ./abilities { Ability }
import ./call_graph { CallGraph }
import ./feature_lists { by_name, names_where, positions }
import ./switches { Switches }
import ./tracing { Feature }

pub type Scope = for_good | session(Text)
pub data Grant { ability: Ability, scope: Scope }

// A grant that an update dropped, and its place among the grants before that.
pub data Dropped { at: Size, grant: Grant }

// What it takes to undo an update: the version before it, and that version's switches. `agreed` has
// the abilities that had a grant then, and haven't been widened since, so all that's allowed of
// them was allowed with that version in view. A dropped grant stays here when its session ends, so
// an undo has to check that.
pub data Undo { version: Text, switches: Switches, agreed: List<Ability>, dropped: List<Dropped> }

pub Undo is store.Row { agreed as "granted" }

// `requested` is what the installed version asks for, which is what the player was shown.
pub type Install {
  pub readonly version: Text,
  pub readonly requested: List<Ability>,
  pub readonly grants: List<Grant>,
  pub readonly switches: Switches = Switches.new(),
  pub readonly undo: Undo? = none,
}
  // allow(slow-guard): `requested` has each of the engine's few abilities at most once.
  claim every grant in @grants { @requested.has(grant.ability) }
  claim @undo?.version != @version

pub Install is store.Row, Equal

pub fn Install.new(version: Text, requested: [Ability]) -> Install {
  claim result.version == version and result.requested == requested and result.grants.is_empty()
  claim every at: Int { not result.switches.stops(at) }
  claim result.undo is none

  Install { version, requested, grants: [] }
}

// The version that an undo would bring back.
pub fn Install.undo_to(self) -> Text? { @undo?.version }

// A `session` of none stands for a new session, which has no grants of its own.
pub fn Install.allows(self, ability: Ability, session: Text?) -> Bool {
  claim result
    == (@grants.has(Grant { ability, scope: :for_good })
      or (session is some(id) and @grants.has(Grant { ability, scope: :session(id) })))

  @grants.any(
    grant => grant.ability == ability and match grant.scope {
      :for_good => true
      :session(id) => session == id
    }
  )
}

// Whether it's granted for good or for any session.
pub fn Install.has_grant(self, ability: Ability) -> Bool {
  @grants.any(grant => grant.ability == ability)
}

// `at` is the feature's position in the installed version.
pub fn Install.enables(self, feature: Feature, at: Int, session: Text?) -> Bool {
  claim result
    == (not @switches.stops(at) and every ability in feature.needs { @allows(ability, session) })

  not @switches.stops(at) and feature.needs.all(ability => @allows(ability, session))
}

// The features that the engine may start.
pub fn Install.enabled(self, features: [Feature], session: Text?) -> List<Feature> {
  claim every feature: Feature {
    result.has(feature)
      == any at in 0..features.size { features[at] == feature and @enables(feature, at, session) }
  }

  positions(features).filter(at => @enables(features[at], at, session)).map(at => features[at])
}

// Whether a feature that isn't off needs the ability, and lacks it in that session.
pub spec fn Install.wants(self, ability: Ability, features: [Feature], session: Text?) -> Bool {
  not @allows(ability, session)
    and any at, feature in features { feature.needs.has(ability) and not @switches.is_off(at) }
}

// What the engine has to ask for in that session.
pub fn Install.ungranted(self, features: [Feature], session: Text?) -> List<Ability> {
  claim every ability: Ability { result.has(ability) == @wants(ability, features, session) }

  switched_on = positions(features).filter(at => not @switches.is_off(at))
  Ability.all.filter(ability => {
    not @allows(ability, session) and switched_on.any(at => features[at].needs.has(ability))
  })
}

// Why a feature can't start in a session.
pub data Blocked is Json { off: Bool, held_for: List<Ability>, lacks: List<Ability> }

spec fn Install.gives_reasons(
  self,
  blocked: Blocked,
  feature: Feature,
  at: Int,
  session: Text?,
) -> Bool {
  blocked.off == @switches.is_off(at) and every ability: Ability {
    blocked.held_for.has(ability) == @switches.is_held_for(at, ability)
      and blocked.lacks.has(ability)
        == (feature.needs.has(ability) and not @allows(ability, session))
  }
}

// Whether it has just the features that can't start, each with its true reasons.
pub spec fn Install.explains(
  self,
  blocked: Map<Text, Blocked>,
  features: [Feature],
  session: Text?,
) -> Bool {
  (every at, feature in features { @enables(feature, at, session) or blocked.has(feature.name) })
    and every name, reasons in blocked {
      any at, feature in features {
        feature.name == name
          and not @enables(feature, at, session)
          and @gives_reasons(reasons, feature, at, session)
      }
    }
}

pub fn Install.blocked(self, features: [Feature], session: Text?) -> Map<Text, Blocked> {
  claim @explains(result, features, session)

  by_name(features, at => @why_blocked(features[at], at, session))
}

fn Install.why_blocked(self, feature: Feature, at: Int, session: Text?) -> Blocked? {
  claim (result is none) == @enables(feature, at, session)
  claim if result is some(blocked) { @gives_reasons(blocked, feature, at, session) }

  if @enables(feature, at, session) { return none }
  Blocked {
    off: @switches.is_off(at),
    held_for: @switches.held_for(at),
    lacks: feature.needs.filter(ability => not @allows(ability, session)),
  }
}

// The harm that tracing is there to prevent: no chain of calls, however long or circular, takes an
// enabled feature to an ability that isn't granted. `trace_mod` proves the first `require`.
pub proof fn no_way_around(
  install: Install,
  feature: Feature,
  at: Int,
  session: Text?,
  graph: CallGraph,
  chain: [Text],
  ability: Ability,
) {
  require feature.needs.has(ability) == feature.can_reach(ability, graph)
  require chain.size > 0 and graph.is_chain(chain)
  require feature.starts.has(chain[0]) and chain.last() == ability.function()
  claim if install.enables(feature, at, session) { install.allows(ability, session) }

  call_graph.chain_reaches(graph, chain)
}

pub type GrantError = other_version | not_requested

// `seen_version` is the version whose request the player is answering. A grant for a session
// replaces one for good, and the other way around, so the player's latest answer counts.
pub fn Install.grant(edit self, seen_version: Text, ability: Ability, scope: Scope) {
  claim succeeds == (seen_version == old @version and (old @requested).has(ability))
  claim if fails { self == old self }
  claim @version == old @version and @requested == old @requested
  claim identical(@switches, old @switches) and @keeps_undo(old self)
  claim every grant: Grant { @has_dropped(grant) == (old self).has_dropped(grant) }
  claim if succeeds {
    every other: Ability, session: Text? {
      @allows(other, session)
        == if other != ability {
          (old self).allows(other, session)
        } else if scope is :session(id) {
          session == id
            or (session is some(other_id)
              and (old @grants).has(Grant { ability, scope: :session(other_id) }))
        } else {
          true
        }
    }
  }

  if seen_version != @version { fail GrantError.other_version }
  if not @requested.has(ability) { fail GrantError.not_requested }
  given = Grant { ability, scope }
  if not @allows(ability, given.session()) and edit @undo is some(undo) {
    undo.agreed.retain(other => other != ability)
  }

  @grants.retain(held => held.ability != ability or are_different_sessions(held.scope, scope))
  @grants.push(given)
}

fn are_different_sessions(a: Scope, b: Scope) -> Bool {
  a is :session(_) and b is :session(_) and a != b
}

// Takes the ability away in every session, and keeps an undo from bringing it back.
pub fn Install.withdraw(edit self, ability: Ability) {
  claim @version == old @version and @requested == old @requested
  claim identical(@switches, old @switches)
  claim every grant in @grants { (old @grants).has(grant) }
  claim @keeps_undo(old self)
  claim every grant: Grant {
    @has_dropped(grant) == (grant.ability != ability and (old self).has_dropped(grant))
  }

  claim every other: Ability, session: Text? {
    @allows(other, session) == (other != ability and (old self).allows(other, session))
  }

  // Just the features that `outlook_without` calls surviving are enabled afterward.
  claim every feature: Feature, at: Int, session: Text? {
    @enables(feature, at, session) == (old self).survives(feature, at, ability, session)
  }

  @grants.retain(grant => grant.ability != ability)
  if edit @undo is some(undo) { undo.dropped.retain(it => it.grant.ability != ability) }
}

pub spec fn Install.survives(
  self,
  feature: Feature,
  at: Int,
  withdrawn: Ability,
  session: Text?,
) -> Bool {
  @enables(feature, at, session) and not feature.needs.has(withdrawn)
}

// The names of a mod's features, by what a withdrawal does to them.
pub data Outlook is Json { surviving: List<Text>, stopping: List<Text>, already_off: List<Text> }

pub fn Install.outlook_without(
  self,
  ability: Ability,
  features: [Feature],
  session: Text?,
) -> Outlook {
  claim every name: Text {
    result.surviving.has(name) == any at in 0..features.size {
      features[at].name == name and @survives(features[at], at, ability, session)
    }
  }

  claim every name: Text {
    result.stopping.has(name) == any at in 0..features.size {
      features[at].name == name
        and @enables(features[at], at, session)
        and not @survives(features[at], at, ability, session)
    }
  }

  claim every name: Text {
    result.already_off.has(name) == any at in 0..features.size {
      features[at].name == name and not @enables(features[at], at, session)
    }
  }

  is_enabled = List.filled_by(features.size, at => @enables(features[at], at, session))
  Outlook {
    surviving: names_where(features, at => is_enabled[at] and not features[at].needs.has(ability)),
    stopping: names_where(features, at => is_enabled[at] and features[at].needs.has(ability)),
    already_off: names_where(features, at => not is_enabled[at]),
  }
}

pub fn Install.end_session(edit self, id: Text) {
  claim @version == old @version and @requested == old @requested
  claim identical(@switches, old @switches) and identical(@undo, old @undo)
  claim every grant: Grant {
    @grants.has(grant) == ((old @grants).has(grant) and grant.scope != :session(id))
  }

  @grants.retain(grant => grant.scope != :session(id))
}

pub fn Install.switch_off(edit self, chosen: BitSet) { @switches.switch_off(chosen) }
pub fn Install.switch_on(edit self, chosen: BitSet) { @switches.switch_on(chosen) }

// Its switches after an update from the features `earlier`.
pub fn Install.switches_after(self, earlier: [Feature], features: [Feature]) -> Switches {
  claim @switches.updates_to(result, earlier, features, @grants.map(grant => grant.ability))

  @switches.updated(earlier, features, @grants.map(grant => grant.ability))
}

// Whether it has the switches that an update gives `earlier`, which had the features `from`.
pub fn Install.follows_update(self, earlier: Install, from: [Feature], to: [Feature]) -> Bool {
  claim if result {
    earlier.switches.updates_to(@switches, from, to, earlier.grants.map(grant => grant.ability))
  }

  expected = earlier.switches_after(from, to)
  prove if @switches == expected {
    every at: Int, ability: Ability {
      @switches.is_off(at) == expected.is_off(at)
        and @switches.is_held_for(at, ability) == expected.is_held_for(at, ability)
    }
  }

  @switches == expected
}

// What it takes to undo an update to a version that asks for `requested`.
pub fn Install.undo_for(self, requested: [Ability]) -> Undo {
  claim result.version == @version and identical(result.switches, @switches)
  claim every ability: Ability {
    result.agreed.has(ability) == any grant in @grants { grant.ability == ability }
  }

  claim every grant: Grant {
    result.has_dropped(grant) == (@grants.has(grant) and not requested.has(grant.ability))
  }

  placed = List.filled_by(@grants.size, at => Dropped { at, grant: @grants[at] })
  Undo {
    version: @version,
    switches: @switches,
    agreed: Ability.all.filter(ability => @has_grant(ability)),
    dropped: placed.filter(it => not requested.has(it.grant.ability)),
  }
}

pub fn Undo.has_dropped(self, grant: Grant) -> Bool { @dropped.any(it => it.grant == grant) }

// Whether the last update dropped that grant, and it hasn't been withdrawn since.
pub fn Install.has_dropped(self, grant: Grant) -> Bool {
  @undo is some(undo) and undo.has_dropped(grant)
}

// Whether it allows the ability in some session where `earlier` didn't.
pub fn Install.widens(self, earlier: Install, ability: Ability) -> Bool {
  claim result == any session: Text? {
    @allows(ability, session) and not earlier.allows(ability, session)
  }

  @grants.any(grant => grant.ability == ability and not earlier.allows(ability, grant.session()))
}

// Whether it has the same undo as `earlier`, apart from grants that it has forgotten, and just the
// abilities that it has widened.
pub fn Install.keeps_undo(self, earlier: Install) -> Bool {
  (some(now), some(was)) = (@undo, earlier.undo) else return @undo == earlier.undo
  now.version == was.version
    and now.switches == was.switches
    and Ability.all.all(ability => {
      now.agreed.has(ability) == (was.agreed.has(ability) and not @widens(earlier, ability))
    })
    // Ending a session may save 1,000 installs, so those that have forgotten nothing pass quickly.
    and (now.dropped == was.dropped or now.dropped.all(it => was.has_dropped(it.grant)))
}

// Moves to another version, which keeps the grants that both versions ask for, and has no others.
// `earlier` has the features of the version that it leaves.
pub fn Install.update(
  edit self,
  version: Text,
  requested: [Ability],
  earlier: [Feature],
  features: [Feature],
) {
  require version != @version
  claim @version == version and @requested == requested
  claim identical(@switches, (old self).switches_after(earlier, features))
  claim identical(@undo, some((old self).undo_for(requested)))
  claim every ability: Ability, session: Text? {
    @allows(ability, session) == ((old self).allows(ability, session) and requested.has(ability))
  }

  claim every grant in @grants { (old @grants).has(grant) }

  // It never inherits an ability that the player hasn't seen.
  claim every grant in @grants { (old @requested).has(grant.ability) }

  undo = @undo_for(requested)
  @switches = @switches_after(earlier, features)
  @grants.retain(grant => requested.has(grant.ability))
  @version = version
  @requested = requested
  @undo = undo
}

// What's left once the last update is taken back. The version in `undo` asks for `requested` and
// has `features`, and the installed one has `later`.
pub fn Install.undone(
  self,
  undo: Undo,
  requested: [Ability],
  later: [Feature],
  features: [Feature],
  open_sessions: [Text],
) -> Install {
  claim result.version == undo.version and result.requested == requested and result.undo is none
  claim identical(
    result.switches,
    @switches.undone(undo.switches, later, features, abilities_of(result.grants), undo.agreed),
  )
  claim every grant: Grant {
    result.grants.has(grant)
      == (requested.has(grant.ability)
        and (@grants.has(grant) or (undo.has_dropped(grant) and grant.lasts_in(open_sessions))))
  }

  var grants = copy @grants
  for done, Dropped { at, grant } in undo.dropped {
    invariant every other: Grant {
      grants.has(other)
        == (@grants.has(other)
          or (other.lasts_in(open_sessions)
            and any i in 0..done { undo.dropped[i].grant == other }))
    }

    // Its place may be past the end, if grants that were before it have gone.
    if grant.lasts_in(open_sessions) { grants.insert(min(at, grants.size), grant) }
  }

  kept = grants.filter(grant => requested.has(grant.ability))
  Install {
    version: undo.version,
    requested,
    grants: kept,
    switches: @switches.undone(undo.switches, later, features, abilities_of(kept), undo.agreed),
    undo: none,
  }
}

// Whether going from `earlier` to this is an undo. An update would leave an undo of its own.
pub fn Install.undoes(self, earlier: Install) -> Bool {
  @undo is none and earlier.undo_to() == @version
}

// Whether it has the switches that an undo gives `updated`, which had the features `later`.
pub fn Install.follows_undo(
  self,
  updated: Install,
  undo: Undo,
  later: [Feature],
  features: [Feature],
) -> Bool {
  claim if result {
    updated.switches.undoes_to(
      @switches,
      undo.switches,
      later,
      features,
      abilities_of(@grants),
      undo.agreed,
    )
  }

  expected =
    updated.switches.undone(undo.switches, later, features, abilities_of(@grants), undo.agreed)
  prove if @switches == expected {
    every at: Int, ability: Ability {
      @switches.is_off(at) == expected.is_off(at)
        and @switches.is_held_for(at, ability) == expected.is_held_for(at, ability)
    }
  }

  @switches == expected
}

pub fn abilities_of(grants: [Grant]) -> List<Ability> { grants.map(grant => grant.ability) }

// It's none if the grant is for good.
pub fn Grant.session(self) -> Text? {
  if @scope is :session(id) { id } else { none }
}

pub fn Grant.lasts_in(self, open_sessions: [Text]) -> Bool {
  match @scope {
    :for_good => true
    :session(id) => open_sessions.has(id)
  }
}
