// What the engine is told of an install: which features may start, why the others can't, and what
// to ask the player for.
part of permissions

// The features that the engine may start.
pub fn Install.enabled(self, features: [Feature], session: Text?) -> List<Feature> {
  claim every feature: Feature {
    result.has(feature)
      == any at in 0..features.size { features[at] == feature and @enables(feature, at, session) }
  }

  positions(features).filter(at => @enables(features[at], at, session)).map(at => features[at])
}

// Whether a feature that isn't off needs the ability, and lacks it in that session.
pub spec fn Install.wants(self, ability: Ability, features: [Feature], session: Text?) -> Bool {
  not @allows(ability, session)
    and any at, feature in features { feature.needs.has(ability) and not @switches.is_off(at) }
}

// What the engine has to ask for in that session.
pub fn Install.ungranted(self, features: [Feature], session: Text?) -> List<Ability> {
  claim every ability: Ability { result.has(ability) == @wants(ability, features, session) }

  switched_on = positions(features).filter(at => not @switches.is_off(at))
  Ability.all.filter(ability => {
    not @allows(ability, session) and switched_on.any(at => features[at].needs.has(ability))
  })
}

// Why a feature can't start in a session.
pub data Blocked is Json { off: Bool, held_for: List<Ability>, lacks: List<Ability> }

spec fn Install.gives_reasons(
  self,
  blocked: Blocked,
  feature: Feature,
  at: Int,
  session: Text?,
) -> Bool {
  blocked.off == @switches.is_off(at) and every ability: Ability {
    blocked.held_for.has(ability) == @switches.is_held_for(at, ability)
      and blocked.lacks.has(ability)
        == (feature.needs.has(ability) and not @allows(ability, session))
  }
}

// Whether it has just the features that can't start, each with its true reasons.
pub spec fn Install.explains(
  self,
  blocked: Map<Text, Blocked>,
  features: [Feature],
  session: Text?,
) -> Bool {
  (every at, feature in features { @enables(feature, at, session) or blocked.has(feature.name) })
    and every name, reasons in blocked {
      any at, feature in features {
        feature.name == name
          and not @enables(feature, at, session)
          and @gives_reasons(reasons, feature, at, session)
      }
    }
}

pub fn Install.blocked(self, features: [Feature], session: Text?) -> Map<Text, Blocked> {
  claim @explains(result, features, session)

  by_name(features, at => @why_blocked(features[at], at, session))
}

fn Install.why_blocked(self, feature: Feature, at: Int, session: Text?) -> Blocked? {
  claim (result is none) == @enables(feature, at, session)
  claim if result is some(blocked) { @gives_reasons(blocked, feature, at, session) }

  if @enables(feature, at, session) { return none }
  Blocked {
    off: @switches.is_off(at),
    held_for: @switches.held_for(at),
    lacks: feature.needs.filter(ability => not @allows(ability, session)),
  }
}
