// What a withdrawal would do to an install's features.
part of permissions

pub spec fn Install.survives(
  self,
  feature: Feature,
  at: Int,
  withdrawn: Ability,
  session: Text?,
) -> Bool {
  @enables(feature, at, session) and not feature.needs.has(withdrawn)
}

// The names of a mod's features, by what a withdrawal does to them.
pub data Outlook is Json { surviving: List<Text>, stopping: List<Text>, already_off: List<Text> }

pub fn Install.outlook_without(
  self,
  ability: Ability,
  features: [Feature],
  session: Text?,
) -> Outlook {
  claim every name: Text {
    result.surviving.has(name) == any at in 0..features.size {
      features[at].name == name and @survives(features[at], at, ability, session)
    }
  }

  claim every name: Text {
    result.stopping.has(name) == any at in 0..features.size {
      features[at].name == name
        and @enables(features[at], at, session)
        and not @survives(features[at], at, ability, session)
    }
  }

  claim every name: Text {
    result.already_off.has(name) == any at in 0..features.size {
      features[at].name == name and not @enables(features[at], at, session)
    }
  }

  is_enabled = List.filled_by(features.size, at => @enables(features[at], at, session))
  Outlook {
    surviving: names_where(features, at => is_enabled[at] and not features[at].needs.has(ability)),
    stopping: names_where(features, at => is_enabled[at] and features[at].needs.has(ability)),
    already_off: names_where(features, at => not is_enabled[at]),
  }
}
