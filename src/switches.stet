// Which of an installed mod's features are switched off or held. A feature goes by its position in
// the installed version.
import bitset { BitSet }
import server/store
import ./abilities { Ability }
import ./feature_lists { have_own_names, names_where, positions }
import ./tracing { Feature }

// The features that gained `ability` in an update while it had a grant.
data Hold { ability: Ability, features: BitSet }

// Names would take over 100 KB for the largest mod. That's too much for 20,000 installs, and for
// ending a session, which may save 1,000 of them in one change.
pub type Switches { off: BitSet = BitSet.new(), holds: List<Hold> = [] }

pub Switches is store.Row, Equal

pub fn Switches.new() -> Switches {
  claim every at: Int { not result.stops(at) }

  Switches {}
}

pub fn Switches.is_off(self, at: Int) -> Bool { @off.has(at) }

pub fn Switches.is_held_for(self, at: Int, ability: Ability) -> Bool {
  @holds.any(hold => hold.ability == ability and hold.features.has(at))
}

pub fn Switches.held_for(self, at: Int) -> List<Ability> {
  claim every ability: Ability { result.has(ability) == @is_held_for(at, ability) }

  Ability.all.filter(ability => @is_held_for(at, ability))
}

pub fn Switches.is_held(self, at: Int) -> Bool {
  claim result == any ability: Ability { @is_held_for(at, ability) }

  @holds.any(hold => hold.features.has(at))
}

// Whether the feature can't start, whatever is granted.
pub fn Switches.stops(self, at: Int) -> Bool {
  claim result == (@is_off(at) or any ability: Ability { @is_held_for(at, ability) })

  @is_off(at) or @is_held(at)
}

pub fn Switches.switch_off(edit self, chosen: BitSet) {
  claim every at: Int { @is_off(at) == ((old self).is_off(at) or chosen.has(at)) }
  claim every at: Int, ability: Ability {
    @is_held_for(at, ability) == (old self).is_held_for(at, ability)
  }

  @off.add_all(chosen)
}

pub fn Switches.switch_on(edit self, chosen: BitSet) {
  claim every at: Int {
    @is_off(at) == ((old self).is_off(at) and not chosen.has(at))
  }

  claim every at: Int, ability: Ability {
    @is_held_for(at, ability) == ((old self).is_held_for(at, ability) and not chosen.has(at))
  }

  @off.remove_all(chosen)
  for edit hold in @holds { hold.features.remove_all(chosen) }
}

// Whether the feature is still off if it was, and still held for all that it was.
pub fn Switches.keeps(self, earlier: Switches, at: Int) -> Bool {
  claim result
    == ((@is_off(at) or not earlier.is_off(at)) and every ability: Ability {
      @is_held_for(at, ability) or not earlier.is_held_for(at, ability)
    })

  (@is_off(at) or not earlier.is_off(at))
    and Ability.all.all(
      ability => @is_held_for(at, ability) or not earlier.is_held_for(at, ability)
    )
}

pub spec fn Switches.had_off(self, earlier: [Feature], name: Text) -> Bool {
  any at, was in earlier { was.name == name and @is_off(at) }
}

pub spec fn Switches.had_held(self, earlier: [Feature], name: Text, ability: Ability) -> Bool {
  any at, was in earlier { was.name == name and @is_held_for(at, ability) }
}

// Whether the feature needs the ability, and no feature of that name did before.
pub spec fn gains(feature: Feature, ability: Ability, earlier: [Feature]) -> Bool {
  feature.needs.has(ability)
    and not any was in earlier { was.name == feature.name and was.needs.has(ability) }
}

pub spec fn Switches.holds_after(
  self,
  feature: Feature,
  ability: Ability,
  has_grant: Bool,
  earlier: [Feature],
) -> Bool {
  (has_grant and gains(feature, ability, earlier))
    or (feature.needs.has(ability) and @had_held(earlier, feature.name, ability))
}

// Whether `next` is right after an update from the features `earlier`, at a moment when the
// abilities `granted` have a grant. A feature is known by its name.
pub spec fn Switches.updates_to(
  self,
  next: Switches,
  earlier: [Feature],
  features: [Feature],
  granted: [Ability],
) -> Bool {
  every at, feature in features {
    next.is_off(at) == @had_off(earlier, feature.name) and every ability: Ability {
      next.is_held_for(at, ability) == @holds_after(feature, ability, granted.has(ability), earlier)
    }
  }
}

pub fn Switches.updated(
  self,
  earlier: [Feature],
  features: [Feature],
  granted: [Ability],
) -> Switches {
  claim @updates_to(result, earlier, features, granted)

  were_off = Set.of(names_where(earlier, was => @is_off(was)))
  off = positions(features).filter(at => were_off.has(features[at].name))
  var holds = List<Hold>()
  for done, ability in Ability.all {
    invariant every at, feature in features {
      every other: Ability {
        holds.any(hold => hold.ability == other and hold.features.has(at))
          == (Int(other) < done and @holds_after(feature, other, granted.has(other), earlier))
      }
    }

    held = @held_after(ability, granted.has(ability), earlier, features)
    if not held.is_empty() { holds.push(Hold { ability, features: BitSet.of(held) }) }
  }

  Switches { off: BitSet.of(off), holds }
}

fn Switches.held_after(
  self,
  ability: Ability,
  has_grant: Bool,
  earlier: [Feature],
  features: [Feature],
) -> List<Size> {
  claim every at: Size {
    result.has(at)
      == (at < features.size and @holds_after(features[at], ability, has_grant, earlier))
  }

  needed_it = Set.of(names_where(earlier, was => earlier[was].needs.has(ability)))
  were_held = Set.of(names_where(earlier, was => @is_held_for(was, ability)))
  positions(features).filter(at => {
    Feature { name, needs, .. } = features[at]
    needs.has(ability) and (were_held.has(name) or (has_grant and not needed_it.has(name)))
  })
}

// Whether the feature needs the ability, and so does the one of that name in `others`.
pub spec fn both_need(feature: Feature, ability: Ability, others: [Feature]) -> Bool {
  feature.needs.has(ability) and not gains(feature, ability, others)
}

// Whether `next` is right after undoing an update from `features`, which had the switches `saved`,
// to `later`. `granted` has the abilities that have a grant after the undo, and `agreed` those that
// had one before the update, and haven't been widened since.
pub spec fn Switches.undoes_to(
  self,
  next: Switches,
  saved: Switches,
  later: [Feature],
  features: [Feature],
  granted: [Ability],
  agreed: [Ability],
) -> Bool {
  every at, feature in features {
    was_kept = any kept in later { kept.name == feature.name }
    next.is_off(at) == (if was_kept { @had_off(later, feature.name) } else { saved.is_off(at) })
      and every ability: Ability {
        lacks_consent = not agreed.has(ability) or (saved.is_off(at) and not next.is_off(at))
        next.is_held_for(at, ability)
          == (@holds_after(feature, ability, granted.has(ability) and lacks_consent, later)
            or (saved.is_held_for(at, ability) and not both_need(feature, ability, later)))
      }
  }
}

// An undo is an update back that only counts the widened grants, and then puts back what was
// forgotten. For a feature that has been switched on since, it counts every grant.
pub fn Switches.undone(
  self,
  saved: Switches,
  later: [Feature],
  features: [Feature],
  granted: [Ability],
  agreed: [Ability],
) -> Switches {
  claim @undoes_to(result, saved, later, features, granted, agreed)

  var next = @updated(later, features, granted.filter(ability => not agreed.has(ability)))
  next.add_all(saved.forgotten_by_update(features, later))

  var switched_on = copy saved.off
  switched_on.remove_all(next.off)
  next.add_all(@updated(later, features, granted).holds_of(switched_on))
  next
}

// Has just the holds of the chosen features, and nothing off.
fn Switches.holds_of(take self, chosen: BitSet) -> Switches {
  claim every at: Int { not result.is_off(at) }
  claim every at: Int, ability: Ability {
    result.is_held_for(at, ability) == ((old self).is_held_for(at, ability) and chosen.has(at))
  }

  for edit hold in @holds { hold.features.retain_all(chosen) }
  Switches { holds: @holds.filter(hold => not hold.features.is_empty()) }
}

pub proof fn undo_reverses_update(
  saved: Switches,
  updated: Switches,
  undone: Switches,
  features: [Feature],
  later: [Feature],
  granted: [Ability],
  granted_after: [Ability],
  agreed: [Ability],
) {
  require have_own_names(features) and have_own_names(later)
  require every ability in granted_after { agreed.has(ability) }
  require saved.updates_to(updated, features, later, granted)
  require updated.undoes_to(undone, saved, later, features, granted_after, agreed)
  claim every at in 0..features.size { undone.is_off(at) == saved.is_off(at) }
  claim every at in 0..features.size {
    every ability: Ability {
      undone.is_held_for(at, ability) == saved.is_held_for(at, ability)
    }
  }
}

// The switches and holds that an update from `features` to `later` doesn't carry over.
fn Switches.forgotten_by_update(self, features: [Feature], later: [Feature]) -> Switches {
  claim every at, feature in features {
    result.is_off(at) == (@is_off(at) and not any kept in later { kept.name == feature.name })
      and every ability: Ability {
        result.is_held_for(at, ability)
          == (@is_held_for(at, ability) and not both_need(feature, ability, later))
      }
  }

  kept = Set.of(later.map(feature => feature.name))
  off = positions(features).filter(at => @is_off(at) and not kept.has(features[at].name))
  holds = @holds.map(hold => hold.lifted_by_update(features, later))
  Switches { off: BitSet.of(off), holds }
}

fn Hold.lifted_by_update(self, features: [Feature], later: [Feature]) -> Hold {
  claim result.ability == @ability
  claim every at, feature in features {
    result.features.has(at) == (@features.has(at) and not both_need(feature, @ability, later))
  }

  need_it = Set.of(names_where(later, at => later[at].needs.has(@ability)))
  lifted = positions(features).filter(at => {
    Feature { name, needs, .. } = features[at]
    @features.has(at) and not (needs.has(@ability) and need_it.has(name))
  })

  Hold { ability: @ability, features: BitSet.of(lifted) }
}

fn Switches.add_all(edit self, other: Switches) {
  claim every at: Int { @is_off(at) == ((old self).is_off(at) or other.is_off(at)) }
  claim every at: Int, ability: Ability {
    @is_held_for(at, ability)
      == ((old self).is_held_for(at, ability) or other.is_held_for(at, ability))
  }

  @off.add_all(other.off)
  @holds += other.holds
}
