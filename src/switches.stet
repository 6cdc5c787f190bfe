// Which of an installed mod's features are switched off or held. A feature goes by its position in
// the installed version.
import bitset { BitSet }
import server/store
import ./abilities { Ability }
import ./feature_lists { Move, have_own_names, names_where, positions }
import ./permissions { Undo }
import ./tracing { Feature }

// The features that gained `ability` in an update while it had a grant.
data Hold { ability: Ability, features: BitSet }

// Names would take over 100 KB for the largest mod. That's too much for 20,000 installs, and for
// ending a session, which may save 1,000 of them in one change.
pub type Switches { off: BitSet = BitSet.new(), holds: List<Hold> = [] }

pub Switches is store.Row, Equal

pub fn Switches.new() -> Switches {
  claim every at: Int { not result.stops(at) }

  Switches {}
}

pub fn Switches.is_off(self, at: Int) -> Bool { @off.has(at) }

pub fn Switches.is_held_for(self, at: Int, ability: Ability) -> Bool {
  @holds.any(hold => hold.ability == ability and hold.features.has(at))
}

pub fn Switches.held_for(self, at: Int) -> List<Ability> {
  claim every ability: Ability { result.has(ability) == @is_held_for(at, ability) }

  Ability.all.filter(ability => @is_held_for(at, ability))
}

pub fn Switches.is_held(self, at: Int) -> Bool {
  claim result == any ability: Ability { @is_held_for(at, ability) }

  @holds.any(hold => hold.features.has(at))
}

// Whether the feature can't start, whatever is granted.
pub fn Switches.stops(self, at: Int) -> Bool {
  claim result == (@is_off(at) or any ability: Ability { @is_held_for(at, ability) })

  @is_off(at) or @is_held(at)
}

pub fn Switches.switch_off(edit self, chosen: BitSet) {
  claim every at: Int { @is_off(at) == ((old self).is_off(at) or chosen.has(at)) }
  claim every at: Int, ability: Ability {
    @is_held_for(at, ability) == (old self).is_held_for(at, ability)
  }

  @off.add_all(chosen)
}

pub fn Switches.switch_on(edit self, chosen: BitSet) {
  claim every at: Int {
    @is_off(at) == ((old self).is_off(at) and not chosen.has(at))
  }

  claim every at: Int, ability: Ability {
    @is_held_for(at, ability) == ((old self).is_held_for(at, ability) and not chosen.has(at))
  }

  @off.remove_all(chosen)
  for edit hold in @holds { hold.features.remove_all(chosen) }
}

// Whether the feature is still off if it was, and still held for all that it was.
pub fn Switches.keeps(self, previous: Switches, at: Int) -> Bool {
  claim result
    == ((@is_off(at) or not previous.is_off(at)) and every ability: Ability {
      @is_held_for(at, ability) or not previous.is_held_for(at, ability)
    })

  (@is_off(at) or not previous.is_off(at))
    and Ability.all.all(
      ability => @is_held_for(at, ability) or not previous.is_held_for(at, ability)
    )
}

// ## Updates

pub spec fn Switches.had_off(self, from: [Feature], name: Text) -> Bool {
  any at, was in from { was.name == name and @is_off(at) }
}

pub spec fn Switches.had_held(self, from: [Feature], name: Text, ability: Ability) -> Bool {
  any at, was in from { was.name == name and @is_held_for(at, ability) }
}

// Whether the feature needs the ability, and no feature of that name did before.
pub spec fn gains(feature: Feature, ability: Ability, from: [Feature]) -> Bool {
  feature.needs.has(ability)
    and not any was in from { was.name == feature.name and was.needs.has(ability) }
}

pub spec fn Switches.holds_after(
  self,
  feature: Feature,
  ability: Ability,
  has_grant: Bool,
  from: [Feature],
) -> Bool {
  (has_grant and gains(feature, ability, from))
    or (feature.needs.has(ability) and @had_held(from, feature.name, ability))
}

// Whether `next` is right after an update, at a moment when the abilities `granted` have a grant. A
// feature is known by its name.
pub spec fn Switches.updates_to(self, next: Switches, move: Move, granted: [Ability]) -> Bool {
  every at, feature in move.to {
    next.is_off(at) == @had_off(move.from, feature.name) and every ability: Ability {
      next.is_held_for(at, ability)
        == @holds_after(feature, ability, granted.has(ability), move.from)
    }
  }
}

pub fn Switches.updated(self, move: Move, granted: [Ability]) -> Switches {
  claim @updates_to(result, move, granted)

  were_off = Set.of(names_where(move.from, was => @is_off(was)))
  off = positions(move.to).filter(at => were_off.has(move.to[at].name))
  var holds = List<Hold>()
  for done, ability in Ability.all {
    invariant every at, feature in move.to {
      every other: Ability {
        holds.any(hold => hold.ability == other and hold.features.has(at))
          == (Int(other) < done and @holds_after(feature, other, granted.has(other), move.from))
      }
    }

    held = @held_after(move, ability, granted.has(ability))
    if not held.is_empty() { holds.push(Hold { ability, features: BitSet.of(held) }) }
  }

  Switches { off: BitSet.of(off), holds }
}

fn Switches.held_after(self, move: Move, ability: Ability, has_grant: Bool) -> List<Size> {
  claim every at: Size {
    result.has(at)
      == (at < move.to.size and @holds_after(move.to[at], ability, has_grant, move.from))
  }

  needed_it = Set.of(names_where(move.from, was => move.from[was].needs.has(ability)))
  were_held = Set.of(names_where(move.from, was => @is_held_for(was, ability)))
  positions(move.to).filter(at => {
    Feature { name, needs, .. } = move.to[at]
    needs.has(ability) and (were_held.has(name) or (has_grant and not needed_it.has(name)))
  })
}

// ## Undos

// Whether the feature needs the ability, and so does the one of that name in `others`.
pub spec fn both_need(feature: Feature, ability: Ability, others: [Feature]) -> Bool {
  feature.needs.has(ability) and not gains(feature, ability, others)
}

// Whether `next` is right after an undo, which leaves the abilities `granted` with a grant.
pub spec fn Switches.undoes_to(
  self,
  next: Switches,
  undo: Undo,
  move: Move,
  granted: [Ability],
) -> Bool {
  every at, feature in move.to {
    was_kept = any kept in move.from { kept.name == feature.name }
    was_off = undo.switches.is_off(at)
    next.is_off(at) == (if was_kept { @had_off(move.from, feature.name) } else { was_off })
      and every ability: Ability {
        lacks_consent = not undo.agreed.has(ability) or (was_off and not next.is_off(at))
        next.is_held_for(at, ability)
          == (@holds_after(feature, ability, granted.has(ability) and lacks_consent, move.from)
            or (undo.switches.is_held_for(at, ability)
              and not both_need(feature, ability, move.from)))
      }
  }
}

// An undo is an update back that only counts the widened grants, and then puts back what was
// forgotten. For a feature that has been switched on since, it counts every grant.
pub fn Switches.undone(self, undo: Undo, move: Move, granted: [Ability]) -> Switches {
  claim @undoes_to(result, undo, move, granted)

  var next = @updated(move, granted.filter(ability => not undo.agreed.has(ability)))
  next.add_all(undo.switches.forgotten_by(move.reversed()))

  var switched_on = copy undo.switches.off
  switched_on.remove_all(next.off)
  next.add_all(@updated(move, granted).holds_of(switched_on))
  next
}

// Has just the holds of the chosen features, and nothing off.
fn Switches.holds_of(take self, chosen: BitSet) -> Switches {
  claim every at: Int { not result.is_off(at) }
  claim every at: Int, ability: Ability {
    result.is_held_for(at, ability) == ((old self).is_held_for(at, ability) and chosen.has(at))
  }

  for edit hold in @holds { hold.features.retain_all(chosen) }
  Switches { holds: @holds.filter(hold => not hold.features.is_empty()) }
}

// The switches and holds that the update doesn't carry over.
fn Switches.forgotten_by(self, update: Move) -> Switches {
  claim every at, feature in update.from {
    result.is_off(at) == (@is_off(at) and not any kept in update.to { kept.name == feature.name })
      and every ability: Ability {
        result.is_held_for(at, ability)
          == (@is_held_for(at, ability) and not both_need(feature, ability, update.to))
      }
  }

  kept = Set.of(update.to.map(feature => feature.name))
  off = positions(update.from).filter(at => @is_off(at) and not kept.has(update.from[at].name))
  holds = @holds.map(hold => hold.lifted_by(update))
  Switches { off: BitSet.of(off), holds }
}

fn Hold.lifted_by(self, update: Move) -> Hold {
  claim result.ability == @ability
  claim every at, feature in update.from {
    result.features.has(at) == (@features.has(at) and not both_need(feature, @ability, update.to))
  }

  need_it = Set.of(names_where(update.to, at => update.to[at].needs.has(@ability)))
  lifted = positions(update.from).filter(at => {
    Feature { name, needs, .. } = update.from[at]
    @features.has(at) and not (needs.has(@ability) and need_it.has(name))
  })

  Hold { ability: @ability, features: BitSet.of(lifted) }
}

fn Switches.add_all(edit self, other: Switches) {
  claim every at: Int { @is_off(at) == ((old self).is_off(at) or other.is_off(at)) }
  claim every at: Int, ability: Ability {
    @is_held_for(at, ability)
      == ((old self).is_held_for(at, ability) or other.is_held_for(at, ability))
  }

  @off.add_all(other.off)
  @holds += other.holds
}

pub proof fn undo_reverses_update(
  undo: Undo,
  updated: Switches,
  undone: Switches,
  update: Move,
  granted: [Ability],
  granted_after: [Ability],
) {
  require have_own_names(update.from) and have_own_names(update.to)
  require every ability in granted_after { undo.agreed.has(ability) }
  require undo.switches.updates_to(updated, update, granted)
  require updated.undoes_to(undone, undo, update.reversed(), granted_after)
  claim every at in 0..update.from.size { undone.is_off(at) == undo.switches.is_off(at) }
  claim every at in 0..update.from.size {
    every ability: Ability {
      undone.is_held_for(at, ability) == undo.switches.is_held_for(at, ability)
    }
  }
}
