// How an install moves to another version.
part of permissions

// Moves to another version, which keeps the grants that both versions ask for, and has no others.
pub fn Install.update(edit self, version: Text, requested: [Ability], move: Move) {
  require version != @version
  claim @version == version and @requested == requested
  claim identical(@switches, (old self).switches_after(move))
  claim identical(@undo, some((old self).undo_for(requested)))
  claim every ability: Ability, session: Text? {
    @allows(ability, session) == ((old self).allows(ability, session) and requested.has(ability))
  }

  claim every grant in @grants { (old @grants).has(grant) }

  // It never inherits an ability that the player hasn't seen.
  claim every grant in @grants { (old @requested).has(grant.ability) }

  undo = @undo_for(requested)
  @switches = @switches_after(move)
  @grants.retain(grant => requested.has(grant.ability))
  @version = version
  @requested = requested
  @undo = undo
}

pub fn Install.switches_after(self, move: Move) -> Switches {
  claim @switches.updates_to(result, move, abilities_of(@grants))

  @switches.updated(move, abilities_of(@grants))
}

// Whether it has the switches that an update gives `earlier`.
pub fn Install.follows_update(self, earlier: Install, move: Move) -> Bool {
  claim if result {
    earlier.switches.updates_to(@switches, move, abilities_of(earlier.grants))
  }

  expected = earlier.switches_after(move)
  prove if @switches == expected {
    every at: Int, ability: Ability {
      @switches.is_off(at) == expected.is_off(at)
        and @switches.is_held_for(at, ability) == expected.is_held_for(at, ability)
    }
  }

  @switches == expected
}
