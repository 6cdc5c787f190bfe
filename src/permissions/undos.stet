// What an install remembers of its last update, and how it takes that update back.
part of permissions

// A grant that an update dropped, and its place among the grants before that.
pub data Dropped { at: Size, grant: Grant }

// What it takes to undo an update: the version before it, and that version's switches. `agreed` has
// the abilities that had a grant then, and haven't been widened since, so all that's allowed of
// them was allowed with that version in view. A dropped grant stays here when its session ends, so
// an undo has to check that.
pub data Undo { version: Text, switches: Switches, agreed: List<Ability>, dropped: List<Dropped> }

// `agreed` was first called `granted`, and saved rows still have it under that name.
pub Undo is store.Row { agreed as "granted" }

// The version that an undo would bring back.
pub fn Install.undo_to(self) -> Text? { @undo?.version }

// What it takes to undo an update to a version that asks for `requested`.
pub fn Install.undo_for(self, requested: [Ability]) -> Undo {
  claim result.version == @version and identical(result.switches, @switches)
  claim every ability: Ability {
    result.agreed.has(ability) == any grant in @grants { grant.ability == ability }
  }

  claim every grant: Grant {
    result.has_dropped(grant) == (@grants.has(grant) and not requested.has(grant.ability))
  }

  placed = List.filled_by(@grants.size, at => Dropped { at, grant: @grants[at] })
  Undo {
    version: @version,
    switches: @switches,
    agreed: Ability.all.filter(ability => @has_grant(ability)),
    dropped: placed.filter(it => not requested.has(it.grant.ability)),
  }
}

pub fn Undo.has_dropped(self, grant: Grant) -> Bool { @dropped.any(it => it.grant == grant) }

// Whether the last update dropped that grant, and it hasn't been withdrawn since.
pub fn Install.has_dropped(self, grant: Grant) -> Bool {
  @undo is some(undo) and undo.has_dropped(grant)
}

// Whether it allows the ability in some session where `earlier` didn't.
pub fn Install.widens(self, earlier: Install, ability: Ability) -> Bool {
  claim result == any session: Text? {
    @allows(ability, session) and not earlier.allows(ability, session)
  }

  @grants.any(grant => grant.ability == ability and not earlier.allows(ability, grant.session()))
}

// Whether it has the same undo as `earlier`, apart from grants that it has forgotten, and just the
// abilities that it has widened.
pub fn Install.keeps_undo(self, earlier: Install) -> Bool {
  (some(now), some(was)) = (@undo, earlier.undo) else return @undo == earlier.undo
  now.version == was.version
    and now.switches == was.switches
    and Ability.all.all(ability => {
      now.agreed.has(ability) == (was.agreed.has(ability) and not @widens(earlier, ability))
    })
    // Ending a session may save 1,000 installs, so those that have forgotten nothing pass quickly.
    and (now.dropped == was.dropped or now.dropped.all(it => was.has_dropped(it.grant)))
}

// What's left once the last update is taken back. The version in `undo` asks for `requested`.
pub fn Install.undone(
  self,
  undo: Undo,
  requested: [Ability],
  move: Move,
  open_sessions: [Text],
) -> Install {
  claim result.version == undo.version and result.requested == requested and result.undo is none
  claim identical(result.switches, @switches.undone(undo, move, abilities_of(result.grants)))
  claim every grant: Grant {
    result.grants.has(grant)
      == (requested.has(grant.ability)
        and (@grants.has(grant) or (undo.has_dropped(grant) and grant.lasts_in(open_sessions))))
  }

  var grants = copy @grants
  for done, Dropped { at, grant } in undo.dropped {
    invariant every other: Grant {
      grants.has(other)
        == (@grants.has(other)
          or (other.lasts_in(open_sessions)
            and any i in 0..done { undo.dropped[i].grant == other }))
    }

    // Its place may be past the end, if grants that were before it have gone.
    if grant.lasts_in(open_sessions) { grants.insert(min(at, grants.size), grant) }
  }

  kept = grants.filter(grant => requested.has(grant.ability))
  Install {
    version: undo.version,
    requested,
    grants: kept,
    switches: @switches.undone(undo, move, abilities_of(kept)),
    undo: none,
  }
}

// Whether going from `earlier` to this is an undo. An update would leave an undo of its own.
pub fn Install.undoes(self, earlier: Install) -> Bool {
  @undo is none and earlier.undo_to() == @version
}

// Whether it has the switches that an undo gives `earlier`.
pub fn Install.follows_undo(self, earlier: Install, move: Move) -> Bool {
  claim if result {
    earlier.undo is some(undo)
      and earlier.switches.undoes_to(@switches, undo, move, abilities_of(@grants))
  }

  undo = earlier.undo else return false
  expected = earlier.switches.undone(undo, move, abilities_of(@grants))
  prove if @switches == expected {
    every at: Int, ability: Ability {
      @switches.is_off(at) == expected.is_off(at)
        and @switches.is_held_for(at, ability) == expected.is_held_for(at, ability)
    }
  }

  @switches == expected
}

fn Grant.lasts_in(self, open_sessions: [Text]) -> Bool {
  match @scope {
    :for_good => true
    :session(id) => open_sessions.has(id)
  }
}
