// Which of an installed mod's features are switched off. A feature goes by its *position* in the
// installed version's trace, which never changes.
import bitset { BitSet }
import server/store
import ./tracing { Feature }

// Names would take over 100 KB for the largest mod. That's too much for 20,000 installs, and for
// ending a session, which may save 1,000 of them in one change.
pub type Switches { off: BitSet = BitSet.new() }

pub Switches is store.Row, Equal

pub fn Switches.new() -> Switches {
  claim every at: Int { not result.is_off(at) }

  Switches {}
}

pub fn Switches.is_off(self, at: Int) -> Bool { @off.has(at) }

pub fn Switches.switch_off(edit self, chosen: BitSet) {
  claim every at: Int { @is_off(at) == ((old self).is_off(at) or chosen.has(at)) }

  @off.add_all(chosen)
}

pub fn Switches.switch_on(edit self, chosen: BitSet) {
  claim every at: Int {
    @is_off(at) == ((old self).is_off(at) and not chosen.has(at))
  }

  @off.remove_all(chosen)
}

// The switches after an update from the features `earlier`. A feature is known by its name.
pub fn Switches.updated(self, earlier: [Feature], features: [Feature]) -> Switches {
  claim every at in 0..features.size {
    result.is_off(at)
      == any was in 0..earlier.size { earlier[was].name == features[at].name and @is_off(was) }
  }

  were_off = Set.of(names_where(earlier, was => @is_off(was)))
  Switches { off: BitSet.of(positions(features).filter(at => were_off.has(features[at].name))) }
}

pub fn positions(features: [Feature]) -> List<Size> {
  claim result.size == features.size and every at in 0..features.size { result[at] == at }

  List.filled_by(features.size, at => at)
}

// A `filter` would copy each feature's starts, and there may be very many.
pub fn names_where(features: [Feature], is_wanted: fn(Size) -> Bool) -> List<Text> {
  positions(features).filter_map(at => if is_wanted(at) { features[at].name } else { none })
}

// Returns none if one of the names isn't a feature's.
pub fn positions_of(names: [Text], features: [Feature]) -> BitSet? {
  claim (result is not none) == every name in names {
    any feature in features { feature.name == name }
  }

  claim if result is some(chosen) {
    every at: Int {
      chosen.has(at) == (0 <= at < features.size and names.has(features[at].name))
    }
  }

  (known, named) = (Set.of(features.map(feature => feature.name)), Set.of(names))
  if not names.all(name => known.has(name)) { return none }
  BitSet.of(positions(features).filter(at => named.has(features[at].name)))
}
