// Ways to look through a version's features. A feature's *position* is its place in the version's
// trace, which never changes.
import bitset { BitSet }
import ./tracing { Feature }

// The features of the version that an update or an undo leaves, and of the one that it installs.
pub data Move { from: [Feature], to: [Feature] }

pub fn Move.reversed(self) -> Move { Move { from: @to, to: @from } }

pub spec fn have_own_names(features: [Feature]) -> Bool {
  every i in 0..features.size, j in 0..features.size {
    if features[i].name == features[j].name { i == j }
  }
}

pub fn positions(features: [Feature]) -> List<Size> {
  claim result.size == features.size and every at in 0..features.size { result[at] == at }

  List.filled_by(features.size, at => at)
}

// A `filter` would copy each feature's starts, and there may be very many.
pub fn names_where(features: [Feature], is_wanted: fn(Size) -> Bool) -> List<Text> {
  positions(features).filter_map(at => if is_wanted(at) { features[at].name } else { none })
}

// Has an entry for each feature that `describe` has something to say of, in order of name.
pub fn by_name<T: Copy + Owned>(features: [Feature], describe: fn(Size) -> T?) -> Map<Text, T> {
  entries: List<(Text, T)> = positions(features).filter_map(at => {
    description = try describe(at)
    (features[at].name, description)
  })

  Map.of_pairs(entries.sorted_by(entry => entry.0[..]))
}

// Returns none if one of the names isn't a feature's.
pub fn positions_of(names: [Text], features: [Feature]) -> BitSet? {
  claim (result is not none) == every name in names {
    any feature in features { feature.name == name }
  }

  claim if result is some(chosen) {
    every at: Int {
      chosen.has(at) == (0 <= at < features.size and names.has(features[at].name))
    }
  }

  (known, named) = (Set.of(features.map(feature => feature.name)), Set.of(names))
  if not names.all(name => known.has(name)) { return none }
  BitSet.of(positions(features).filter(at => named.has(features[at].name)))
}
