// What the catalog weighs. The *catalog* is every published version, of a library or a mod.
part of state

// Each table's index totals its rows' weights under one key. The store builds it afresh at each
// start, so it misses no old row.
pub data LibraryTotal { bytes: store.Index<Text> }
pub data ReleaseTotal { bytes: store.Index<Text> }

const all_versions = "all"

pub LibraryTotal is store.Indexes<(Text, Text), Library> {
  fn add_keys(edit self, _key: (Text, Text), library: Library) {
    @bytes.add_amount(all_versions, quotas.weigh_library(library))
  }
}

pub ReleaseTotal is store.Indexes<(Text, Text), Release> {
  fn add_keys(edit self, _key: (Text, Text), release: Release) {
    @bytes.add_amount(all_versions, quotas.weigh_release(release))
  }
}

pub fn State.catalog_bytes(self) -> Int {
  @libraries.sum_by(it => it.bytes, all_versions) + @releases.sum_by(it => it.bytes, all_versions)
}
