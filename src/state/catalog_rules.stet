// What `State.rules` asks of a change to the published versions and their names.
part of state

fn Change.keeps_versions(self) -> Bool {
  @after.libraries.all_old_rows(@before.libraries, _ => false)
    and @after.releases.all_old_rows(@before.releases, _ => false)
}

fn Change.keeps_names(self) -> Bool {
  @after.authors.all_changes(@before.authors, (_, old_author, author) => {
    old_author is none and author == @member()
  })
}

fn Change.is_by_author(self) -> Bool {
  @publishes_only(name => @after.authors.get(name) == @member())
}

fn Change.files_mods_rightly(self) -> Bool {
  @after.releases.all_changes(@before.releases, ((name, version), _, row) => {
    release = row else return true
    release.manifest.name == name and release.manifest.version == version
  })
}

// The catalog may already be over a limit that was lowered, and other changes have to go on.
fn Change.fits_catalog(self) -> Bool {
  publishes_nothing = @publishes_only(_ => false)
  publishes_nothing or @after.catalog_bytes() <= settings.Given<CatalogLimit>.get().bytes
}

// Whether each library or mod that it touches has a name that's allowed.
inline fn Change.publishes_only(self, is_allowed: fn(Text) -> Bool) -> Bool {
  @after.libraries.all_changes(@before.libraries, ((name, _), _, _) => is_allowed(name))
    and @after.releases.all_changes(@before.releases, ((name, _), _, _) => is_allowed(name))
}
