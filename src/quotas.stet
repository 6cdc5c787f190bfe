// Sizes and quotas, which keep one member from filling or stalling the server. Whatever is over one
// is refused whole, since a trace that was cut short would miss abilities.
import error
import settings
import ./manifest { Functions, ModManifest }
import ./state { Library, Release, State }
import ./traceable

pub const max_manifest_bytes = 2 << 20
const max_functions = 50_000
const max_calls = 200_000
const max_features = 1_000
const max_starts = 100_000       // of all of a mod's features
const max_chain_bytes = 8 << 20  // in all of a version's requests
const max_author_bytes = 256 << 20
const max_installs = 1_000

// A version takes up to twice its weight in memory, so a catalog of this size leaves half of 1 GiB
// for everything else. test/room.py has the worst manifests that we've found.
const default_catalog_mib = 256

// The most that all published versions may weigh together.
pub data CatalogLimit { bytes: Int }

pub fn CatalogLimit.from_settings() -> CatalogLimit {
  // `settings.int` takes an empty value for none, and the default might reopen publishing.
  if Env.get("CATALOG_MIB") == "" { fail settings.invalid("CATALOG_MIB", "can't be empty") }
  mib = settings.int("CATALOG_MIB", min: 0, max: Int.max_value() >> 20) else default_catalog_mib
  CatalogLimit { bytes: mib << 20 }
}

// The size of a library, or of a mod and its libraries together.
pub type Tally { pub readonly functions: Int = 0, pub readonly calls: Int = 0 }

pub fn Tally.new() -> Tally { Tally {} }

pub fn Tally.add(edit self, functions: Functions) {
  claim @functions == old @functions + functions.size
  claim @calls == old @calls + traceable.calls_in(functions)
  claim succeeds == (@functions <= max_functions and @calls <= max_calls)

  @functions += functions.size
  for _, callees in functions { @calls += callees.size }
  if @functions > max_functions or @calls > max_calls {
    fail error.new(
      422,
      "that's over {max_functions} functions or {max_calls} calls",
      code: "too_large",
    )
  }
}

pub fn check_features(mod: ModManifest) {
  starts = mod.features.map((_, functions) => functions.size).sum()
  if mod.features.size > max_features or starts > max_starts {
    fail error.new(
      422,
      "that's over {max_features} features or {max_starts} starts",
      code: "too_large",
    )
  }
}

// About how much memory a name takes.
fn weight(name: Str) -> Int { name.size + 64 }

const empty_version_bytes = 4_096

fn weight_of_functions(functions: Functions) -> Int {
  functions.map((name, callees) => weight(name) + callees.sum(callee => weight(callee))).sum()
}

// A small manifest can lead into a very long chain in its libraries, so chains have their own
// limit.
pub type ChainTally { pub readonly bytes: Int = 0 }

pub fn ChainTally.new() -> ChainTally { ChainTally {} }

pub fn ChainTally.add(edit self, chain: [Text]) {
  @bytes += weight_of_chain(chain)
  if @bytes > max_chain_bytes {
    fail error.new(422, "its chains of calls are too long to show", code: "too_large")
  }
}

fn weight_of_chain(chain: [Text]) -> Int { chain.sum(step => weight(step)) }

pub fn weigh_library(library: Library) -> Int {
  empty_version_bytes + weight_of_functions(library.functions)
}

pub fn weigh_release(release: Release) -> Int {
  chains = release.trace.requests.sum(request => weight_of_chain(request.chain))

  // Each feature is in both the manifest and the trace.
  features =
    release.trace.features.sum(it => weight(it.name) + it.starts.sum(start => weight(start)))
  libraries =
    release.manifest.libraries.map((name, version) => weight(name) + weight(version)).sum()
  functions = weight_of_functions(release.manifest.functions)
  empty_version_bytes + functions + 2 * features + libraries + chains
}

// Counts one more version against its author's quota.
pub fn charge(edit state: State, author: Str, bytes: Int) {
  total = (state.published_bytes.get(author) else 0) + bytes
  if total > max_author_bytes {
    fail error.conflict("you've published as much as one author may", code: "over_quota")
  }

  state.published_bytes.put(author, total)
}

// Call this once the new version is in `state`, and after every other reason to refuse it.
pub fn check_catalog_fits(state: State) {
  if state.catalog_bytes() > settings.Given<CatalogLimit>.get().bytes {
    fail error.conflict("the catalog has no room for that version", code: "catalog_full")
  }
}

pub fn check_room_to_install(state: State, player: Str) {
  if state.installs.count_under(player) >= max_installs {
    fail error.conflict("you can't install more than {max_installs} mods", code: "over_quota")
  }
}
