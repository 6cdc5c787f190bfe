// One page of the engine's list, and its JSON. A mod can come to many megabytes, and a full server
// has no room for that. So a page shares its large parts with the catalog, and is sent in pieces.
import json { Encoder, Json }
import ./abilities { Ability }
import ./manifest { PackageName, Version }
import ./permissions { Blocked }
import ./state { State }
import ./tracing { Feature }

// The features were traced through `version` and `libraries`, so the engine has to load just those.
pub data EnabledMod is Json {
  mod: Text,
  version: Text,
  libraries: Frozen<Map<PackageName, Version>>,
  features: List<Feature>,
  blocked: Map<Text, Blocked>,
  ungranted: List<Ability>,
}

// `bytes` has each mod's `json_bytes`, and one for its comma.
pub data Enabled { mods: List<EnabledMod> = [], next: Text? = none, bytes: Size = 0 }

pub Enabled is Json {
  writes_null = true
  skip bytes
}

// Whether it has the installed version, its libraries, and just those of its features that the
// session enables, with the reasons for the others, and what to ask for.
pub spec fn EnabledMod.is_right(self, state: State, player: Text, session: Text) -> Bool {
  state.install_of(player, @mod) is some(install)
    and @version == install.version
    and state.releases.row((@mod, @version)) is some(release)
    and identical(@libraries, release.manifest.libraries)
    and every feature: Feature {
      @features.has(feature) == any at, traced in release.trace.features {
        traced == feature and install.enables(feature, at, session)
      }
    }
    and install.explains(@blocked, release.trace.features, session)
    and every ability: Ability {
      @ungranted.has(ability) == install.wants(ability, release.trace.features, session)
    }
}

// With its `next`, a small page is under 64 KiB. The server library sends that all at once, and
// has room for it on every connection.
const small_page_bytes = 64_000

pub fn Enabled.is_large(self) -> Bool { @bytes > small_page_bytes }

// Returns false if the mod has to wait for the next page. Only the first can make a page large.
pub fn Enabled.add_if_room(edit self, take mod: EnabledMod) -> Bool {
  bytes = @bytes + mod.json_bytes() + 1
  if bytes > small_page_bytes and not @mods.is_empty() { return false }

  @mods.push(mod)
  @bytes = bytes
  true
}

data TooLarge {}

// The size of its JSON. The count stops soon after it has passed a small page's.
pub fn EnabledMod.json_bytes(self) -> Size {
  var out = Encoder.new(), bytes = 0
  write_mod(edit out, self, piece => {
    bytes += piece.size
    if bytes > small_page_bytes { fail TooLarge {} }
  }) catch TooLarge(_) {}

  bytes + out.text.size
}

// The pieces that it adds make up `json.encode(self)`.
pub fn Enabled.write<E>(self, add: fn([u8]) fails E) fails E {
  var out = Encoder.new()
  out.open_object()
  out.add_name("mods")
  out.open_list()
  for mod in @mods { write_mod(edit out, mod, add) }
  out.close_list()
  write_field(edit out, "next", @next)
  out.close_object()
  add(out.finish())
}

fn write_mod<E>(edit out: Encoder, listed: EnabledMod, add: fn([u8]) fails E) fails E {
  EnabledMod { mod, version, libraries, features, blocked, ungranted } = listed
  out.open_object()
  write_field(edit out, "mod", mod)
  write_field(edit out, "version", version)
  out.add_name("libraries")
  out.open_object()
  for name, pinned in libraries.value {
    write_field(edit out, name, pinned)
    add_piece(edit out, add)
  }

  out.close_object()
  out.add_name("features")
  out.open_list()
  for feature in features { write_feature(edit out, feature, add) }
  out.close_list()
  out.add_name("blocked")
  out.open_object()
  for name, reasons in blocked {
    write_field(edit out, name, reasons)
    add_piece(edit out, add)
  }

  out.close_object()
  write_field(edit out, "ungranted", ungranted)
  out.close_object()
  add_piece(edit out, add)
}

fn write_feature<E>(edit out: Encoder, feature: Feature, add: fn([u8]) fails E) fails E {
  Feature { name, starts, needs } = feature
  out.open_object()
  write_field(edit out, "name", name)
  out.add_name("starts")
  out.open_list()
  for start in starts.value {
    out.add_text(start)
    add_piece(edit out, add)
  }

  out.close_list()
  write_field(edit out, "needs", needs)
  out.close_object()
}

fn write_field<T: Json>(edit out: Encoder, name: Str, value: T) {
  out.add_name(name)
  out.add_value(value, json.encode_to<T>)
}

const piece_bytes = 16 << 10

fn add_piece<E>(edit out: Encoder, add: fn([u8]) fails E) fails E {
  if out.text.size >= piece_bytes { add(out.take_written()) }
}
