// One page of the engine's list, and its JSON. A page can come to many megabytes, and a full server
// has no room for that. So it shares its large parts with the catalog, and is sent in pieces.
import json { Encoder, Json }
import ./abilities { Ability }
import ./manifest { PackageName, Version }
import ./permissions { Blocked }
import ./state { State }
import ./tracing { Feature }

// The features were traced through `version` and `libraries`, so the engine has to load just those.
pub data EnabledMod is Json {
  mod: Text,
  version: Text,
  libraries: Frozen<Map<PackageName, Version>>,
  features: List<Feature>,
  blocked: Map<Text, Blocked>,
  ungranted: List<Ability>,
}

pub data Enabled { mods: List<EnabledMod>, next: Text? }
pub Enabled is Json { writes_null = true }

// Whether it has the installed version, its libraries, and just those of its features that the
// session enables, with the reasons for the others, and what to ask for.
pub spec fn EnabledMod.is_right(self, state: State, player: Text, session: Text) -> Bool {
  state.install_of(player, @mod) is some(install)
    and @version == install.version
    and state.releases.row((@mod, @version)) is some(release)
    and identical(@libraries, release.manifest.libraries)
    and every feature: Feature {
      @features.has(feature) == any at, traced in release.trace.features {
        traced == feature and install.enables(feature, at, session)
      }
    }
    and install.explains(@blocked, release.trace.features, session)
    and every ability: Ability {
      @ungranted.has(ability) == install.wants(ability, release.trace.features, session)
    }
}

// Whether it may be too much to send at once.
pub fn Enabled.is_large(self) -> Bool {
  names = @mods.sum(mod => {
    mod.libraries.size + mod.blocked.size + mod.features.sum(feature => feature.starts.size)
  })

  names > 250
}

// The pieces that it adds make up `json.encode(self)`.
pub fn Enabled.write<E>(self, add: fn([u8]) fails E) fails E {
  var out = Encoder.new()
  out.open_object()
  out.add_name("mods")
  out.open_list()
  for mod in @mods { write_mod(edit out, mod, add) }
  out.close_list()
  write_field(edit out, "next", @next)
  out.close_object()
  add(out.finish())
}

fn write_mod<E>(edit out: Encoder, listed: EnabledMod, add: fn([u8]) fails E) fails E {
  EnabledMod { mod, version, libraries, features, blocked, ungranted } = listed
  out.open_object()
  write_field(edit out, "mod", mod)
  write_field(edit out, "version", version)
  out.add_name("libraries")
  out.open_object()
  for name, pinned in libraries.value {
    write_field(edit out, name, pinned)
    add_piece(edit out, add)
  }

  out.close_object()
  out.add_name("features")
  out.open_list()
  for feature in features { write_feature(edit out, feature, add) }
  out.close_list()
  out.add_name("blocked")
  out.open_object()
  for name, reasons in blocked {
    write_field(edit out, name, reasons)
    add_piece(edit out, add)
  }

  out.close_object()
  write_field(edit out, "ungranted", ungranted)
  out.close_object()
  add_piece(edit out, add)
}

fn write_feature<E>(edit out: Encoder, feature: Feature, add: fn([u8]) fails E) fails E {
  Feature { name, starts, needs } = feature
  out.open_object()
  write_field(edit out, "name", name)
  out.add_name("starts")
  out.open_list()
  for start in starts.value {
    out.add_text(start)
    add_piece(edit out, add)
  }

  out.close_list()
  write_field(edit out, "needs", needs)
  out.close_object()
}

fn write_field<T: Json>(edit out: Encoder, name: Str, value: T) {
  out.add_name(name)
  out.add_value(value, json.encode_to<T>)
}

const piece_bytes = 16 << 10

fn add_piece<E>(edit out: Encoder, add: fn([u8]) fails E) fails E {
  if out.text.size >= piece_bytes { add(out.take_written()) }
}
