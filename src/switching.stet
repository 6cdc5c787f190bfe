// The routes by which a player switches features off and on.
import bitset { BitSet }
import error
import json { Json }
import server/http { Request, Response, SignedIn }
import server/verbs { Verbs }
import ./abilities { Ability }
import ./access { Player }
import ./feature_lists { positions_of }
import ./manifest { PackageName, Version }
import ./permissions { Install }
import ./quotas
import ./refusals
import ./room
import ./state { database, State, SwitchOn }
import ./views { GrantsView }

pub fn add_routes(edit router: http.Router<Text>) {
  // However a mod's names are escaped, they all fitted in its manifest.
  router.with(http.Options { max_body: quotas.max_manifest_bytes }, group => {
    group.write("POST /installs/:mod/off", switch_off)
    group.write("POST /installs/:mod/on", switch_on)
  })
}

data Off is Json { features: List<Text> }

// `version` is the one that the player reviewed.
data On is Json { version: Version, features: List<Text> }

fn switch_off(caller: SignedIn<Text>, request: Request, mod: PackageName, off: Off) -> Response {
  claim before save_off(_, _, of_mod, names) { of_mod == mod and names == off.features }

  room.write(request, caller, (state, tx) => {
    install = save_off(edit state, access.writing(tx), mod, off.features)
    http.json_of(200, GrantsView.of(state, mod, install))
  })
}

fn switch_on(caller: SignedIn<Text>, request: Request, mod: PackageName, on: On) -> Response {
  claim before save_on(_, _, of_mod, asked) { of_mod == mod and asked == on }
  claim before State.record_switch_on(_, _, asked) {
    asked.mod == mod and asked.version == on.version
  }

  room.write(request, caller, (state, tx) => {
    install = save_on(edit state, access.writing(tx), mod, on)
    http.json_of(200, GrantsView.of(state, mod, install))
  })
}

// Returns the install as it's saved.
fn save_off(edit state: State, player: Player, mod: Text, names: [Text]) -> Install {
  claim succeeds
    == ((old state).install_of(player.id(), mod) is some(earlier)
      and has_features(old state, mod, earlier.version, names))
  claim if succeeds {
    (old state).install_of(player.id(), mod) is some(earlier)
      and state.install_of(player.id(), mod) is some(saved)
      and identical(saved, result)
      and result.version == earlier.version
      and result.grants == earlier.grants
      and every at: Int {
        result.switches.is_off(at)
            == (earlier.switches.is_off(at) or is_named(old state, mod, earlier.version, at, names))
          and every ability: Ability {
            result.switches.is_held_for(at, ability) == earlier.switches.is_held_for(at, ability)
          }
      }
  }

  var install = player.install(state, mod)
  install.switch_off(find_features(state, mod, install, names))
  player.save(edit state, mod, install)
  install
}

// Returns the install as it's saved.
fn save_on(edit state: State, player: Player, mod: Text, on: On) -> Install {
  claim succeeds
    == ((old state).install_of(player.id(), mod)?.version == on.version
      and has_features(old state, mod, on.version, on.features))
  claim if succeeds {
    (old state).install_of(player.id(), mod) is some(earlier)
      and state.install_of(player.id(), mod) is some(saved)
      and identical(saved, result)
      and result.version == earlier.version
      and result.grants == earlier.grants
      and every at: Int {
        is_left = not is_named(old state, mod, on.version, at, on.features)
        result.switches.is_off(at) == (is_left and earlier.switches.is_off(at))
          and every ability: Ability {
            result.switches.is_held_for(at, ability)
              == (is_left and earlier.switches.is_held_for(at, ability))
          }
      }
  }

  var install = player.install(state, mod)
  if on.version != install.version { fail refusals.other_version() }
  features = find_features(state, mod, install, on.features)
  spec earlier = install
  install.switch_on(features)
  prove every at: Int {
    install.switches.keeps(earlier.switches, at) or features.has(at)
  }

  state.record_switch_on(player.id(), SwitchOn { mod, version: on.version, features })
  player.save(edit state, mod, install)
  install
}

spec fn has_features(state: State, mod: Text, version: Text, names: [Text]) -> Bool {
  state.releases.row((mod, version)) is some(release) and every name in names {
    any feature in release.trace.features { feature.name == name }
  }
}

// Whether the feature at that position has one of the names.
spec fn is_named(state: State, mod: Text, version: Text, at: Int, names: [Text]) -> Bool {
  state.releases.row((mod, version)) is some(release)
    and 0 <= at < release.trace.features.size
    and names.has(release.trace.features[at].name)
}

fn find_features(state: State, mod: Text, install: Install, names: [Text]) -> BitSet {
  claim succeeds == has_features(state, mod, install.version, names)
  claim if succeeds {
    every at: Int {
      result.has(at) == is_named(state, mod, install.version, at, names)
    }
  }

  found = state.read_features(mod, install.version, features => positions_of(names, features))
  found
    else fail error.new(404, "the installed version has no such feature", code: "unknown_feature")
}
