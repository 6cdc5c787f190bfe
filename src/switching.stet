// The routes by which a player switches features off and on.
import bitset { BitSet }
import error
import json { Json }
import server/http { Request, Response, SignedIn }
import server/verbs { Verbs }
import ./access { Player }
import ./manifest { PackageName, Version }
import ./permissions { Install }
import ./quotas
import ./refusals
import ./state { database, State, SwitchOn }
import ./switches
import ./views { GrantsView }

pub fn add_routes(edit router: http.Router<Text>) {
  // However a mod's names are escaped, they all fitted in its manifest.
  router.with(http.Options { max_body: quotas.max_manifest_bytes }, group => {
    group.write("POST /installs/:mod/off", switch_off)
    group.write("POST /installs/:mod/on", switch_on)
  })
}

data Off is Json { features: List<Text> }

// `version` is the one that the player reviewed.
data On is Json { version: Version, features: List<Text> }

fn switch_off(caller: SignedIn<Text>, request: Request, mod: PackageName, off: Off) -> Response {
  database.write(request, caller, (state, tx) => {
    install = save_off(edit state, access.writing(tx), mod, off.features)
    http.json_of(200, GrantsView.of(state, mod, install))
  })
}

fn switch_on(caller: SignedIn<Text>, request: Request, mod: PackageName, on: On) -> Response {
  database.write(request, caller, (state, tx) => {
    install = save_on(edit state, access.writing(tx), mod, on)
    http.json_of(200, GrantsView.of(state, mod, install))
  })
}

// Returns the install as it's saved.
fn save_off(edit state: State, player: Player, mod: Text, names: [Text]) -> Install {
  var install = player.install(state, mod)
  install.switch_off(find_features(state, mod, install, names))
  player.save(edit state, mod, install)
  install
}

// Returns the install as it's saved.
fn save_on(edit state: State, player: Player, mod: Text, on: On) -> Install {
  var install = player.install(state, mod)
  if on.version != install.version { fail refusals.other_version() }
  features = find_features(state, mod, install, on.features)
  install.switch_on(features)
  state.record_switch_on(player.id(), SwitchOn { mod, version: on.version, features })
  player.save(edit state, mod, install)
  install
}

fn find_features(state: State, mod: Text, install: Install, names: [Text]) -> BitSet {
  found =
    state.read_features(mod, install.version, features => switches.positions_of(names, features))
  found
    else fail error.new(404, "the installed version has no such feature", code: "unknown_feature")
}
