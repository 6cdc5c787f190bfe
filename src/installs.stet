// The routes by which a player installs, updates and removes mods.
import error
import json { Json }
import server/http { Request, Response, SignedIn }
import server/verbs { Verbs }
import ./abilities { Ability }
import ./access { Player }
import ./manifest { PackageName, Version }
import ./permissions { Install }
import ./quotas
import ./room
import ./state { database, State }
import ./views { InstallView, Paging }

pub fn add_routes(edit router: http.Router<Text>) {
  router.read("GET /installs", list)
  router.read("GET /installs/:mod", show)
  router.write("PUT /installs/:mod", install_or_update)
  router.write("DELETE /installs/:mod", uninstall)
}

data Listed is Json { mod: Text, version: Text }
data Listing { installs: List<Listed>, next: Text? }
Listing is Json { writes_null = true }

fn list(caller: SignedIn<Text>, request: Request, paging: Paging) -> Listing {
  database.read(request, state => {
    player = access.reading(caller)
    rows = state.installs.all().under(player.id())
    page = rows.page(paging.from, paging.limit, ((_, mod), stored) => {
      Listed { mod, version: player.open(stored).version }
    })

    Listing { installs: page.items, next: page.next }
  })
}

fn show(caller: SignedIn<Text>, request: Request, mod: PackageName) -> InstallView {
  database.read(request, state => {
    InstallView.of(state, mod, access.reading(caller).install(state, mod))
  })
}

data Choice is Json { version: Version }

// The reply shows each of the version's requests, before the player can grant it.
fn install_or_update(
  caller: SignedIn<Text>,
  request: Request,
  mod: PackageName,
  choice: Choice,
) -> Response {
  room.write(request, caller, (state, tx) => {
    install = save_install(edit state, access.writing(tx), mod, choice.version)
    http.json_of(200, InstallView.of(state, mod, install))
  })
}

// Returns the install as it's saved.
fn save_install(edit state: State, player: Player, mod: Text, version: Text) -> Install {
  claim succeeds
    == ((old state).releases.has((mod, version))
      and ((old state).installs.has((player.id(), mod))
        or (old state).installs.count_under(player.id()) < 1_000))
  claim if succeeds {
    state.install_of(player.id(), mod) == result and result.version == version
  }

  // An update saves just what a preview is made from, and a first install has no feature stopped.
  claim if succeeds {
    if (old state).install_of(player.id(), mod) is some(earlier) {
      identical(state.install_of(player.id(), mod), some(updated(old state, mod, earlier, version)))
    } else {
      every at: Int { not result.switches.stops(at) }
    }
  }

  // It keeps just the grants that this version asks for too.
  claim if succeeds and (old state).install_of(player.id(), mod) is some(earlier) {
    every ability: Ability, session: Text? {
      result.allows(ability, session)
        == (earlier.allows(ability, session) and result.requested.has(ability))
    }
  }

  claim identical(state.sessions, old state.sessions)

  install = if state.installs.has(player.key(mod)) {
    updated(state, mod, player.install(state, mod), version)
  } else {
    requested = error.found(state.requested_by(mod, version))
    quotas.check_room_to_install(state, player.id())
    Install(version, requested)
  }

  player.save(edit state, mod, install)
  install
}

// What an update to that version makes of the install.
pub fn updated(state: State, mod: Text, earlier: Install, version: Text) -> Install {
  claim if succeeds {
    every grant in result.grants { earlier.grants.has(grant) }
  }

  requested = error.found(state.requested_by(mod, version))
  if version == earlier.version { return earlier }

  var install = copy earlier
  state.read_move(mod, earlier.version, version, move => install.update(version, requested, move))
  install
}

// The mod's grants and switches go with it.
fn uninstall(caller: SignedIn<Text>, request: Request, mod: PackageName) -> Response {
  room.take_away(request, caller, (state, tx) => {
    key = access.writing(tx).key(mod)
    if not state.installs.has(key) { fail error.not_found() }
    state.installs.remove(key)
    http.empty(204)
  })
}
