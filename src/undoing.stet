// The route by which a player takes back a mod's last update.
import error
import json { Json }
import server/http { Request, Response, SignedIn }
import server/verbs { Verbs }
import ./access { Player }
import ./manifest { PackageName, Version }
import ./permissions { Grant, Install }
import ./refusals
import ./room
import ./state { database, State }
import ./views { InstallView }

pub fn add_routes(edit router: http.Router<Text>) {
  router.write("POST /installs/:mod/undo", undo_update)
}

// The version to leave. Without it, an update that landed meanwhile would be undone in its place.
data Installed is Json { version: Version }

fn undo_update(
  caller: SignedIn<Text>,
  request: Request,
  mod: PackageName,
  installed: Installed,
) -> Response {
  claim before save_undo(_, _, of_mod, version) { of_mod == mod and version == installed.version }

  room.write(request, caller, (state, tx) => {
    install = save_undo(edit state, access.writing(tx), mod, installed.version)
    http.json_of(200, InstallView.of(state, mod, install))
  })
}

// Whether `install` is what an undo makes of the player's `earlier`.
pub spec fn is_undone(
  state: State,
  player: Text,
  mod: Text,
  earlier: Install,
  install: Install,
) -> Bool {
  install.undoes(earlier)
    and state.has_undone_switches(mod, earlier, install)
    and state.requested_by(mod, install.version) == install.requested
    and every grant: Grant {
      comes_back = earlier.has_dropped(grant) and state.is_open(player, grant.scope)
      install.grants.has(grant)
        == (install.requested.has(grant.ability) and (earlier.grants.has(grant) or comes_back))
    }
}

// Returns the install as it's saved.
fn save_undo(edit state: State, player: Player, mod: Text, version: Text) -> Install {
  claim succeeds
    == ((old state).install_of(player.id(), mod) is some(earlier)
      and earlier.version == version
      and earlier.undo is not none)
  claim if succeeds {
    (old state).install_of(player.id(), mod) is some(earlier)
      and is_undone(old state, player.id(), mod, earlier, result)
      and identical(state.install_of(player.id(), mod), some(result))
  }

  // It changes no other mod, and no session.
  claim state.installs.differs_only_at(old state.installs, (player.id(), mod))
  claim identical(state.sessions, old state.sessions)

  earlier = player.install(state, mod)
  if version != earlier.version { fail refusals.other_version() }
  undo = earlier.undo else fail error.conflict("there's no update to undo", code: "nothing_to_undo")

  requested = state.requested_by(mod, undo.version) else panic("a version stays published")
  open_sessions = player.session_ids(state)
  install = state.read_move(mod, version, undo.version, move => {
    earlier.undone(undo, requested, move, open_sessions)
  })

  player.save(edit state, mod, install)
  install
}
