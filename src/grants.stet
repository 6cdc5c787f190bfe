// The routes by which a player grants abilities.
import error
import json { Json }
import server/http { Request, Response, SignedIn }
import server/verbs { Verbs }
import ./abilities { Ability }
import ./access
import ./manifest { PackageName, Version }
import ./permissions { Scope }
import ./state { database }
import ./views { GrantsView }

pub fn add_routes(edit router: http.Router<Text>) {
  router.write("PUT /installs/:mod/grants/:ability", grant_for_good)
  router.write("PUT /sessions/:session/grants/:mod/:ability", grant_for_session)
}

// The version whose request the player was shown. Without it, an update that landed while they were
// deciding would get the grant in its place.
data Seen is Json { version: Version }

fn grant_for_good(
  caller: SignedIn<Text>,
  request: Request,
  mod: PackageName,
  ability: Ability,
  seen: Seen,
) -> Response {
  grant(caller, request, mod, ability, seen, :for_good)
}

fn grant_for_session(
  caller: SignedIn<Text>,
  request: Request,
  session: Str,
  mod: PackageName,
  ability: Ability,
  seen: Seen,
) -> Response {
  grant(caller, request, mod, ability, seen, :session(session))
}

fn grant(
  caller: SignedIn<Text>,
  request: Request,
  mod: Str,
  ability: Ability,
  seen: Seen,
  scope: Scope,
) -> Response {
  database.write(request, caller, (state, tx) => {
    player = access.writing(tx)
    if scope is :session(session) { player.check_session(state, session) }
    var install = player.install(state, mod)
    install.grant(seen.version, ability, scope) catch refusal {
      fail match refusal {
        :other_version =>
          error.conflict("that version isn't the one that's installed", code: "other_version")
        :not_requested => error.conflict(
          "the installed version doesn't ask for that ability",
          code: "not_requested",
        )
      }
    }

    player.save(edit state, mod, install)
    http.json_of(200, GrantsView.of(install))
  })
}
