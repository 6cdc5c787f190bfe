// The routes by which a player grants abilities.
import error
import json { Json }
import server/http { Request, Response, SignedIn }
import server/verbs { Verbs }
import ./abilities { Ability }
import ./access { Player }
import ./manifest { PackageName, Version }
import ./permissions { Grant, Install }
import ./refusals
import ./room
import ./state { database, Consent, State }
import ./views { GrantsView }

pub fn add_routes(edit router: http.Router<Text>) {
  router.write("PUT /installs/:mod/grants/:ability", grant_for_good)
  router.write("PUT /sessions/:session/grants/:mod/:ability", grant_for_session)
}

// The version whose request the player was shown. Without it, an update that landed while they were
// deciding would get the grant in its place.
data Seen is Json { version: Version }

fn grant_for_good(
  caller: SignedIn<Text>,
  request: Request,
  mod: PackageName,
  ability: Ability,
  seen: Seen,
) -> Response {
  claim before State.record_consent(_, _, consent) {
    consent.mod == mod
      and consent.version == seen.version
      and consent.grant == Grant { ability, scope: :for_good }
  }

  grant(caller, request, Consent {
    mod,
    version: seen.version,
    grant: Grant { ability, scope: :for_good },
  })
}

fn grant_for_session(
  caller: SignedIn<Text>,
  request: Request,
  session: Str,
  mod: PackageName,
  ability: Ability,
  seen: Seen,
) -> Response {
  claim before State.record_consent(_, _, consent) {
    consent.mod == mod
      and consent.version == seen.version
      and consent.grant == Grant { ability, scope: :session(session) }
  }

  grant(caller, request, Consent {
    mod,
    version: seen.version,
    grant: Grant { ability, scope: :session(session) },
  })
}

fn grant(caller: SignedIn<Text>, request: Request, consent: Consent) -> Response {
  room.write(request, caller, (state, tx) => {
    install = save_grant(edit state, access.writing(tx), consent)
    http.json_of(200, GrantsView.of(state, consent.mod, install))
  })
}

// Returns the install as it's saved.
fn save_grant(edit state: State, player: Player, consent: Consent) -> Install {
  // It's accepted whenever it answers a request of the installed version, in an open session.
  claim succeeds
    == ((old state).install_of(player.id(), consent.mod) is some(install)
      and install.version == consent.version
      and install.requested.has(consent.grant.ability)
      and (old state).is_open(player.id(), consent.grant.scope))
  claim if succeeds {
    state.install_of(player.id(), consent.mod) == result and result.grants.has(consent.grant)
  }

  Grant { ability, scope } = consent.grant
  if scope is :session(session) { player.check_session(state, session) }
  var install = player.install(state, consent.mod)
  install.grant(consent.version, ability, scope) catch refusal {
    fail match refusal {
      :other_version => refusals.other_version()
      :not_requested =>
        error.conflict("the installed version doesn't ask for that ability", code: "not_requested")
    }
  }

  state.record_consent(player.id(), consent)
  player.save(edit state, consent.mod, install)
  install
}
