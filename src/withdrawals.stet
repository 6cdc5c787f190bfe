// The routes by which a player withdraws an ability, or first asks what that would do.
import json { Json }
import server/http { Request, Response, SignedIn }
import server/verbs { Verbs }
import ./abilities { Ability }
import ./access { Player }
import ./manifest { PackageName }
import ./permissions { Outlook }
import ./state { database, State }

pub fn add_routes(edit router: http.Router<Text>) {
  router.read("GET /installs/:mod/grants/:ability/withdrawal", preview)
  router.write("DELETE /installs/:mod/grants/:ability", withdraw)
}

// A session's own grants can enable more features, so each open session has an answer of its own.
data Report is Json {
  ability: Ability,
  version: Text,
  in_new_sessions: Outlook,
  in_open_sessions: Map<Text, Outlook>,
}

fn report_on(state: State, player: Player, mod: Str, ability: Ability) -> Report {
  install = player.install(state, mod)
  features = state.features_of(mod, install)
  Report {
    ability,
    version: install.version,
    in_new_sessions: install.outlook_without(ability, features, none),
    in_open_sessions: Map.of(
      player.session_ids(state),
      id => (id, install.outlook_without(ability, features, id)),
    ),
  }
}

fn preview(caller: SignedIn<Text>, request: Request, mod: PackageName, ability: Ability) -> Report {
  database.read(request, state => report_on(state, access.reading(caller), mod, ability))
}

// Unlike a grant, this names no version, and works on a full server, so that nothing keeps a player
// from taking an ability away.
fn withdraw(
  caller: SignedIn<Text>,
  request: Request,
  mod: PackageName,
  ability: Ability,
) -> Response {
  database.write(request, caller, (state, tx) => {
    tx.allow_when_full()
    player = access.writing(tx)
    report = report_on(state, player, mod, ability)
    var install = player.install(state, mod)
    install.withdraw(ability)
    player.save(edit state, mod, install)
    http.json_of(200, report)
  })
}
