// The routes by which a player withdraws an ability, or first asks what that would do.
import json { Json }
import server/http { Request, Response, SignedIn }
import server/verbs { Verbs }
import ./abilities { Ability }
import ./access { Player }
import ./manifest { PackageName }
import ./permissions { Grant, Install, Outlook }
import ./room
import ./state { database, Release, State }

pub fn add_routes(edit router: http.Router<Text>) {
  router.read("GET /installs/:mod/grants/:ability/withdrawal", preview)
  router.write("DELETE /installs/:mod/grants/:ability", withdraw)
}

// A session's own grants can enable more features, so each open session has an answer of its own.
data Report is Json {
  ability: Ability,
  version: Text,
  in_new_sessions: Outlook,
  in_open_sessions: Map<Text, Outlook>,
}

spec fn names_survivors(
  outlook: Outlook,
  install: Install,
  release: Release,
  ability: Ability,
  session: Text?,
) -> Bool {
  every name: Text {
    outlook.surviving.has(name) == any at, feature in release.trace.features {
      feature.name == name and install.survives(feature, at, ability, session)
    }
  }
}

spec fn Report.is_right(self, state: State, player: Text, mod: Text, ability: Ability) -> Bool {
  state.install_of(player, mod) is some(install)
    and state.releases.row((mod, install.version)) is some(release)
    and @version == install.version
    and names_survivors(@in_new_sessions, install, release, ability, none)
    and every id, outlook in @in_open_sessions {
      names_survivors(outlook, install, release, ability, id)
    }
}

fn report_on(state: State, player: Player, mod: Text, ability: Ability) -> Report {
  claim succeeds == state.installs.has((player.id(), mod))
  claim if succeeds { result.is_right(state, player.id(), mod, ability) }

  install = player.install(state, mod)
  sessions = player.session_ids(state)
  state.read_features(mod, install.version, features => Report {
    ability,
    version: install.version,
    in_new_sessions: install.outlook_without(ability, features, none),
    in_open_sessions: Map.of(sessions, id => (id, install.outlook_without(ability, features, id))),
  })
}

fn preview(caller: SignedIn<Text>, request: Request, mod: PackageName, ability: Ability) -> Report {
  claim before report_on(_, _, of_mod, of_ability) { of_mod == mod and of_ability == ability }

  database.read(request, state => report_on(state, access.reading(caller), mod, ability))
}

// Unlike a grant, this names no version, and works on a full server, so that nothing keeps a player
// from taking an ability away.
fn withdraw(
  caller: SignedIn<Text>,
  request: Request,
  mod: PackageName,
  ability: Ability,
) -> Response {
  claim before save_withdrawal(_, _, of_mod, of_ability) { of_mod == mod and of_ability == ability }

  room.take_away(request, caller, (state, tx) => {
    http.json_of(200, save_withdrawal(edit state, access.writing(tx), mod, ability))
  })
}

fn save_withdrawal(edit state: State, player: Player, mod: Text, ability: Ability) -> Report {
  claim succeeds == (old state).installs.has((player.id(), mod))
  claim if succeeds { result.is_right(old state, player.id(), mod, ability) }
  claim if succeeds {
    (old state).install_of(player.id(), mod) is some(earlier)
      and state.install_of(player.id(), mod) is some(now)
      and now.version == earlier.version
      and now.requested == earlier.requested
      and identical(now.switches, earlier.switches)
      and (every grant: Grant {
        now.has_dropped(grant) == (grant.ability != ability and earlier.has_dropped(grant))
      })
      and every other: Ability, session: Text? {
        now.allows(other, session) == (other != ability and earlier.allows(other, session))
      }
  }

  report = report_on(state, player, mod, ability)
  var install = player.install(state, mod)
  install.withdraw(ability)
  player.save(edit state, mod, install)
  report
}
