// A service that traces which engine abilities a mod's scripts can reach, and lets each player
// grant or withdraw them. NOTES.md lists what must always hold, and README.md says what checks each
// rule.

import cores
import settings
import system
import server/auth
import server/config
import server/http
import server/members
import server/private_rows
import server/saved_state
import server/slots
import ./access
import ./accounts
import ./catalog
import ./chains
import ./engine_list
import ./grants
import ./installs
import ./permissions
import ./previews
import ./promises
import ./publishing
import ./quotas { CatalogLimit }
import ./refusals
import ./room
import ./sessions
import ./state { database }
import ./switching
import ./undoing
import ./withdrawals

// A player's rows can only be read for that player, or to check a change against the rules.
claim never uses private_rows.read_as except [access.reading, access.writing, state.State.rules]

// No change adds a new grant without consent (`State.rules`), and only these two routes record
// that.
claim never uses state.State.record_consent except [grants.grant_for_good, grants.grant_for_session]

// Likewise, only this route switches a feature on or lifts its holds.
claim never uses state.State.record_switch_on except [switching.switch_on]

// The rules let an undo bring grants back, and only this route makes one.
claim never uses permissions.Install.undone except [undoing.undo_update]

// Only the routes that take abilities away, and the library's accounts, may use the last of memory.
claim never uses saved_state.Database.write except [room.write, room.take_away, accounts.add_routes]

claim never uses room.take_away except [
  withdrawals.withdraw,
  installs.uninstall,
  sessions.end_session,
]

fn add_routes(edit router: http.Router<Text>) {
  accounts.add_routes(edit router)
  publishing.add_routes(edit router)
  catalog.add_routes(edit router)
  chains.add_routes(edit router)
  installs.add_routes(edit router)
  previews.add_routes(edit router)
  undoing.add_routes(edit router)
  sessions.add_routes(edit router)
  engine_list.add_routes(edit router)
  grants.add_routes(edit router)
  withdrawals.add_routes(edit router)
  switching.add_routes(edit router)
  router.health("/healthz", () => true)
}

fn sign_in(request: http.SignInRequest) -> auth.SignIn<Text> {
  members.identify_caller(request, database.members())
}

// HOSTS lists the names that the server answers to, DATA is the folder for its data, and
// CATALOG_MIB limits what may be published.
fn main() {
  system.private_file_modes()  // so that this machine's other users can't read what it saves
  host = settings.host("HOST") else "127.0.0.1"
  port = settings.port("PORT") else 8080
  catalog_limit = CatalogLimit.from_settings()

  // Each idempotency key keeps its reply in memory, so one member's can take about 27 MB.
  store_options = saved_state.Options { max_idempotency_keys_per_caller: 10_000 }
  http_config = http.Config { max_body: 65_536, max_kept_response: 2_000, calls_per_tenant: 16 }

  // Check the settings first, since opening the data may upgrade it, and that can't be undone.
  http_config.validate(host)
  with settings.Given = settings.give(catalog_limit),
      slots.Slots = slots.SlotTable.new(),
      saved_state.Store = database.open(store_options) {
    // Up to four cores serve requests. They share what's provided above, and each has its own
    // copy of anything that's created inside this call.
    cores.each(config.core_count(port), _ => {
      http.serve(
        host,
        port,
        http_config,
        sign_in,
        refusals.respond,
        add_routes,
        store: database.upkeep(),
        order: room.DropLargeReplies {},
      )
    })
  }
}
