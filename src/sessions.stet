// The engine's routes. A *session* is one run of the game, and has nothing to do with logging in.
import json { Json }
import server/http { Created, Reply, Request, Response, SignedIn }
import server/private_rows { Private }
import server/slots
import server/store
import server/verbs { Verbs }
import ./access { Player }
import ./engine_list { Enabled, EnabledMod }
import ./refusals
import ./room
import ./state { database, Session, State }
import ./tracing { Feature }
import ./views { Paging }

// A game that crashes never ends its session. So that those can't lock a player out, starting one
// more than this ends the oldest.
const max_open_sessions = 20

pub fn add_routes(edit router: http.Router<Text>) {
  router.read("GET /sessions", list)
  router.write("POST /sessions", start_session)
  router.write("DELETE /sessions/:session", end_session)
  router.stream("GET /sessions/:session/features", list_enabled)
}

data Listed is Json { id: Text, started_at: Moment }
data Listing is Json { sessions: List<Listed> }

fn list(caller: SignedIn<Text>, request: Request) -> Listing {
  database.read(request, state => {
    player = access.reading(caller)
    sessions = state.sessions.all()
      .under(player.id())
      .to_list()
      .map((((_, id), stored)) => { Listed { id, started_at: player.open(stored).started_at } })

    Listing { sessions }
  })
}

// `ended` is the session that had to make room for this one.
data Started { id: Text, ended: Text? }
Started is Json { writes_null = true }

fn start_session(caller: SignedIn<Text>, request: Request) -> Response {
  room.write(request, caller, (state, tx) => {
    player = access.writing(tx)
    open = player.session_ids(state)
    ended: Text? = if open.size >= max_open_sessions { open[0] } else { none }
    if ended is some(oldest) { player.end_session(edit state, oldest) }

    id = tx.new_id()
    state.sessions.insert(player.key(id), Private(player.id(), Session { started_at: tx.now }))
    Created(Started { id, ended }).respond()
  })
}

fn end_session(caller: SignedIn<Text>, request: Request, session: Str) -> Response {
  room.take_away(request, caller, (state, tx) => {
    player = access.writing(tx)
    player.check_session(state, session)
    player.end_session(edit state, session)
    http.empty(204)
  })
}

fn list_enabled(
  caller: SignedIn<Text>,
  edit out: http.Stream,
  request: Request,
  session: Str,
  paging: Paging,
) {
  claim if succeeds { send_page returned _ }
  claim before send_page(_, sent) {
    any enabled_in(_, player, asked, _) returned enabled {
      player.id() == caller.id and asked == session and identical(enabled, sent)
    }
  }

  // Others' downloads can only hold up a page whose one mod isn't ordinary.
  claim before send_large_page(_, sent) {
    sent.mods.size == 1 and sent.mods[0].json_bytes() > 60_000
  }

  page = database.read(request, state => enabled_in(state, access.reading(caller), session, paging))
  if page.is_large() { send_large_page(edit out, page) } else { send_page(edit out, page) }
}

// A caller who stops reading holds a page and a stream, so only this many may be large at once.
const large_pages = slots.Limit { name: "large pages", max_per_key: 128 }

fn send_large_page(edit out: http.Stream, page: Enabled) {
  if not room.can_send_large_read() { fail refusals.busy() }
  slots.try_run(large_pages, "all", () => send_page(edit out, page)) else fail refusals.busy()
}

fn send_page(edit out: http.Stream, page: Enabled) {
  out.send_with(http.json(200, ""), to => page.write(piece => to.add(piece)))
}

fn enabled_in(state: State, player: Player, session: Text, paging: Paging) -> Enabled {
  claim succeeds == state.sessions.has((player.id(), session))
  claim if succeeds and state.installs_follow_releases() {
    every listed in result.mods { listed.is_right(state, player.id(), session) }
  }

  claim if succeeds and result.is_large() {
    result.mods.size == 1 and result.mods[0].json_bytes() > 60_000
  }

  player.check_session(state, session)
  var page = Enabled {}
  for mod in installed_mods(state, player, paging.from, paging.limit).items {
    if not page.add_if_room(enabled_mod(state, player, mod, session)) { break }
  }

  // The page may have ended early, and only the store can make a cursor for where it did.
  page.next = installed_mods(state, player, paging.from, page.mods.size).next
  page
}

fn installed_mods(state: State, player: Player, from: Str, limit: Int) -> store.Page<Text> {
  claim every mod in result.items { state.installs.has((player.id(), mod)) }

  state.installs.all().under(player.id()).page(from, limit, ((_, mod), _) => mod)
}

fn enabled_mod(state: State, player: Player, mod: Text, session: Text) -> EnabledMod {
  claim succeeds == state.installs.has((player.id(), mod))
  claim if succeeds {
    result.mod == mod and result.is_right(state, player.id(), session)
  }

  install = player.install(state, mod)
  features = state.read_features(mod, install.version, all => install.enabled(all, session))
  EnabledMod {
    mod,
    version: install.version,
    libraries: state.libraries_of(mod, install),
    features,
    blocked: state.read_features(mod, install.version, all => install.blocked(all, session)),
    ungranted: state.read_features(mod, install.version, all => install.ungranted(all, session)),
  }
}
