// The routes that start, list and end sessions. A *session* is one run of the game, and has nothing
// to do with logging in.
import json { Json }
import server/http { Created, Reply, Request, Response, SignedIn }
import server/private_rows { Private }
import server/verbs { Verbs }
import ./access
import ./room
import ./state { database, Session }

// A game that crashes never ends its session. So that those can't lock a player out, starting one
// more than this ends the oldest.
const max_open_sessions = 20

pub fn add_routes(edit router: http.Router<Text>) {
  router.read("GET /sessions", list)
  router.write("POST /sessions", start_session)
  router.write("DELETE /sessions/:session", end_session)
}

data Listed is Json { id: Text, started_at: Moment }
data Listing is Json { sessions: List<Listed> }

fn list(caller: SignedIn<Text>, request: Request) -> Listing {
  database.read(request, state => {
    player = access.reading(caller)
    sessions = state.sessions.all()
      .under(player.id())
      .to_list()
      .map((((_, id), stored)) => { Listed { id, started_at: player.open(stored).started_at } })

    Listing { sessions }
  })
}

// `ended` is the session that had to make room for this one.
data Started { id: Text, ended: Text? }
Started is Json { writes_null = true }

fn start_session(caller: SignedIn<Text>, request: Request) -> Response {
  room.write(request, caller, (state, tx) => {
    player = access.writing(tx)
    open = player.session_ids(state)
    ended: Text? = if open.size >= max_open_sessions { open[0] } else { none }
    if ended is some(oldest) { player.end_session(edit state, oldest) }

    id = tx.new_id()
    state.sessions.insert(player.key(id), Private(player.id(), Session { started_at: tx.now }))
    Created(Started { id, ended }).respond()
  })
}

fn end_session(caller: SignedIn<Text>, request: Request, session: Str) -> Response {
  room.take_away(request, caller, (state, tx) => {
    player = access.writing(tx)
    player.check_session(state, session)
    player.end_session(edit state, session)
    http.empty(204)
  })
}
