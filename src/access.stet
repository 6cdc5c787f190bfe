// A player may see and change only their own installs and sessions. Handlers look inside those rows
// only through these functions.
import error
import server/http
import server/private_rows { Private, Reader }
import server/saved_state { Tx }
import ./permissions { Install }
import ./state { State }

// Who is asking. The field is private, so that handlers can't read a row themselves.
pub check Player { reader: Reader }

pub fn reading(caller: http.SignedIn<Text>) -> Player {
  claim result.reader.owner == caller.id

  Player { reader: private_rows.read_as(caller.id) }
}

// Who a change is for, which a handler can't set.
pub fn writing(tx: Tx) -> Player {
  claim result.reader.owner == tx.user_id

  Player { reader: private_rows.read_as(tx.user_id) }
}

pub fn Player.id(self) -> Str { @reader.owner }

// The key of one of the player's rows.
pub fn Player.key(self, id: Str) -> (Text, Text) { (@id(), id) }

// Opens a row that was found under the player's own key.
pub fn Player.open<T: Copy>(self, stored: Private<T>) -> T {
  claim stored.owner == @reader.owner

  stored.read(@reader) else panic("a row belongs to the player in its key")
}

pub fn Player.install(self, state: State, mod: Str) -> Install {
  @open(error.found(state.installs.get(@key(mod))))
}

pub fn Player.save(self, edit state: State, mod: Str, install: Install) {
  state.installs.put(@key(mod), Private(@id(), install))
}

// The player's open sessions, oldest first.
pub fn Player.session_ids(self, state: State) -> List<Text> {
  claim every id: Text { result.has(id) == state.sessions.has((@id(), id)) }

  state.sessions.all().under(@id()).keys().map(((_, id)) => id)
}

// A session that has ended, or is someone else's, gets 404.
pub fn Player.check_session(self, state: State, session: Str) {
  if not state.sessions.has(@key(session)) { fail error.not_found("that session isn't open") }
}

// Whether that install is as it was, or is the player's and has only lost grants.
spec fn Player.only_loses_grants(self, before: State, after: State, key: (Text, Text)) -> Bool {
  identical(after.installs.row(key), before.installs.row(key))
    or (key.0 == @id()
      and after.installs.row(key)?.read(@reader) is some(now)
      and before.installs.row(key)?.read(@reader) is some(earlier)
      and now.version == earlier.version
      and now.requested == earlier.requested
      and identical(now.switches, earlier.switches)
      and identical(now.undo, earlier.undo)
      and every grant in now.grants { earlier.grants.has(grant) })
}

// The session's grants go with it.
pub fn Player.end_session(self, edit state: State, session: Str) {
  claim state.sessions.differs_only_at(old state.sessions, (@id(), session))
  claim not state.sessions.has((@id(), session))
  claim every key: (Text, Text) { @only_loses_grants(old state, state, key) }
  claim every mod: Text {
    if state.installs.row((@id(), mod))?.read(@reader) is some(now) {
      every grant in now.grants { grant.scope != :session(session) }
    }
  }

  state.sessions.remove(@key(session))
  spec before = state
  keys = state.installs.keys_in(:under(@id()))
  for done, key in keys {
    invariant every other: (Text, Text) { @only_loses_grants(before, state, other) }
    invariant every i in 0..done {
      state.installs.row(keys[i])?.read(@reader) is some(now)
        and every grant in now.grants { grant.scope != :session(session) }
    }

    var install = @install(state, key.1)
    if install.grants.any(grant => grant.scope == :session(session)) {
      install.end_session(session)
      @save(edit state, key.1, install)
    }
  }
}
