// The memory that new data has to leave free. The store takes data up to three quarters of the
// limit, where a request gets very little. But a withdrawal may have to rewrite part of the store's
// log, which takes a copy of the largest row.
import error
import runtime
import server/http { Request, Response, SignedIn }
import server/saved_state
import ./state { database, State }

// Like `database.write`, for a change that may add data. Its other refusals come first, and a
// repeat of its idempotency key still gets the first reply.
pub fn write(
  request: Request,
  caller: SignedIn<Text>,
  change: saved_state.Edit<State, Response>,
) -> Response {
  has_room = not is_full()
  database.write(request, caller, (state, tx) => {
    reply = change(edit state, edit tx)
    if not has_room {
      fail error.with_client_message(
        error.new(507, "memory is full", code: "memory"),
        "there's no room to save it",
      )
    }

    reply
  })
}

fn is_full() -> Bool {
  limit = runtime.read(:memory_limit) else return false
  runtime.read(:memory_long_lived) is some(used) and used > limit / 3 * 2
}
