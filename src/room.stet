// What the server refuses as memory runs short, so that a player can still take an ability away and
// the engine can still learn of it. These are all the levels, as shares of the memory limit.
//
//   Data takes 2/3   Memory is *full*, and `write` refuses. This leaves room for a withdrawal to
//                    rewrite part of the store's log, which takes a copy of the largest row.
//   Data takes 3/4   The store itself takes no more data, and a request gets very little.
//   80% is in use    A read's large reply is dropped.
//   83% is in use    So is a write's. It has more, so that stalled reads can't keep a player from
//                    the report on a withdrawal. The gap above this is for small stalled replies.
//   7/8 is in use    The runtime stops any request that needs over 64 KB, as the engine's list and
//                    a withdrawal may.
import error
import runtime
import server/http { Arrived, OrderSteps, Request, Response, SignedIn }
import server/rules
import server/saved_state
import ./state { database, State }

const thirds_for_data = 2
const percent_for_reads = 80
const percent_for_writes = 83

// ## Changes

// Like `database.write`, for a change that may add data. Its other refusals come first, and a
// repeat of its idempotency key still gets the first reply.
pub fn write(
  request: Request,
  caller: SignedIn<Text>,
  change: saved_state.Edit<State, Response>,
) -> Response {
  has_room = not is_full()
  database.write(request, caller, (state, tx) => {
    reply = change(edit state, edit tx)
    if not has_room {
      fail error.with_client_message(
        error.new(507, "memory is full", code: "memory"),
        "there's no room to save it",
      )
    }

    reply
  })
}

// Like `database.write`, for a change that only takes abilities away, which works on a full server.
// It's safe to repeat, so it ignores an idempotency key, which the store could refuse.
pub fn take_away(
  request: Request,
  caller: SignedIn<Text>,
  change: saved_state.Edit<State, Response>,
) -> Response {
  database.write(request, rules.caller(caller).ignore_idempotency_key(), (state, tx) => {
    tx.allow_when_full()
    change(edit state, edit tx)
  })
}

fn is_full() -> Bool {
  limit = runtime.read(:memory_limit) else return false
  runtime.read(:memory_long_lived) is some(used) and used > limit / 3 * thirds_for_data
}

// ## Large replies

// A larger reply is held until its caller has read it, and the library's limit on those is more
// than a full server has left.
const small_reply_bytes = 64 << 10

pub fn can_send_large_read() -> Bool { can_send_large(percent_for_reads) }

// Data alone may come close to that share, and a few large replies still have to get through.
fn can_send_large(percent: Int) -> Bool {
  limit = runtime.read(:memory_limit) else return true
  used = runtime.read(:memory) else return true
  data_bytes = runtime.read(:memory_long_lived) else return true
  used <= max(limit / 100 * percent, data_bytes + limit / 64)
}

// The usual order, but it drops a large reply that there's no room for. The caller is told what the
// library would say if the request had run out of memory at that point.
pub data DropLargeReplies {}

pub DropLargeReplies is http.Order<Text> {
  fn answer(self, edit arrived: Arrived<Text>, steps: OrderSteps<Text>) -> Response {
    reply = http.UsualOrder {}.answer(edit arrived, steps)
    is_large = reply.bytes() is some(body) and body.size > small_reply_bytes
    if not is_large { return reply }

    if arrived.request().method is "GET" | "HEAD" {
      if not can_send_large_read() {
        fail error.with_client_message(
          error.unavailable(),
          "the service is low on memory right now",
        )
      }
    } else if not can_send_large(percent_for_writes) {
      fail error.new(500, "there's no room for its reply", code: "unsure").as_partly_done()
    }

    reply
  }
}
