// The memory that large replies have to leave free. A reply is held until its caller has read it,
// and the library's limit on those is more than a full server has left. At seven eighths of memory,
// the runtime stops any request that needs over 64 KB, as the engine's list and a withdrawal may.
import error
import runtime
import server/http { Arrived, OrderSteps, Response }

const small_reply_bytes = 64 << 10

// The gaps between these and seven eighths are for stalled replies that are small. A write has
// more, so that stalled reads can't keep a player from the report on a withdrawal.
const percent_for_reads = 80
const percent_for_writes = 83

pub fn has_room_for_read() -> Bool { has_room(percent_for_reads) }

// Data alone may come close to that share, and a few large replies still have to get through.
fn has_room(percent: Int) -> Bool {
  limit = runtime.read(:memory_limit) else return true
  used = runtime.read(:memory) else return true
  data_bytes = runtime.read(:memory_long_lived) else return true
  used <= max(limit / 100 * percent, data_bytes + limit / 64)
}

// The usual order, but it drops a large reply that there's no room for. The caller is told what the
// library would say if the request had run out of memory at that point.
pub data LeavingRoom {}

pub LeavingRoom is http.Order<Text> {
  fn answer(self, edit arrived: Arrived<Text>, steps: OrderSteps<Text>) -> Response {
    reply = http.UsualOrder {}.answer(edit arrived, steps)
    is_large = reply.bytes() is some(body) and body.size > small_reply_bytes
    if not is_large { return reply }

    if arrived.request().method is "GET" | "HEAD" {
      if not has_room_for_read() {
        fail error.with_client_message(
          error.unavailable(),
          "the service is low on memory right now",
        )
      }
    } else if not has_room(percent_for_writes) {
      fail error.new(500, "there's no room for its reply", code: "unsure").as_partly_done()
    }

    reply
  }
}
