// The queue in which manifests wait to be published.
import error
import tasks
import server/http { Body, Response }
import server/slots
import ./refusals

// The manifests that are waiting may take this much, and one author's half of it. A small one
// counts as more than its size, so that they can't take all of the server's slots for requests.
const max_waiting_bytes = 32 << 20
const min_waiting_bytes = 256 << 10

// A manifest that finds the queue full is refused at once. One that gets in waits this long.
const wait_for_place = 0s
const wait_for_turn = 10s

// One publish may take a fifth of 1 GiB, even if its own manifest is small. So they go one at a
// time, and those that wait haven't been parsed.
pub fn in_turn(body: Body, publish: concurrent fn() -> Response fails error.Error) -> Response {
  reply = slots.run_when_free_by_size(
    "waiting to publish",
    max(body.bytes.size, min_waiting_bytes),
    max_waiting_bytes,
    wait_for_place,
    max_per_tenant: max_waiting_bytes / 2,
    () => slots.run_when_free(
      "publishing",
      () => 1,
      wait_for_turn,
      () => unless_out_of_memory(publish),
    ) else fail refusals.busy(),
  )

  reply else fail refusals.busy()
}

// Other requests may still take the memory that it needs. The library would then say that it's too
// large, or that it may have been saved.
fn unless_out_of_memory(publish: concurrent fn() -> Response fails error.Error) -> Response {
  tasks.isolated(publish) catch tasks.StopReport(stop) {
    if stop.had_side_effect {
      fail error.new(500, "it was stopped", code: "unsure").as_partly_done()
    }

    fail if stop.reason is :panic | :cpu {
      error.new(500, "it was stopped")
    } else {
      refusals.busy()
    }
  }
}
