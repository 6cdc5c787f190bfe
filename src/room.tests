import runtime
import server/scenarios
import ./helpers { ears_player, enabled, let_listen, new_session, refusal, v1, v2 }
import ./main { with_server }

with scenarios

test "a full server refuses new data, but answers a repeat, a withdrawal and the engine" {
  with_server(() => {
    ann = ears_player("ann")
    session = new_session(ann)
    let_listen(ann, v1)
    keyed = ann.with_header("idempotency-key", "update")
    updated = keyed.put("/installs/ears", v2)

    runtime.simulate_memory_shortage(true)
    expect refusal(ann.post("/installs/ears/undo", v2)) == "507 memory"
    expect refusal(ann.post("/installs/ears/undo", v1)) == "409 other_version"
    expect keyed.put("/installs/ears", v2).body == updated.body
    expect enabled(ann, session) == "commands"
    expect ann.delete("/installs/ears/grants/microphone").status() == 200
    expect enabled(ann, session) == ""
  })
}
