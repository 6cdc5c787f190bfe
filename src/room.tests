import runtime
import server/scenarios
import ./helpers { ears_player, enabled, grant_all, install, new_session, refusal, undo }
import ./main { with_server }

with scenarios

test "a full server refuses new data, but answers a repeat, a withdrawal and the engine" {
  with_server(() => {
    ann = ears_player("ann")
    session = new_session(ann)
    grant_all(ann, "ears", "1", ["microphone"])
    keyed = ann.with_header("idempotency-key", "update")
    updated = install(keyed, "ears", "2")

    runtime.simulate_memory_shortage(true)
    expect refusal(undo(ann, "ears", "2")) == "507 memory"
    expect refusal(undo(ann, "ears", "1")) == "409 other_version"
    expect install(keyed, "ears", "2").body == updated.body
    expect enabled(ann, session) == "commands"
    expect ann.delete("/installs/ears/grants/microphone").status() == 200
    expect enabled(ann, session) == ""
  })
}
