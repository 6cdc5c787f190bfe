import server/scenarios { kill, start }
import ./helpers { install, publish_chat, radio_player, sign_up }
import ./main { with_server }

with scenarios

test "an install shows its requests, grants nothing, and outlasts a crash" {
  with_server(() => {
    publish_chat()
    ann = sign_up("ann")
    installed = install(ann, "chat", "1")
    expect installed.json_at("mod") == ann.get("/mods/chat/1").body
    expect installed.json_at("grants") == "[]"
    expect installed.json_at("ungranted") == `["network","microphone"]`

    kill()
    start([])
    expect ann.get("/installs/chat").body == installed.body
    expect sign_up("bo").get("/installs/chat").status() == 404
  })
}

test "a player chooses when to update, and can go back or uninstall" {
  with_server(() => {
    publish_chat()
    ann = sign_up("ann")
    for version in ["1", "2", "2", "1"] {
      expect install(ann, "chat", version).status() == 200
      expect ann.get("/installs").json_at("installs")
        == "[\{\"mod\":\"chat\",\"version\":\"{version}\"}]"
    }

    expect install(ann, "chat", "9").status() == 404
    expect install(ann, "audio", "1").status() == 404
    expect ann.get("/installs/chat").text_at("mod.version") == "1"

    expect ann.delete("/installs/chat").status() == 204
    expect ann.delete("/installs/chat").status() == 404
    expect ann.get("/installs").int_at("installs.size") == 0
  })
}

test "undo_to is the version before the last update, until the mod is uninstalled" {
  with_server(() => {
    ann = radio_player("ann")
    expect ann.get("/installs/radio/update?version=2").text_at("after.undo_to") == "1"
    expect ann.get("/installs/radio").json_at("undo_to") == "null"
    expect install(ann, "radio", "2").text_at("undo_to") == "1"
    for _ in 0..2 { expect install(ann, "radio", "3").text_at("undo_to") == "2" }

    kill()
    start([])
    expect ann.get("/installs/radio").text_at("undo_to") == "2"
    expect ann.delete("/installs/radio").status() == 204
    expect install(ann, "radio", "2").json_at("undo_to") == "null"
  })
}
