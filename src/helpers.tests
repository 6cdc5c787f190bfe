// What the scenes share. They run the real server on a simulated network, disk and clock.
import json
import server/scenarios { Reply, TestClient, anonymous, as_user }

pub fn sign_up(name: Str) -> TestClient {
  as_user(name).with_login(anonymous().post("/join", "name={name}&password={name}+password", :form))
}

pub fn log_in(name: Str) -> TestClient {
  as_user(name)
    .with_login(anonymous().post("/login", "name={name}&password={name}+password", :form))
}

pub fn refusal(reply: Reply) -> Text { "{reply.status()} {reply.text_at("error")}" }

// ## A player's requests

fn naming(version: Str) -> json.Writer { json.object().put("version", version) }

// This also updates a mod that's already installed.
pub fn install(player: TestClient, mod: Str, version: Str) -> Reply {
  player.put("/installs/{mod}", naming(version).finish())
}

pub fn undo(player: TestClient, mod: Str, version: Str) -> Reply {
  player.post("/installs/{mod}/undo", naming(version).finish())
}

// The grant is for good if there's no session.
pub fn grant_one(
  player: TestClient,
  mod: Str,
  version: Str,
  ability: Str,
  session: Text? = none,
) -> Reply {
  path = if session is some(id) {
    "/sessions/{id}/grants/{mod}/{ability}"
  } else {
    "/installs/{mod}/grants/{ability}"
  }

  player.put(path, naming(version).finish())
}

// Each of the grants has to be accepted.
pub fn grant_all(
  player: TestClient,
  mod: Str,
  version: Str,
  abilities: [Text],
  session: Text? = none,
) {
  for ability in abilities {
    expect grant_one(player, mod, version, ability, session).status() == 200
  }
}

pub fn turn_off(player: TestClient, mod: Str, features: List<Text>) -> Reply {
  player.post("/installs/{mod}/off", json.object().put("features", features).finish())
}

pub fn turn_on(player: TestClient, mod: Str, version: Str, features: List<Text>) -> Reply {
  player.post("/installs/{mod}/on", naming(version).put("features", features).finish())
}

pub fn new_session(player: TestClient) -> Text { player.post("/sessions", "").text_at("id") }

// The names of the features that the engine may start, in the player's first mod.
pub fn enabled(player: TestClient, session: Str) -> Text {
  reply = player.get("/sessions/{session}/features")
  count = reply.int_at("mods.0.features.size")
  List.filled_by(count, i => reply.text_at("mods.0.features.{i}.name")).join(" ")
}

// ## Sample mods

fn publish_mods(manifests: [Text]) {
  author = sign_up("author")
  for manifest in manifests { expect author.post("/mods", manifest).status() == 201 }
}

// A new player, who has installed the mod's first version.
fn player_with(name: Str, mod: Str) -> TestClient {
  player = sign_up(name)
  installed = install(player, mod, "1")
  expect installed.status() == 200 and installed.json_at("undo_to") == "null"
  player
}

pub const audio_library = `
  {"name": "audio", "version": "1", "functions": {
    "record": ["open", "wait"], "wait": ["record"], "open": ["engine/microphone"], "beep": []}}
  `

pub const chat_mod = `
  {"name": "chat", "version": "1", "libraries": {"audio": "1"},
   "functions": {
     "talk": ["audio/wait", "send"], "type": ["send"], "send": ["engine/network"],
     "chime": ["audio/beep"]},
   "features": {"voice": ["talk"], "text": ["type"], "bell": ["chime"]}}
  `

// Publishes two versions of chat. The second one's voice feature uses the camera in place of the
// microphone.
pub fn publish_chat() {
  author = sign_up("author")
  filming = audio_library.replace(`"1"`, `"2"`).replace("microphone", "camera")
  expect author.post("/libraries", audio_library).status() == 201
  expect author.post("/libraries", filming).status() == 201
  expect author.post("/mods", chat_mod).status() == 201
  expect author.post("/mods", chat_mod.replace(`"1"`, `"2"`)).status() == 201
}

// Publishes chat, and returns a player who has installed its first version.
pub fn chat_player(name: Str) -> TestClient {
  publish_chat()
  player_with(name, "chat")
}

const arena_1 = `
  {"name": "arena", "version": "1",
   "functions": {
     "talk": ["engine/microphone"], "send": ["engine/network"], "save": ["engine/write_files"]},
   "features": {"commands": ["talk"], "scores": ["send"], "log": ["save"]}}
  `

const arena_2 = `
  {"name": "arena", "version": "2",
   "functions": {
     "talk": ["engine/microphone"], "send": ["engine/network", "talk"], "snap": ["engine/camera"],
     "draw": []},
   "features": {
     "commands": ["talk", "snap"], "scores": ["send"], "stats": ["send"], "theme": ["draw"]}}
  `

// Publishes arena, whose second version adds, drops and changes features. Returns a player who has
// installed its first.
pub fn arena_player(name: Str) -> TestClient {
  publish_mods([arena_1, arena_2])
  player_with(name, "arena")
}

// The same, with all that the first version asks for granted for good.
pub fn trusting_arena_player(name: Str) -> TestClient {
  player = arena_player(name)
  grant_all(player, "arena", "1", ["microphone", "network", "write_files"])
  player
}

const radio_1 = `
  {"name": "radio", "version": "1",
   "functions": {
     "talk": ["engine/microphone"], "send": ["engine/network"], "save": ["engine/write_files"],
     "draw": []},
   "features": {
     "commands": ["talk"], "memo": ["talk", "save"], "scores": ["send"], "banner": ["draw"]}}
  `

const radio_2 = `
  {"name": "radio", "version": "2",
   "functions": {
     "talk": ["engine/microphone"], "send": ["engine/network", "talk"], "snap": ["engine/camera"]},
   "features": {"commands": ["talk", "snap"], "scores": ["send"]}}
  `

const radio_3 = `
  {"name": "radio", "version": "3",
   "functions": {"talk": ["engine/microphone"], "send": ["engine/network"]},
   "features": {"commands": ["talk"], "scores": ["send"]}}
  `

// Publishes three versions of radio, and returns a player who has installed the first.
pub fn radio_player(name: Str) -> TestClient {
  publish_mods([radio_1, radio_2, radio_3])
  player_with(name, "radio")
}

// Publishes four versions of ears, and returns a player who has installed the first. `talk` uses
// the microphone, and `idle` uses nothing.
pub fn ears_player(name: Str) -> TestClient {
  versions = [
    `{"commands":["talk"],"spy":["talk"]}`,
    `{"commands":["talk"]}`,
    `{"commands":["talk"],"spy":["idle"]}`,
    `{"commands":["idle"],"spy":["idle"]}`,
  ]

  publish_mods(List.filled_by(versions.size, at => {
    `{"name":"ears","functions":{"talk":["engine/microphone"],"idle":[]},`
      + "\"version\":\"{at + 1}\",\"features\":{versions[at]}}"
  }))

  player_with(name, "ears")
}
