// What the scenes share. They run the real server on a simulated network, disk and clock.
import json
import server/scenarios { Reply, TestClient, anonymous, as_user }

pub fn sign_up(name: Str) -> TestClient {
  as_user(name).with_login(anonymous().post("/join", "name={name}&password={name}+password", :form))
}

pub fn log_in(name: Str) -> TestClient {
  as_user(name)
    .with_login(anonymous().post("/login", "name={name}&password={name}+password", :form))
}

pub fn refusal(reply: Reply) -> Text { "{reply.status()} {reply.text_at("error")}" }

pub const audio_library = `
  {"name": "audio", "version": "1", "functions": {
    "record": ["open", "wait"], "wait": ["record"], "open": ["engine/microphone"], "beep": []}}
  `

pub const chat_mod = `
  {"name": "chat", "version": "1", "libraries": {"audio": "1"},
   "functions": {
     "talk": ["audio/wait", "send"], "type": ["send"], "send": ["engine/network"],
     "chime": ["audio/beep"]},
   "features": {"voice": ["talk"], "text": ["type"], "bell": ["chime"]}}
  `

// Publishes two versions of chat. The second one's voice feature uses the camera in place of the
// microphone.
pub fn publish_chat() {
  author = sign_up("author")
  filming = audio_library.replace(`"1"`, `"2"`).replace("microphone", "camera")
  expect author.post("/libraries", audio_library).status() == 201
  expect author.post("/libraries", filming).status() == 201
  expect author.post("/mods", chat_mod).status() == 201
  expect author.post("/mods", chat_mod.replace(`"1"`, `"2"`)).status() == 201
}

pub fn new_session(player: TestClient) -> Text { player.post("/sessions", "").text_at("id") }

pub const v1 = `{"version":"1"}`
pub const v2 = `{"version":"2"}`

// Publishes chat, and returns a player who has installed its first version.
pub fn chat_player(name: Str) -> TestClient {
  publish_chat()
  player = sign_up(name)
  expect player.put("/installs/chat", v1).status() == 200
  player
}

// The names of the features that the engine may start, in the player's first mod.
pub fn enabled(player: TestClient, session: Str) -> Text {
  reply = player.get("/sessions/{session}/features")
  count = reply.int_at("mods.0.features.size")
  List.filled_by(count, i => reply.text_at("mods.0.features.{i}.name")).join(" ")
}

const chat_before = `
  {"name": "chat", "version": "1",
   "functions": {
     "talk": ["engine/microphone"], "send": ["engine/network"], "save": ["engine/write_files"]},
   "features": {"commands": ["talk"], "scores": ["send"], "log": ["save"]}}
  `

const chat_rewired = `
  {"name": "chat", "version": "2",
   "functions": {
     "talk": ["engine/microphone"], "send": ["engine/network", "talk"], "snap": ["engine/camera"],
     "draw": []},
   "features": {
     "commands": ["talk", "snap"], "scores": ["send"], "stats": ["send"], "theme": ["draw"]}}
  `

// Publishes another chat, whose second version adds, drops and changes features. Returns a player
// who has installed its first.
pub fn rewired_chat_player(name: Str) -> TestClient {
  author = sign_up("author")
  for mod in [chat_before, chat_rewired] { expect author.post("/mods", mod).status() == 201 }
  player = sign_up(name)
  expect player.put("/installs/chat", v1).status() == 200
  player
}

// Grants abilities to chat for good.
pub fn grant_all(player: TestClient, version: Str, abilities: [Text]) {
  for ability in abilities {
    expect player.put("/installs/chat/grants/{ability}", version).status() == 200
  }
}

pub fn turn_off(player: TestClient, features: List<Text>) -> Reply {
  player.post("/installs/chat/off", json.object().put("features", features).finish())
}

pub fn turn_on(player: TestClient, version: Str, features: List<Text>) -> Reply {
  player.post(
    "/installs/chat/on",
    json.object().put("version", version).put("features", features).finish(),
  )
}

// A player who has granted all that the first version asks for, for good.
pub fn trusting_player(name: Str) -> TestClient {
  player = rewired_chat_player(name)
  grant_all(player, v1, ["microphone", "network", "write_files"])
  player
}

const radio_1 = `
  {"name": "radio", "version": "1",
   "functions": {
     "talk": ["engine/microphone"], "send": ["engine/network"], "save": ["engine/write_files"],
     "draw": []},
   "features": {
     "commands": ["talk"], "memo": ["talk", "save"], "scores": ["send"], "banner": ["draw"]}}
  `

const radio_2 = `
  {"name": "radio", "version": "2",
   "functions": {
     "talk": ["engine/microphone"], "send": ["engine/network", "talk"], "snap": ["engine/camera"]},
   "features": {"commands": ["talk", "snap"], "scores": ["send"]}}
  `

const radio_3 = `
  {"name": "radio", "version": "3",
   "functions": {"talk": ["engine/microphone"], "send": ["engine/network"]},
   "features": {"commands": ["talk"], "scores": ["send"]}}
  `

pub const v3 = `{"version":"3"}`

// Publishes three versions of radio, and returns a player who has installed the first.
pub fn radio_player(name: Str) -> TestClient {
  author = sign_up("author")
  for mod in [radio_1, radio_2, radio_3] { expect author.post("/mods", mod).status() == 201 }
  player = sign_up(name)
  expect player.put("/installs/radio", v1).json_at("undo_to") == "null"
  player
}

// Publishes four versions of ears, and returns a player who has installed the first. `talk` uses
// the microphone, and `idle` uses nothing.
pub fn ears_player(name: Str) -> TestClient {
  versions = [
    `{"commands":["talk"],"spy":["talk"]}`,
    `{"commands":["talk"]}`,
    `{"commands":["talk"],"spy":["idle"]}`,
    `{"commands":["idle"],"spy":["idle"]}`,
  ]

  author = sign_up("author")
  for at, features in versions {
    mod = `{"name":"ears","functions":{"talk":["engine/microphone"],"idle":[]},`
      + "\"version\":\"{at + 1}\",\"features\":{features}}"
    expect author.post("/mods", mod).status() == 201
  }

  player = sign_up(name)
  expect player.put("/installs/ears", v1).status() == 200
  player
}

// Grants ears the microphone, for good if there's no session.
pub fn let_listen(player: TestClient, version: Str, session: Text? = none) {
  path = if session is some(id) {
    "/sessions/{id}/grants/ears/microphone"
  } else {
    "/installs/ears/grants/microphone"
  }

  expect player.put(path, version).status() == 200
}
