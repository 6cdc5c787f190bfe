// What the scenes share. They run the real server on a simulated network, disk and clock.
import server/scenarios { Reply, TestClient, anonymous, as_user }

pub fn sign_up(name: Str) -> TestClient {
  as_user(name).with_login(anonymous().post("/join", "name={name}&password={name}+password", :form))
}

pub fn log_in(name: Str) -> TestClient {
  as_user(name)
    .with_login(anonymous().post("/login", "name={name}&password={name}+password", :form))
}

pub fn refusal(reply: Reply) -> Text { "{reply.status()} {reply.text_at("error")}" }

pub const audio_library = `
  {"name": "audio", "version": "1", "functions": {
    "record": ["open", "wait"], "wait": ["record"], "open": ["engine/microphone"], "beep": []}}
  `

pub const chat_mod = `
  {"name": "chat", "version": "1", "libraries": {"audio": "1"},
   "functions": {
     "talk": ["audio/wait", "send"], "type": ["send"], "send": ["engine/network"],
     "chime": ["audio/beep"]},
   "features": {"voice": ["talk"], "text": ["type"], "bell": ["chime"]}}
  `

// Publishes two versions of chat. The second one's voice feature uses the camera in place of the
// microphone.
pub fn publish_chat() {
  author = sign_up("author")
  filming = audio_library.replace(`"1"`, `"2"`).replace("microphone", "camera")
  expect author.post("/libraries", audio_library).status() == 201
  expect author.post("/libraries", filming).status() == 201
  expect author.post("/mods", chat_mod).status() == 201
  expect author.post("/mods", chat_mod.replace(`"1"`, `"2"`)).status() == 201
}

pub fn new_session(player: TestClient) -> Text { player.post("/sessions", "").text_at("id") }

pub const v1 = `{"version":"1"}`
pub const v2 = `{"version":"2"}`

// Publishes chat, and returns a player who has installed its first version.
pub fn chat_player(name: Str) -> TestClient {
  publish_chat()
  player = sign_up(name)
  expect player.put("/installs/chat", v1).status() == 200
  player
}

// The names of the features that the engine may start, in the player's first mod.
pub fn enabled(player: TestClient, session: Str) -> Text {
  reply = player.get("/sessions/{session}/features")
  count = reply.int_at("mods.0.features.size")
  List.filled_by(count, i => reply.text_at("mods.0.features.{i}.name")).join(" ")
}
