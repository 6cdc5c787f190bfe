import tasks
import server/scenarios { anonymous, kill, start, wait }
import ./helpers { audio_library, refusal, sign_up }
import ./main { with_server }

with scenarios

test "a library's version is published once, even across a crash" {
  with_server(() => {
    ann = sign_up("ann")
    expect anonymous().post("/libraries", audio_library).status() == 401
    expect ann.post("/libraries", audio_library).status() == 201

    kill()
    start([])
    expect refusal(ann.post("/libraries", audio_library)) == "409 version_exists"
  })
}

test "a library's unknown call is refused by name" {
  with_server(() => {
    reply = sign_up("ann").post("/libraries", audio_library.replace("microphone", "mic"))
    expect refusal(reply) == "422 unknown_function"
    expect reply.text_at("message") == "audio/open calls engine/mic, which doesn't exist"
  })
}

test "a function that's listed twice can't hide its calls" {
  with_server(() => {
    twice = `{"name":"audio","version":"1","functions":{"a":["engine/camera"],"a":[]}}`
    expect sign_up("ann").post("/libraries", twice).status() == 400
  })
}

test "a name stays its author's, even after they leave" {
  with_server(() => {
    (ann, bo) = (sign_up("ann"), sign_up("bo"))
    update = audio_library.replace(`"1"`, `"2"`)
    expect ann.post("/libraries", audio_library).status() == 201
    expect refusal(bo.post("/libraries", update)) == "403 name_taken"

    expect ann.delete("/me").status() == 204
    wait(1h)
    expect refusal(sign_up("ann").post("/libraries", update)) == "403 name_taken"
  })
}

test "when two authors race for a name, one gets it" {
  with_server(() => {
    authors = [sign_up("ann"), sign_up("bo")]
    statuses = simulate(only: [], () => tasks.map_index(2, i => {
      authors[i].post("/libraries", audio_library.replace(`"1"`, "\"{i}\"")).status()
    }))

    expect statuses.sorted() == [201, 403]
  })
}
