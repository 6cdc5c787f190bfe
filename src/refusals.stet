// How a refused request is worded.
import error { Error }
import json { Json }
import server/http { Request, Response }
import ./manifest { UnknownCall }

data Refusal is Json { error: Text, message: Text }

// Like `http.coded_errors`, but it also sends a sentence that quotes the caller's own names, which
// are kept out of the log.
pub fn respond(request: Request, failure: Error) -> Response {
  (sentence, values) = failure.sentence() else return http.coded_errors(request, failure)
  var message = sentence
  for (name, value) in values { message = message.replace("\{{name}}", value) }
  http.json(failure.status, json.encode(Refusal { error: failure.client_code(), message }))
}

pub fn unknown_call(call: UnknownCall) -> Error {
  error.with_sentence(
    error.new(422, code: "unknown_function"),
    `{caller} calls {callee}, which doesn't exist`,
    [("caller", call.caller), ("callee", call.callee)],
  )
}
