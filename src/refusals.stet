// How a refused request is worded.
import error { Error }
import json { Json }
import server/http { Request, Response }
import ./manifest { UnknownCall }

data Refusal is Json { error: Text, message: Text }

// Like `http.coded_errors`, but it also sends a sentence that quotes the caller's own names, which
// are kept out of the log.
pub fn respond(request: Request, failure: Error) -> Response {
  (sentence, values) = failure.sentence() else return http.coded_errors(request, failure)
  message = fill_in(sentence, Map.of_pairs(values))
  http.json(failure.status, json.encode(Refusal { error: failure.client_code(), message }))
}

// Only the sentence is searched for blanks, since a value may have braces of its own.
fn fill_in(sentence: Str, values: Map<Text, Text>) -> Text {
  parts = sentence.split('{').map(part => match part.cut('}') {
    (blank, some(rest)) => values[blank] + rest
    (words, none) => Text(words)
  })

  parts.join("")
}

// Refuses a manifest that's well formed, but can't be traced.
fn untraceable(code: error.Sentence, sentence: Literal, values: [(Text, Text)]) -> Error {
  error.with_sentence(error.new(422, code: code), sentence, values)
}

pub fn unknown_call(call: UnknownCall) -> Error {
  names: List<(Text, Text)> = [("caller", call.caller), ("callee", call.callee)]
  untraceable("unknown_function", `{caller} calls {callee}, which doesn't exist`, names)
}

pub fn unknown_start(feature: Str, start: Str) -> Error {
  names: List<(Text, Text)> = [("feature", feature), ("start", start)]
  untraceable("unknown_function", `{feature} starts at {start}, which doesn't exist`, names)
}

pub fn unknown_library(name: Str, version: Str) -> Error {
  names: List<(Text, Text)> = [("name", name), ("version", version)]
  untraceable("unknown_library", `there's no version {version} of the library {name}`, names)
}

pub fn version_exists() -> Error {
  error.conflict("that version is already published", code: "version_exists")
}

pub fn other_version() -> Error {
  error.conflict("that version isn't the one that's installed", code: "other_version")
}

pub fn busy() -> Error {
  error.new(503, "there's no room for that right now", code: "busy")
}
