// How a refusal is worded for the client.
import error
import json { Json }
import server/http { Request, Response }

pub data Refusal is Json { error: Text, message: Text }

// A 409 whose message says which lines or band are at fault. `values` fill its placeholders.
pub fn conflict(code: Literal, sentence: Literal, values: [(Text, Text)]) -> error.Error {
  error.with_sentence(error.conflict(code: "{code}"), sentence, values)
}

// Returns none for an error that `conflict` didn't make.
pub fn describe(failure: error.Error) -> Refusal? {
  (sentence, values) = try failure.sentence()
  var message = copy sentence
  for (name, value) in values { message = message.replace("\{{name}}", value) }
  Refusal { error: "{failure.code}", message }
}

pub fn respond(request: Request, failure: error.Error) -> Response {
  refusal = describe(failure) else return http.coded_errors(request, failure)
  http.json(failure.status, json.encode(refusal))
}
