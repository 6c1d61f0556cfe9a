// What the routes have in common.
import error
import json
import server/http
import server/owned

// Reads a list's `after` and `limit` from the query string.
pub type Paging = owned.Wanted<500>

// The limits of a route that works on all of a district's records at once.
pub const whole_district = http.Options { cpu: 10s, max_body: 4_000_000 }

// Refuses a request that's well formed, because of one teacher, position or credential in it.
pub fn unprocessable(culprit: Str, reason: error.Sentence, code: error.Sentence) -> error.Error {
  error.with_field(error.new(422, reason, code), culprit)
}

const unlogged_message: Str = "unlogged_message"

// Refuses a request with a message that goes to the caller, and not to the log. Use it for any
// refusal that quotes someone's record. `errors` needs no change for a new code.
pub fn unlogged_refusal(status: u16, code: error.Sentence, message: Str) -> error.Error {
  refusal = error.new(status, code: code)
  error.with_sentence(refusal, `{unlogged_message}`, [(unlogged_message, message)])
}

// The reply to any failure. The library's own would leave out an unlogged message.
pub fn errors(request: http.Request, e: error.Error) -> http.Response {
  message = unlogged_message_of(e) else return http.json_errors(request, e)
  http.json(e.status, json.object().put("error", message).put("code", e.code).finish())
}

fn unlogged_message_of(e: error.Error) -> Text? {
  (_, values) = try e.sentence()
  Map.of_pairs(values).get(unlogged_message)
}
