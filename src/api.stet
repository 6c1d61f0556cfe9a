// What the routes have in common.
import error
import json
import server/http
import server/owned

// Reads a list's `after` and `limit` from the query string.
pub type Paging = owned.Wanted<500>

// The limits of a route that works on all of a district's records at once.
pub const whole_district = http.Options { cpu: 10s, max_body: 4_000_000 }

// Refuses a request that's well formed, because of one teacher, position or credential in it.
pub fn unprocessable(culprit: Str, reason: error.Sentence, code: error.Sentence) -> error.Error {
  error.with_field(error.new(422, reason, code), culprit)
}

// Refuses a record. The message quotes a teacher's dates, so it goes to the caller and not the log.
pub fn conflicting_dates(message: Str) -> error.Error {
  refusal = error.bad_request(code: "conflicting_dates")
  error.with_sentence(refusal, `{message}`, [("message", message)])
}

// The reply to any failure. The library's own would leave out that message.
pub fn errors(request: http.Request, e: error.Error) -> http.Response {
  if e.code == "conflicting_dates" and e.sentence() is some((_, [(_, message)])) {
    return http.json(e.status, json.object().put("error", message).put("code", e.code).finish())
  }

  http.json_errors(request, e)
}
