// What the routes have in common.
import error
import server/http
import server/owned

// Reads a list's `after` and `limit` from the query string.
pub type Paging = owned.Wanted<500>

// The limits of a route that works on all of a district's records at once.
pub const whole_district = http.Options { cpu: 10s, max_body: 4_000_000 }

// Refuses a request that's well formed, because of one teacher, position or credential in it.
pub fn unprocessable(culprit: Str, reason: error.Sentence, code: error.Sentence) -> error.Error {
  error.with_field(error.new(422, reason, code), culprit)
}
