// What the routes have in common.
import error
import server/owned

// Reads a list's `after` and `limit` from the query string.
pub type Paging = owned.Wanted<500>

// Refuses a request that's well formed, because of one teacher, position or credential in it.
pub fn unprocessable(culprit: Str, reason: error.Sentence, code: error.Sentence) -> error.Error {
  error.with_field(error.new(422, reason, code), culprit)
}
