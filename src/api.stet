// What several groups of routes have in common.
import error
import json { Json }
import server/owned

pub const max_body = 65_536

// How long a request may wait for its club in all. This leaves it some of its 30 s to run in.
pub const max_wait = 25s

pub fn busy() -> error.Error {
  too_busy = error.new(429, "Your club is very busy. Try again soon!", code: "busy")
  error.with_retry_after(too_busy, 5s)
}

// The reply to a request that adds a row.
pub data Added is Json { id: Int }

// A list's `after` and `limit`, from the query string.
pub type Paging = owned.Wanted<100>

pub fn check_quota(count: Int, most: Int, what: Literal) {
  if count >= most {
    fail error.conflict("There can be at most {most} {what}.", code: "too_many")
  }
}
