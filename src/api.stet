// What several groups of routes have in common.
import error
import json { Json }
import server/owned

pub const max_body = 65_536

// The reply to a request that adds a row.
pub data Added is Json { id: Int }

// A list's `after` and `limit`, from the query string.
pub type Paging = owned.Wanted<100>

pub fn check_quota(count: Int, most: Int, what: Literal) {
  if count >= most {
    fail error.conflict("There can be at most {most} {what}.", code: "too_many")
  }
}
