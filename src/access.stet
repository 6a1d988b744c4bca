// Who is calling, and which rows they may reach. A statement can only take a table from one of
// these functions, so a handler can't forget whose rows it's working on.

import keys
import sql
import server/auth
import server/http { Staff }
import server/tables

// ## Callers

// The operator runs the platform, and is the server library's only staff.
pub const operator_rank = 1

// The operator's token is a setting.
pub fn sign_in(request: http.SignInRequest, admin_token: keys.Key) -> auth.SignIn<Text> {
  proof = auth.verify_key("ADMIN_TOKEN", request.bearer(), admin_token) catch e {
    return auth.key_unavailable(e)
  }

  auth.by_proof_lookup(proof, _ => :found("operator", operator_rank))
}

// ## Tables

pub type Clubs {}
Clubs is tables.Shared { name = "club" }

pub fn all_clubs(_: Staff<Text>) -> sql.Writable<Clubs, sql.Everyone> { Clubs.rows() }
