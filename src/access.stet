// Who is calling, and which rows they may reach. A statement takes each table from one of these
// functions, so a handler can't forget the rule.

import json { Json }
import keys
import sql { Row }
import server/auth
import server/http { Staff }
import server/tables

// ## Callers

// In order of rank, since the library knows a role by its number.
pub type Role = member | representative | staff
pub Role is Json
pub Role is Row

// The admin's token is a setting.
pub fn sign_in(request: http.SignInRequest, admin_token: keys.Key) -> auth.SignIn<Text> {
  proof = auth.verify_key("ADMIN_TOKEN", request.bearer(), admin_token) catch e {
    return auth.key_unavailable(e)
  }

  auth.by_proof_lookup(proof, _ => :found("admin", Int(Role.staff)))
}

// ## Tables

pub type Districts {}

Districts is tables.Shared {
  name = "district"
  fixed = ["code"]
}

pub fn districts(_: Staff<Text>) -> sql.Writable<Districts, sql.Everyone> { Districts.rows() }
