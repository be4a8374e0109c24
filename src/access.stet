// Who is calling, and which rows they may reach. A statement takes each table from one of these
// functions. Anyone who is signed in may read about the league, so the rules are about who writes.

import json { Json }
import keys
import sql { Row }
import server/auth
import server/http { Staff }
import server/row_ids { Id }
import server/tables

// ## Callers

// In order of rank, since the library knows a role by its number.
pub type Role = captain | referee | secretary
pub Role is Json
pub Role is Row

pub type Secretary = Staff<Text>

const first_secretary_id: Str = "1"

// The first secretary's token is a setting.
pub fn sign_in(request: http.SignInRequest, secretary_token: keys.Key) -> auth.SignIn<Text> {
  proof = auth.verify_key("SECRETARY_TOKEN", request.bearer(), secretary_token) catch e {
    return auth.key_unavailable(e)
  }

  auth.by_proof_lookup(proof, _ => :found(copy first_secretary_id, Int(Role.secretary)))
}

// ## Seasons

pub type Seasons {}
pub type SeasonId = Id<Seasons>
Seasons is tables.Shared { name = "season" }

pub Seasons is row_ids.Table {
  Key = Int
  fn column() -> row_ids.Column { Seasons.whole().ids_in("id") }
}

pub fn writable_seasons(_: Secretary) -> sql.Writable<Seasons, sql.Everyone> { Seasons.rows() }
