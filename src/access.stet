// Who is calling, and which rows they may reach. A statement takes each table from one of these
// functions, so a handler can't forget a test of the caller's role.

import keys
import sql
import server/auth
import server/http { Staff }
import server/row_ids
import server/tables

// ## Callers

pub type Coordinator = Staff<Text>

pub const coordinator_rank = 2
const coordinator_id: Str = "coordinator"

pub fn sign_in(request: http.SignInRequest, coordinator_token: keys.Key) -> auth.SignIn<Text> {
  proof = auth.verify_key("COORDINATOR_TOKEN", request.bearer(), coordinator_token) catch e {
    return auth.key_unavailable(e)
  }

  auth.by_proof_lookup(proof, _ => :found(copy coordinator_id, coordinator_rank))
}

// ## Institutes

pub type Institutes {}
Institutes is tables.Shared { name = "institute" }

pub Institutes is row_ids.Table {
  Key = Int
  fn column() -> row_ids.Column { Institutes.whole().ids_in("id") }
}

pub fn institutes_for(_: Coordinator) -> sql.Writable<Institutes, sql.Everyone> {
  Institutes.rows()
}
