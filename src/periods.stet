// Periods. The coordinator drafts one, fills it with shifts, and opens it for claims.
import error
import json { Json }
import sql { Row }
import server/db { Page, Tx }
import server/http { Created }
import server/row_ids { Id }
import server/verbs { Verbs }
import ./access { Coordinator, Periods, User }
import ./api { Name, NoBody, Paging }
import ./credits { Credit }

pub fn add_routes(edit router: http.Router<access.Bearer>) {
  router.query("GET /periods", list_periods)
  router.query("GET /periods/:id", show_period)
  router.change("POST /periods", create_period)
  router.change("DELETE /periods/:id", delete_draft)
}

// It's a draft while `opened_at` is none.
pub data Period {
  id: Id<Periods>,
  name: Text,
  starts_at: Moment,
  ends_at: Moment,
  opened_at: Moment?,
  total_credit: Credit?,  // What the quotas add up to.
}

pub Period is Json { writes_null = true }
pub Period is Row

// Fails with 404 if there's no such period.
pub fn find(edit tx: Tx, id: Int) -> Period {
  tx.find<Period>(access.periods(), id) else fail error.not_found("No such period.")
}

pub fn require_draft(edit tx: Tx, id: Int) {
  if find(edit tx, id).opened_at is not none {
    fail error.conflict("That period has been opened.", code: "period_open")
  }
}

pub fn require_open(edit tx: Tx, id: Int) {
  if find(edit tx, id).opened_at is none {
    fail error.conflict("That period hasn't been opened.", code: "period_not_open")
  }
}

fn list_periods(_: User, edit tx: Tx, paging: Paging) -> Page<Period> {
  tx.page<Period>(access.periods(), "id", paging.page())
}

fn show_period(_: User, edit tx: Tx, id: Int) -> Period { find(edit tx, id) }

data NewPeriod is Json { name: Name, starts_at: Moment, ends_at: Moment }
  where starts_at < ends_at, "must end after it starts"

fn create_period(coordinator: Coordinator, edit tx: Tx, new: NewPeriod) -> Created<Period> {
  added = tx.execute_one<Period>("""
    insert into {access.periods_for(coordinator)} (name, starts_at, ends_at)
    values ({new.name}, {new.starts_at}, {new.ends_at})
    on conflict (name) do nothing returning *
    """)
  Created(added else fail error.conflict("A period has that name.", code: "name_taken"))
}

// Its shifts go with it.
fn delete_draft(coordinator: Coordinator, edit tx: Tx, id: Int, _body: NoBody) {
  require_draft(edit tx, id)
  tx.must_change("delete from {access.periods_for(coordinator)} where id = {id}")
}
