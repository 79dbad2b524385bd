// The institutes that share the detector.
import error
import json { Json }
import sql { Row }
import server/db { Page, Tx }
import server/http { Created }
import server/row_ids { Id }
import server/verbs { Verbs }
import ./access { Coordinator, Institutes, User }
import ./api { Name, Paging }

pub fn add_routes(edit router: http.Router<access.Bearer>) {
  router.query("GET /institutes", list_institutes)
  router.change("POST /institutes", create_institute)
}

data Institute is Json, Row { id: Id<Institutes>, name: Text }

// Fails with 404 if there's no such institute.
pub fn require_known(edit tx: Tx, id: Int) {
  _ = tx.find<Institute>(access.institutes(), id) else fail error.not_found("No such institute.")
}

fn list_institutes(_: User, edit tx: Tx, paging: Paging) -> Page<Institute> {
  tx.page<Institute>(access.institutes(), "id", paging.page())
}

data NewInstitute is Json { name: Name }

fn create_institute(
  coordinator: Coordinator,
  edit tx: Tx,
  new: NewInstitute,
) -> Created<Institute> {
  added = tx.execute_one<Institute>("""
    insert into {access.institutes_for(coordinator)} (name) values ({new.name})
    on conflict (name) do nothing returning *
    """)
  Created(added else fail error.conflict("An institute has that name.", code: "name_taken"))
}
