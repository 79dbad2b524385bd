// The institutes that share the detector.
import error
import json { Json }
import sql { Row }
import server/db { Tx }
import server/http { Created }
import server/row_ids { Id }
import server/verbs { Verbs }
import ./access { Coordinator, Institutes }
import ./api { Name }

pub fn add_routes(edit router: http.Router<Text>) {
  router.change("POST /institutes", add_institute)
}

data Institute is Json, Row { id: Id<Institutes>, name: Text }
data NewInstitute is Json { name: Name }

fn add_institute(coordinator: Coordinator, edit tx: Tx, new: NewInstitute) -> Created<Institute> {
  added = tx.execute_one<Institute>("""
    insert into {access.institutes_for(coordinator)} (name) values ({new.name})
    on conflict (name) do nothing returning *
    """)
  Created(added else fail error.conflict("An institute has that name.", code: "name_taken"))
}
