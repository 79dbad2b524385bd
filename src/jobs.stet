// The control room's jobs. Each shift is for one of them.
import error
import json { Json }
import sql { Row }
import server/db { Page, Tx }
import server/http { Created }
import server/row_ids { Id }
import server/verbs { Verbs }
import ./access { Coordinator, Jobs, User }
import ./api { Name, Paging }

pub fn add_routes(edit router: http.Router<access.Bearer>) {
  router.query("GET /jobs", list_jobs)
  router.change("POST /jobs", create_job)
}

data Job is Json, Row { id: Id<Jobs>, name: Text }

// Fails with 404 if there's no such job.
pub fn require_known(edit tx: Tx, id: Int) {
  _ = tx.find<Job>(access.jobs(), id) else fail error.not_found("No such job.")
}

fn list_jobs(_: User, edit tx: Tx, paging: Paging) -> Page<Job> {
  tx.page<Job>(access.jobs(), "id", paging.page())
}

data NewJob is Json { name: Name }

fn create_job(coordinator: Coordinator, edit tx: Tx, new: NewJob) -> Created<Job> {
  added = tx.execute_one<Job>("""
    insert into {access.jobs_for(coordinator)} (name) values ({new.name})
    on conflict (name) do nothing returning *
    """)
  Created(added else fail error.conflict("A job has that name.", code: "name_taken"))
}
