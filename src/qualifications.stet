// The control room's jobs, and who is trained for each.
import error
import json { Json }
import sql { Row }
import server/db { Page, Tx }
import server/http { Created }
import server/row_ids { Id }
import server/verbs { Verbs }
import ./access { Coordinator, Jobs, User }
import ./api { Name, NoBody, Paging }
import ./bookings
import ./companions
import ./crews { Level }
import ./members

pub fn add_routes(edit router: http.Router<access.Bearer>) {
  router.query("GET /jobs", list_jobs)
  router.change("POST /jobs", create_job)
  router.query("GET /members/:member_id/qualifications", list_qualifications)
  router.change("PUT /members/:member_id/qualifications/:job_id", grant)
  router.change("DELETE /members/:member_id/qualifications/:job_id", revoke)
}

data Job is Json, Row { id: Id<Jobs>, name: Text }

// Fails with 404 if there's no such job.
pub fn require_job(edit tx: Tx, id: Int) {
  _ = tx.find<Job>(access.jobs(), id) else fail error.not_found("No such job.")
}

fn list_jobs(_: User, edit tx: Tx, paging: Paging) -> Page<Job> {
  tx.page<Job>(access.jobs(), "id", paging.page())
}

data NewJob is Json { name: Name }

fn create_job(coordinator: Coordinator, edit tx: Tx, new: NewJob) -> Created<Job> {
  added = tx.execute_one<Job>("""
    insert into {access.jobs_for(coordinator)} (name) values ({new.name})
    on conflict (name) do nothing returning *
    """)
  Created(added else fail error.conflict("A job has that name.", code: "name_taken"))
}

data Qualification is Json, Row { job_id: Int, level: Level }

pub fn level_of(edit tx: Tx, member_id: Int, job_id: Int) -> Level? {
  tx.one<Level>(
    "select level from {access.qualifications()} where member_id = {member_id} and job_id = {job_id}"
  )
}

fn list_qualifications(
  _: User,
  edit tx: Tx,
  member_id: Int,
  paging: Paging,
) -> Page<Qualification> {
  _ = members.find(edit tx, member_id)
  rows = access.qualifications().where("member_id = {member_id}")
  tx.page<Qualification>(rows, "job_id", paging.page())
}

data Grant is Json { level: Level }

fn grant(
  coordinator: Coordinator,
  edit tx: Tx,
  member_id: Int,
  job_id: Int,
  new: Grant,
) -> Qualification {
  _ = members.find(edit tx, member_id)
  require_job(edit tx, job_id)
  duties = companions.duties_of(edit tx, member_id)
  tx.execute("""
    insert into {access.qualifications_for(coordinator)} (member_id, job_id, level)
    values ({member_id}, {job_id}, {new.level})
    on conflict (member_id, job_id) do update set level = excluded.level
    """)
  companions.require_covered(edit tx, duties)
  bookings.update_upcoming(edit tx, member_id, job_id)
  Qualification { job_id, level: new.level }
}

fn revoke(coordinator: Coordinator, edit tx: Tx, member_id: Int, job_id: Int, _body: NoBody) {
  duties = companions.duties_of(edit tx, member_id)
  tx.must_change("""
    delete from {access.qualifications_for(coordinator)}
    where member_id = {member_id} and job_id = {job_id}
    """)
  companions.require_covered(edit tx, duties)
  bookings.cancel_upcoming(edit tx, member_id, job_id)
}
