// Who is trained for each job.
import json { Json }
import sql { Row }
import server/db { Page, Tx }
import server/http
import server/verbs { Verbs }
import ./access { Coordinator, User }
import ./api { NoBody, Paging }
import ./companions
import ./crews { Level }
import ./jobs
import ./members

pub fn add_routes(edit router: http.Router<access.Bearer>) {
  router.query("GET /members/:member_id/qualifications", list_qualifications)
  router.change("PUT /members/:member_id/qualifications/:job_id", grant)
  router.change("DELETE /members/:member_id/qualifications/:job_id", revoke)
}

data Qualification is Json, Row { job_id: Int, level: Level }

pub fn level_of(edit tx: Tx, member_id: Int, job_id: Int) -> Level? {
  tx.one<Level>(
    "select level from {access.qualifications()} where member_id = {member_id} and job_id = {job_id}"
  )
}

fn list_qualifications(
  _: User,
  edit tx: Tx,
  member_id: Int,
  paging: Paging,
) -> Page<Qualification> {
  _ = members.find(edit tx, member_id)
  rows = access.qualifications().where("member_id = {member_id}")
  tx.page<Qualification>(rows, "job_id", paging.page())
}

data Grant is Json { level: Level }

fn grant(
  coordinator: Coordinator,
  edit tx: Tx,
  member_id: Int,
  job_id: Int,
  new: Grant,
) -> Qualification {
  _ = members.find(edit tx, member_id)
  jobs.require_known(edit tx, job_id)
  companions.change_member(edit tx, member_id, :granted(job_id), same => {
    same.execute("""
      insert into {access.qualifications_for(coordinator)} (member_id, job_id, level)
      values ({member_id}, {job_id}, {new.level})
      on conflict (member_id, job_id) do update set level = excluded.level
      """)
  })

  Qualification { job_id, level: new.level }
}

fn revoke(coordinator: Coordinator, edit tx: Tx, member_id: Int, job_id: Int, _body: NoBody) {
  companions.change_member(edit tx, member_id, :revoked(job_id), same => {
    same.must_change("""
      delete from {access.qualifications_for(coordinator)}
      where member_id = {member_id} and job_id = {job_id}
      """)
  })
}
