// A stint's level is that of its start, and never changes. But for the time that's still to come,
// it only keeps a trainee company while its member is still a member, and still qualified.
import error
import sql
import server/db { Tx }
import server/row
import ./access { Qualifications }
import ./crews { Level }
import ./rotas
import ./shifts { Shift }
import ./starts
import ./stints { Stint }

// The qualifications of those who could be a companion today.
fn in_force() -> sql.Rows<Qualifications> {
  access.qualifications().where("""
    level = {Level.qualified} and exists (
      select 1 from {access.members()}
      where member.id = qualification.member_id and member.institute_id is not null)
    """)
}

// Returns those of the members who are still members, and still qualified for the job.
pub fn among(edit tx: Tx, member_ids: [Int], job_id: Int) -> Set<Int> {
  Set.of(
    tx.all<Int>(
      "select member_id from {in_force()} where job_id = {job_id} and member_id = any({member_ids})"
    )
  )
}

// Fails with 409 if one of the crew's trainees has no companion, at any time from now until then.
pub fn require_until(edit tx: Tx, shift: Shift, crew: [Stint], until: Moment) {
  companions = among(edit tx, crew.map(stint => stint.member_id), shift.job_id)
  now = row.required(tx.one<Moment>("select now()"))
  if not rotas.has_company(crew, companions, now, until) {
    fail error.conflict(
      "That would leave a trainee on shift {shift.id} with nobody qualified.",
      code: "trainee_alone",
    )
  }
}

// Returns the stints in which the member is now a companion. Read them before the member leaves or
// changes level, and pass them to `require_covered` afterward.
pub fn duties_of(edit tx: Tx, member_id: Int) -> List<Stint> {
  tx.all<Stint>("""
    select stint.* from {stints.of_member(member_id)} stint
    join {starts.started()} on shift.id = stint.shift_id
    join {in_force()} on qualification.job_id = shift.job_id and qualification.member_id = {member_id}
    where stint.ends_at > now() and stint.level = {Level.qualified}
    """)
}

// It looks at no other times, since an older build may have left a trainee alone then.
pub fn require_covered(edit tx: Tx, duties: [Stint]) {
  for duty in duties {
    crew = stints.on_shifts(edit tx, [duty.shift_id])
    require_until(edit tx, shifts.find(edit tx, duty.shift_id), crew, duty.ends_at)
  }
}
