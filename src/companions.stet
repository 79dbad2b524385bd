// The companion rule: a trainee is never left alone.
//
// crews.stet and rotas.stet see that a crew lists someone qualified beside each trainee. But a
// listed level is that of the stint's start, and never changes. For the time that's still to come,
// someone is a companion only while they're still a member, and still qualified.
//
// Three things can take a companion away, and each has one function here: a change to a shift's
// bookings, a correction, and a change to a member. They all fail with `trainee_alone`.
import error
import sql
import server/db { Tx }
import server/row
import ./access { Qualifications }
import ./bookings
import ./crews { Crew, Level }
import ./rotas { Rota }
import ./shifts { Shift }
import ./starts
import ./stints { Stint }

pub fn trainee_alone(shift_id: Int) -> error.Error {
  error.conflict(
    "That would leave a trainee on shift {shift_id} with nobody qualified.",
    code: "trainee_alone",
  )
}

// ## Changing a crew

// A booking stops following its member once its shift starts. A request that began just before then
// could otherwise count on someone who has since gone.
pub fn require_in_bookings(edit tx: Tx, shift: Shift, crew: Crew) {
  qualified =
    crew.holders.filter_map((id, holder) => if holder.level is :qualified { id } else { none })
  has_trainee = qualified.size < crew.holders.size
  if has_trainee and among(edit tx, qualified, shift.job_id).is_empty() {
    fail trainee_alone(shift.id)
  }
}

pub fn require_in_correction(edit tx: Tx, rota: Rota) {
  require_until(edit tx, rota.shift, rota.crew, rota.shift.ends_at)
}

// ## Changing a member

pub type Change = moved | removed | granted(job_id: Int) | revoked(job_id: Int)

// Every change to a member's institute or level goes through this, with a `write` that saves it. It
// checks the shift that they're working, and then updates or cancels their upcoming bookings.
pub fn change_member<E>(edit tx: Tx, member_id: Int, change: Change, write: fn(edit Tx) fails E) {
  // Someone who moves stays a member, and keeps their levels.
  duties: List<Stint> = if change is :moved { [] } else { duties_of(edit tx, member_id) }
  write(edit tx)

  // This looks at no other times, since an older build may have left a trainee alone then.
  for duty in duties {
    crew = stints.on_shifts(edit tx, [duty.shift_id])
    require_until(edit tx, shifts.find(edit tx, duty.shift_id), crew, duty.ends_at)
  }

  match change {
    :moved => bookings.update_upcoming(edit tx, member_id)
    :removed => bookings.cancel_upcoming(edit tx, member_id)
    :granted(job_id) => bookings.update_upcoming(edit tx, member_id, job_id)
    :revoked(job_id) => bookings.cancel_upcoming(edit tx, member_id, job_id)
  }
}

// Returns the stints in which the member is now a companion.
fn duties_of(edit tx: Tx, member_id: Int) -> List<Stint> {
  tx.all<Stint>("""
    select stint.* from {stints.of_member(member_id)} stint
    join {starts.started()} on shift.id = stint.shift_id
    join {in_force()} on qualification.job_id = shift.job_id and qualification.member_id = {member_id}
    where stint.ends_at > now() and stint.level = {Level.qualified}
    """)
}

// ## Who is a companion

// The qualifications of those who could be a companion today.
fn in_force() -> sql.Rows<Qualifications> {
  access.qualifications().where("""
    level = {Level.qualified} and exists (
      select 1 from {access.members()}
      where member.id = qualification.member_id and member.institute_id is not null)
    """)
}

// Returns those of the members who are still members, and still qualified for the job.
fn among(edit tx: Tx, member_ids: [Int], job_id: Int) -> Set<Int> {
  Set.of(
    tx.all<Int>(
      "select member_id from {in_force()} where job_id = {job_id} and member_id = any({member_ids})"
    )
  )
}

// Fails if one of the crew's trainees has no companion, at any time from now until then.
fn require_until(edit tx: Tx, shift: Shift, crew: [Stint], until: Moment) {
  companions = among(edit tx, crew.map(stint => stint.member_id), shift.job_id)
  now = row.required(tx.one<Moment>("select now()"))
  if not rotas.has_company(crew, companions, now, until) { fail trainee_alone(shift.id) }
}
