// Whether a shift has started. Until it does, its crew, credit and times can change. Afterward it
// can only be corrected.
//
// This goes by the database's clock, so that all copies of the server agree. But `now()` is when
// the request's transaction began, and a shift can start while that's still running. So there are
// two races, and the functions here guard against them for their callers.
//
// A slow request can take a shift to be upcoming, after a later one has acted on its start. So this
// looks for what the later one left behind, as well as at the clock. A correction shows that the
// shift has started, and new times also look for a booking that has stopped following its member.
// Other changes to a crew may go ahead then, if companions.stet finds that its trainees have
// company.
//
// New times can postpone a shift, after another request has been told that it has started. Saving
// nothing, that request wouldn't conflict with them. So an answer that relies on a start first
// locks the shift, and new times look at the running clock once they have that lock. Either the
// answer waits, and is worked out again by the new times, or the new times come second, and are
// refused.
import error
import sql
import server/db { Tx }
import server/row
import ./access { Shifts }
import ./shifts { Shift }

// ## Choosing shifts

// The shifts that are known to have started, by the clock or by a correction.
pub fn started() -> sql.Rows<Shifts> {
  access.shifts().where("""
    shift.starts_at <= now()
      or exists (select 1 from {access.corrections()} where correction.shift_id = shift.id)
    """)
}

// The shifts whose bookings still have to follow their members. This goes by the clock alone, as
// the database's rules on that do.
pub fn upcoming() -> sql.Rows<Shifts> { access.shifts().where("starts_at > now()") }

// For an answer that leaves out the period's other shifts because they've started. It locks those.
pub fn upcoming_in(edit tx: Tx, period_id: Int) -> sql.Rows<Shifts> {
  lock(edit tx, "period_id = {period_id} and starts_at <= now()")
  upcoming().where("period_id = {period_id}")
}

// ## Checks
// Each of these fails with 409.

// For a start that a shift is about to be given.
pub fn require_future(edit tx: Tx, starts_at: Moment) {
  if had_come_as_request_began(edit tx, starts_at) {
    fail error.conflict("A new shift has to start in the future.", code: "shift_started")
  }
}

// For a change to a shift's bookings or credit, or its deletion.
pub fn require_upcoming(edit tx: Tx, shift: Shift) {
  if row.required(tx.one<Bool>("select exists (select 1 from {started()} where id = {shift.id})")) {
    lock_and_refuse(edit tx, shift)
  }
}

// For a correction, whose stints start at these times. It locks the shift.
pub fn require_started(edit tx: Tx, shift: Shift, stint_starts: [Moment]) {
  if not had_come_as_request_began(edit tx, stint_starts.max() else shift.starts_at) {
    fail error.conflict("The shift and each of its stints must have started.", code: "not_started")
  }

  lock(edit tx, "id = {shift.id}")
}

// For new times, which `write` saves. That locks the shift, so the last check here stays true until
// the commit, as far as any other request can tell.
pub fn while_upcoming<T, E>(edit tx: Tx, shift: Shift, write: fn(edit Tx) -> T fails E) -> T {
  require_upcoming(edit tx, shift)

  // Postponing it then could leave an upcoming shift with someone who has left, or a trainee alone.
  if has_outdated_booking(edit tx, shift) { lock_and_refuse(edit tx, shift) }

  written = write(edit tx)
  if has_come_by_running_clock(edit tx, shift.starts_at) { lock_and_refuse(edit tx, shift) }
  written
}

// ## What they go by

fn had_come_as_request_began(edit tx: Tx, moment: Moment) -> Bool {
  row.required(tx.one<Bool>("select {moment} <= now()"))
}

fn has_come_by_running_clock(edit tx: Tx, moment: Moment) -> Bool {
  row.required(tx.one<Bool>("select {moment} <= clock_timestamp()"))
}

// A booking has its member's institute and level until its shift starts.
fn has_outdated_booking(edit tx: Tx, shift: Shift) -> Bool {
  row.required(tx.one<Bool>("""
    select exists (
      select 1 from {access.bookings()} join {access.members()} on member.id = booking.member_id
      left join {access.qualifications()}
        on qualification.member_id = booking.member_id and qualification.job_id = {shift.job_id}
      where booking.shift_id = {shift.id}
        and (booking.institute_id is distinct from member.institute_id
          or booking.level is distinct from qualification.level))
    """))
}

fn lock_and_refuse(edit tx: Tx, shift: Shift) {
  lock(edit tx, "id = {shift.id}")
  fail error.conflict("Shift {shift.id} has started.", code: "shift_started")
}

// If new times are being saved for one of these shifts, this waits, and the request runs again.
fn lock(edit tx: Tx, which: sql.Fragment<Shifts>) {
  _ = tx.all<Int>("select id from {access.shifts()} where {which} order by id for share")
}
