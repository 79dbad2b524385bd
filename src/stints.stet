// Who works each shift, and when. Crews, overlaps and the report all go by these stints.
import error
import json { Json }
import sql { Row }
import server/db { Tx }
import ./access { Shifts }
import ./credits { Credit }
import ./crews { Level }

// One member's unbroken time on one shift. Its credit goes to this institute.
pub data Stint {
  shift_id: Int,
  member_id: Int,
  institute_id: Int,
  level: Level,
  starts_at: Moment,
  ends_at: Moment,
  credit: Credit,
}

pub Stint is Json
pub Stint is Row

// A booking is one stint for the whole shift.
pub fn as_booked(shifts: sql.Rows<Shifts>) -> sql.Rows<Stint> {
  """
    select booking.shift_id, booking.member_id, booking.institute_id, booking.level,
      shift.starts_at, shift.ends_at, shift.credit
    from {shifts} join {access.bookings()} on booking.shift_id = shift.id
    """
}

// The crews of these shifts. Each is that of its latest correction, or else as it was booked.
pub fn current(shifts: sql.Rows<Shifts>) -> sql.Rows<Stint> {
  """
    select * from {as_booked(shifts)} booked
    where not exists (select 1 from {access.corrections()} where correction.shift_id = booked.shift_id)
    union all
    select correction.shift_id, stint.member_id, stint.institute_id, stint.level,
      stint.starts_at, stint.ends_at, stint.credit
    from {shifts} join {access.corrections()} on correction.shift_id = shift.id
    join {access.stints()} on stint.correction_id = correction.id
    where not exists (
      select 1 from {access.corrections()} later
      where later.shift_id = correction.shift_id and later.id > correction.id)
    """
}

pub fn on_shifts(edit tx: Tx, shift_ids: [Int]) -> List<Stint> {
  rows = current(access.shifts()).where("shift_id = any({shift_ids})")
  tx.all<Stint>("select * from {rows} order by member_id, starts_at")
}

pub fn of_member(member_id: Int) -> sql.Rows<Stint> {
  current(access.shifts()).where("member_id = {member_id}")
}

// Fails if the member has a stint on another shift between those times.
pub fn require_free(
  edit tx: Tx,
  member_id: Int,
  shift_id: Int,
  starts_at: Moment,
  ends_at: Moment,
  apart_from: Int? = none,
) {
  clash = tx.one<Int>("""
    select shift_id from {of_member(member_id)}
    where shift_id <> {shift_id} and shift_id is distinct from {apart_from}
      and starts_at < {ends_at} and ends_at > {starts_at}
    limit 1
    """)
  if clash is some(other_id) {
    fail error.conflict("Member {member_id} holds shift {other_id} at that time.", code: "overlap")
  }
}
