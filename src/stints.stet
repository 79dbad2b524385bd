// Who works each shift, and when. Crews, overlaps and the report all go by these stints.
import json { Json }
import sql { Row }
import server/db { Tx }
import ./access { Shifts }
import ./credits { Credit }
import ./crews { Level }

// One member's unbroken time on one shift. Its credit goes to this institute.
pub data Stint {
  shift_id: Int,
  member_id: Int,
  institute_id: Int,
  level: Level,
  starts_at: Moment,
  ends_at: Moment,
  credit: Credit,
}

pub Stint is Json
pub Stint is Row

// The crews of these shifts. A booking is one stint for the whole shift.
pub fn current(shifts: sql.Rows<Shifts>) -> sql.Rows<Stint> {
  """
    select booking.shift_id, booking.member_id, booking.institute_id, booking.level,
      shift.starts_at, shift.ends_at, shift.credit
    from {shifts} join {access.bookings()} on booking.shift_id = shift.id
    """
}

pub fn on_shifts(edit tx: Tx, shift_ids: [Int]) -> List<Stint> {
  rows = current(access.shifts()).where("shift_id = any({shift_ids})")
  tx.all<Stint>("select * from {rows} order by member_id, starts_at")
}

pub fn of_member(member_id: Int) -> sql.Rows<Stint> {
  current(access.shifts()).where("member_id = {member_id}")
}
