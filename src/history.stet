// How each member stood at an earlier time. The database records every change of a member's
// institute or level by itself.
import error
import sql { Row }
import server/db { Tx }
import ./access
import ./crews { Holder, Level }
import ./shifts { Shift }

data PastStanding is Row { institute_id: Int?, level: Level? }

// Returns how the member would hold a stint that starts at this moment. Fails unless they then had
// an institute, and a level for the shift's job. As with a booking, a change at that very moment
// comes too late.
pub fn holder_at(edit tx: Tx, member_id: Int, shift: Shift, moment: Moment) -> Holder {
  // From before the history began, only a booking says how its member stood.
  past = error.found(tx.one<PastStanding>("""
    select
      coalesce(booking.institute_id, (
        select institute_change.institute_id from {access.institute_changes()}
        where institute_change.member_id = member.id and institute_change.made_at < {moment}
        order by institute_change.id desc limit 1)) as institute_id,
      coalesce(booking.level, (
        select level_change.level from {access.level_changes()}
        where level_change.member_id = member.id and level_change.job_id = {shift.job_id}
          and level_change.made_at < {moment}
        order by level_change.id desc limit 1)) as level
    from {access.members()}
    left join {access.bookings()} on booking.member_id = member.id and booking.shift_id = {shift.id}
      and {moment} <= (select began_at from {access.history()})
    where member.id = {member_id}
    """))
  institute_id = past.institute_id else fail error.conflict(
    "Member {member_id} had no institute at {moment}.",
    code: "member_left",
  )
  level = past.level else fail error.conflict(
    "Member {member_id} wasn't trained for shift {shift.id}'s job at {moment}.",
    code: "not_trained",
  )

  Holder { institute_id, level }
}
