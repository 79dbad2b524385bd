// Claims and cancellations. A booking is one member's place on one shift. Until the shift is
// corrected, that place's credit belongs to the institute that the booking names.
import error
import json { Json }
import sql { Row }
import server/db { Tx }
import server/http { Created }
import server/verbs { Verbs }
import ./access { Member, User }
import ./api { NoBody }
import ./companions
import ./crews { Crew, Holder, Level, Refusal }
import ./members
import ./periods
import ./qualifications
import ./shifts { Shift }
import ./starts
import ./stints
import ./swaps

pub fn add_routes(edit router: http.Router<access.Bearer>) {
  router.change("POST /shifts/:shift_id/crew", claim_place)
  router.change("DELETE /shifts/:shift_id/crew/:member_id", cancel_place)
}

pub data Booking { shift_id: Int, member_id: Int, institute_id: Int, level: Level }
pub Booking is Json
pub Booking is Row

fn Booking.of(shift_id: Int, member_id: Int, holder: Holder) -> Booking {
  Booking { shift_id, member_id, institute_id: holder.institute_id, level: holder.level }
}

fn Booking.holder(self) -> Holder { Holder { institute_id: @institute_id, level: @level } }

pub fn on_shifts(edit tx: Tx, shift_ids: [Int]) -> List<Booking> {
  tx.all<Booking>(
    "select * from {access.bookings()} where shift_id = any({shift_ids}) order by member_id"
  )
}

fn claim_place(me: Member, edit tx: Tx, shift_id: Int, _body: NoBody) -> Created<Booking> {
  shift = shifts.find_upcoming(edit tx, shift_id)
  periods.require_open(edit tx, shift.period_id)
  holder = as_holder(edit tx, me.id, shift)
  stints.require_free(edit tx, me.id, shift.id, shift.starts_at, shift.ends_at)
  plan(edit tx, shift, crew => crew.joined_by(me.id, holder)).save(edit tx)
  Created(Booking.of(shift_id, me.id, holder))
}

fn cancel_place(user: User, edit tx: Tx, shift_id: Int, member_id: Int, _body: NoBody) {
  _ = error.found(tx.find<members.Person>(access.represented_by(user), member_id))
  shift = shifts.find_upcoming(edit tx, shift_id)
  plan(edit tx, shift, crew => crew.left_by(member_id)).save(edit tx)
}

// Returns how the member would hold the shift. Fails unless they're trained for its job.
pub fn as_holder(edit tx: Tx, member_id: Int, shift: Shift) -> Holder {
  institute_id = members.find(edit tx, member_id).institute_id
    else fail error.conflict("Member {member_id} has left.", code: "member_left")
  level = qualifications.level_of(edit tx, member_id, shift.job_id) else fail error.conflict(
    "Member {member_id} isn't trained for shift {shift.id}'s job.",
    code: "not_trained",
  )

  Holder { institute_id, level }
}

// ## When a member's circumstances change
// These touch only shifts that haven't started, and with a `job_id`, only that job's. They fail if
// a trainee would be left alone. package.stet lets only companions.stet call them.

pub fn cancel_upcoming(edit tx: Tx, member_id: Int, job_id: Int? = none) {
  for shift in upcoming_shifts(edit tx, member_id, job_id) {
    plan(edit tx, shift, crew => crew.left_by(member_id)).save(edit tx)
  }
}

pub fn update_upcoming(edit tx: Tx, member_id: Int, job_id: Int? = none) {
  for shift in upcoming_shifts(edit tx, member_id, job_id) {
    holder = as_holder(edit tx, member_id, shift)
    plan(edit tx, shift, crew => crew.updated(member_id, holder)).save(edit tx)
  }
}

fn upcoming_shifts(edit tx: Tx, member_id: Int, job_id: Int?) -> List<Shift> {
  var rows = starts.upcoming()
  if job_id is some(id) { rows = rows.where("job_id = {id}") }
  tx.all<Shift>("""
    select shift.* from {rows} join {access.bookings()} on booking.shift_id = shift.id
    where booking.member_id = {member_id} order by shift.id
    """)
}

// ## Changing a crew

// A change to one shift's crew that the rules allow. Saving one is the only way to write bookings.
pub type Plan { pub readonly shift_id: Int, pub readonly before: Crew, pub readonly after: Crew }

// Fails with 409 if the rules refuse the change.
pub fn plan(edit tx: Tx, shift: Shift, change: pure fn(Crew) -> Crew fails Refusal) -> Plan {
  holders = Map.of(on_shifts(edit tx, [shift.id]), booking => (booking.member_id, booking.holder()))
  before = Crew.of(shift.places, holders) catch _ { panic("the database only keeps valid crews") }
  after = change(before) catch refusal { fail explain(refusal, shift.id) }
  companions.require_in_bookings(edit tx, shift, after)
  Plan { shift_id: shift.id, before, after }
}

fn explain(refusal: Refusal, shift_id: Int) -> error.Error {
  error.conflict(
    match refusal {
      :already_held => "The member who would take shift {shift_id} already holds it."
      :not_held => "The member who would give up shift {shift_id} doesn't hold it."
      :shift_full => "Shift {shift_id} has no free place."
      :trainee_alone => return companions.trainee_alone(shift_id)
    },
    code: "{refusal}",
  )
}

pub fn Plan.save(self, edit tx: Tx) {
  // It writes what the plan changes, and nothing else.
  claim before delete(_, shift_id, member_id) {
    shift_id == @shift_id and @before.holders.has(member_id) and not @after.holders.has(member_id)
  }

  claim before put(_, shift_id, member_id, holder) {
    shift_id == @shift_id
      and @after.holders.get(member_id) == some(holder)
      and @before.holders.get(member_id) != some(holder)
  }

  // It leaves no change out.
  claim every id, _ in @before.holders {
    if succeeds and not @after.holders.has(id) { delete(member_id: id) returned _ }
  }

  claim every id, holder in @after.holders {
    if succeeds and @before.holders.get(id) != some(holder) { put(member_id: id) returned _ }
  }

  for member_id, _ in @before.holders {
    if not @after.holders.has(member_id) { delete(edit tx, @shift_id, member_id) }
  }

  for member_id, holder in @after.holders {
    if @before.holders.get(member_id) != some(holder) { put(edit tx, @shift_id, member_id, holder) }
  }
}

fn delete(edit tx: Tx, shift_id: Int, member_id: Int) {
  rows = access.bookings_to_save()
  tx.must_change("delete from {rows} where shift_id = {shift_id} and member_id = {member_id}")
  swaps.lapse(edit tx, shift_id, member_id)
}

fn put(edit tx: Tx, shift_id: Int, member_id: Int, holder: Holder) {
  tx.execute("""
    insert into {access.bookings_to_save()} (shift_id, member_id, institute_id, level)
    values ({shift_id}, {member_id}, {holder.institute_id}, {holder.level})
    on conflict (shift_id, member_id)
    do update set institute_id = excluded.institute_id, level = excluded.level
    """)
}
