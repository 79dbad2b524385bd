// The schedule. A shift is one job for a span of time, and each of its places earns its credit.
import error
import format
import json { Json }
import sql { Row }
import server/db { Db, Page, Tx }
import server/http { Created }
import server/row
import server/verbs { Verbs }
import ./access { Coordinator, User }
import ./api { NoBody, Paging }
import ./bookings { Booking }
import ./credits { ShiftCredit }
import ./crews { Places }
import ./jobs
import ./periods { Period }
import ./starts
import ./stints { Stint }

pub fn add_routes(edit router: http.Router<access.Bearer>) {
  router.query("GET /shifts", list_shifts)
  router.query("GET /shifts/:id", show_shift)
  router.change("POST /shifts", create_shift)
  router.change("PUT /shifts/:id/credit", set_credit)
  router.change("PUT /shifts/:id/times", set_times)
  router.change("DELETE /shifts/:id", delete_shift)
}

pub data Shift {
  id: Int,
  period_id: Int,
  job_id: Int,
  starts_at: Moment,
  ends_at: Moment,
  places: Places,
  credit: ShiftCredit,
}

pub Shift is Json
pub Shift is Row

// Fails with 404 if there's no such shift.
pub fn find(edit tx: Tx, id: Int) -> Shift {
  tx.find<Shift>(access.shifts(), id) else fail error.not_found("No such shift.")
}

// Like `find`, but fails with 409 if it has started.
pub fn find_upcoming(edit tx: Tx, id: Int) -> Shift {
  shift = find(edit tx, id)
  starts.require_upcoming(edit tx, shift)
  shift
}

// A member keeps the terms that they claimed a shift on.
fn require_unheld(edit tx: Tx, id: Int) {
  _ = find_upcoming(edit tx, id)
  if not bookings.on_shifts(edit tx, [id]).is_empty() {
    fail error.conflict("Someone holds shift {id}.", code: "shift_held")
  }
}

data CrewedShift is Json { shift: format.Flat<Shift>, crew: List<Stint> }

fn show_shift(_: User, edit tx: Tx, id: Int) -> CrewedShift {
  CrewedShift { shift: format.Flat(find(edit tx, id)), crew: stints.on_shifts(edit tx, [id]) }
}

data Filter is http.Query { period_id: Int? = none, job_id: Int? = none, member_id: Int? = none }

fn list_shifts(_: User, edit tx: Tx, filter: Filter, paging: Paging) -> Page<CrewedShift> {
  var rows = access.shifts()
  if filter.period_id is some(id) { rows = rows.where("period_id = {id}") }
  if filter.job_id is some(id) { rows = rows.where("job_id = {id}") }
  if filter.member_id is some(id) {
    rows = rows.where("id in (select stint.shift_id from {stints.of_member(id)} stint)")
  }

  page = tx.page<Shift>(rows, "starts_at, id", paging.page())
  crews_by_shift =
    stints.on_shifts(edit tx, page.items.map(shift => shift.id)).group_by(stint => stint.shift_id)
  items = page.items.map(shift => CrewedShift {
    shift: format.Flat(shift),
    crew: crews_by_shift.get(shift.id) else [],
  })

  Page { items, next: page.next }
}

// This allows a week on call, with a hand-over. A `Shift` that was stored earlier may be longer.
fn is_short_enough(starts_at: Moment, ends_at: Moment) -> Bool { ends_at - starts_at <= 192h }

data NewShift is Json {
  period_id: Int,
  job_id: Int,
  starts_at: Moment,
  ends_at: Moment,
  places: Places,
  credit: ShiftCredit,
}
  where starts_at < ends_at, "must end after it starts",
    is_short_enough(starts_at, ends_at), "may last 192 hours at most"

// For new times. A `where` can't share its message, so a test checks that these two are the same.
fn require_short_enough(shift: Shift) {
  if not is_short_enough(shift.starts_at, shift.ends_at) {
    fail error.bad_request("may last 192 hours at most")
  }
}

fn create_shift(coordinator: Coordinator, edit tx: Tx, new: NewShift) -> Created<Shift> {
  period = periods.find(edit tx, new.period_id)
  jobs.require_known(edit tx, new.job_id)
  require_valid_start(edit tx, period, new.starts_at)
  Created(row.required(tx.execute_one<Shift>("""
    insert into {access.shifts_for(coordinator)} (period_id, job_id, starts_at, ends_at, places, credit)
    values ({new.period_id}, {new.job_id}, {new.starts_at}, {new.ends_at}, {new.places}, {new.credit})
    returning *
    """)))
}

fn require_valid_start(edit tx: Tx, period: Period, starts_at: Moment) {
  if not (period.starts_at <= starts_at < period.ends_at) {
    fail error.conflict("A shift has to start during its period.", code: "outside_period")
  }

  starts.require_future(edit tx, starts_at)
}

data Times is Json { starts_at: Moment, ends_at: Moment }
  where starts_at < ends_at, "must end after it starts"

// A booking has no times of its own, so the crew follows the shift.
fn set_times(coordinator: Coordinator, edit tx: Tx, id: Int, new: Times) -> CrewedShift {
  // Its only write gives the shift that was asked for those times, and keeps the rest of it.
  claim never uses Db.write except [save]
  claim if succeeds { save returned _ }
  claim before save(_, _, stored, saved) {
    saved == Shift { ..stored, starts_at: new.starts_at, ends_at: new.ends_at }
      and any find(_, asked) returned found { asked == id and found == stored }
  }

  // It never changes a shift that it has found to have started, or makes one too long.
  claim before save(_, _, stored, saved) {
    starts.require_upcoming(shift: stored) returned _
      and (saved == stored or saved.ends_at - saved.starts_at <= 192h)
  }

  // The old start was still to come once the shift had been written, and so locked.
  claim if succeeds {
    after save(_, _, stored, _) returned _ {
      starts.has_come_by_running_clock(_, stored.starts_at) returned false
    }
  }

  // Its holders have been found free at the new times.
  claim before save(_, _, _, saved) {
    any bookings.on_shifts(_, ids) returned held {
      ids.has(id) and require_holders_free(held: held, shift: saved) returned _
    }
  }

  shift = find(edit tx, id)
  retimed = Shift { ..shift, starts_at: new.starts_at, ends_at: new.ends_at }

  // A longer shift that was stored earlier may be sent its own times, like any other.
  if retimed != shift { require_short_enough(retimed) }

  starts.while_upcoming(edit tx, shift, same => {
    require_valid_start(edit same, periods.find(edit same, shift.period_id), new.starts_at)
    require_holders_free(edit same, bookings.on_shifts(edit same, [id]), retimed)
    save(coordinator, edit same, shift, retimed)
    CrewedShift { shift: format.Flat(retimed), crew: stints.on_shifts(edit same, [id]) }
  })
}

fn save(coordinator: Coordinator, edit tx: Tx, stored: Shift, changed: Shift) {
  tx.save(access.shifts_for(coordinator), stored, changed)
}

fn require_holders_free(edit tx: Tx, held: [Booking], shift: Shift) {
  claim every booking in held {
    if succeeds {
      stints.require_free(
        _, booking.member_id, shift.id, shift.starts_at, shift.ends_at, none,
      ) returned _
    }
  }

  for booking in held {
    stints.require_free(edit tx, booking.member_id, shift.id, shift.starts_at, shift.ends_at)
  }
}

data NewCredit is Json { credit: ShiftCredit }

fn set_credit(coordinator: Coordinator, edit tx: Tx, id: Int, new: NewCredit) -> Shift {
  require_unheld(edit tx, id)
  row.required(
    tx.execute_one<Shift>(
      "update {access.shifts_for(coordinator)} set credit = {new.credit} where id = {id} returning *"
    )
  )
}

fn delete_shift(coordinator: Coordinator, edit tx: Tx, id: Int, _body: NoBody) {
  require_unheld(edit tx, id)
  tx.must_change("delete from {access.shifts_for(coordinator)} where id = {id}")
}
