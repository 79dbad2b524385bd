// Which stints may share a shift, and what each of them earns. These rules use no database and no
// clock.
import ./credits { Credit }
import ./crews { Holder, Level }
import ./shifts { Shift }
import ./stints { Stint }

// ## What a stint earns

// Rounding each end, and not the length, means that splitting a place makes and loses nothing.
pub fn new_stint(
  shift: Shift,
  member_id: Int,
  holder: Holder,
  starts_at: Moment,
  ends_at: Moment,
) -> Stint {
  require shift.starts_at <= starts_at < ends_at <= shift.ends_at

  Stint {
    shift_id: shift.id,
    member_id,
    institute_id: holder.institute_id,
    level: holder.level,
    starts_at,
    ends_at,
    credit: accrued(shift, ends_at) - accrued(shift, starts_at),
  }
}

// What one place has accrued by this moment, rounded down.
fn accrued(shift: Shift, moment: Moment) -> Credit {
  require shift.starts_at <= moment <= shift.ends_at, shift.starts_at < shift.ends_at

  (elapsed, length) = (moment - shift.starts_at, shift.ends_at - shift.starts_at)
  Credit.units(Int(i128(shift.credit.units) * elapsed.micros() / length.micros()))
}

// ## Who may work together

pub type Refusal = overlap | shift_full | trainee_alone

// A shift's whole crew, by member id and then time.
pub type Rota { pub readonly shift: Shift, pub readonly crew: List<Stint> }

// The only way to make a Rota.
pub fn Rota.of(shift: Shift, crew: [Stint]) -> Rota {
  if has_overlap(crew) { fail Refusal.overlap }

  // Who is on duty changes only at these moments.
  turns = crew.map(stint => stint.starts_at) + crew.map(stint => stint.ends_at)
  if turns.any(turn => crew.count(stint => covers(stint, turn)) > shift.places) {
    fail Refusal.shift_full
  }

  if turns.any(
    turn => has_on_duty(crew, :trainee, turn) and not has_on_duty(crew, :qualified, turn)
  ) {
    fail Refusal.trainee_alone
  }

  Rota { shift, crew: crew.sorted_by(stint => (stint.member_id, stint.starts_at)) }
}

fn covers(stint: Stint, moment: Moment) -> Bool { stint.starts_at <= moment < stint.ends_at }

fn has_on_duty(crew: [Stint], level: Level, moment: Moment) -> Bool {
  crew.any(stint => stint.level == level and covers(stint, moment))
}

fn has_overlap(crew: [Stint]) -> Bool {
  for at, a in crew {
    if crew[..at].any(
      b => a.member_id == b.member_id and a.starts_at < b.ends_at and b.starts_at < a.ends_at
    ) {
      return true
    }
  }

  false
}
