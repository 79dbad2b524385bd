// Which stints may share a shift, and what each of them earns. These rules use no database and no
// clock.
import ./credits { Credit }
import ./crews { Holder, Level, Places }
import ./shifts { Shift }
import ./stints { Stint }

// ## What a stint earns

// Rounding each end, and not the length, means that splitting a place makes and loses nothing.
pub fn new_stint(
  shift: Shift,
  member_id: Int,
  holder: Holder,
  starts_at: Moment,
  ends_at: Moment,
) -> Stint {
  require shift.starts_at <= starts_at < ends_at <= shift.ends_at
  claim is_priced_for(result, shift)
  claim result.starts_at == starts_at and result.ends_at == ends_at

  // It never costs an institute credit, and a whole place earns what an uncorrected one does.
  claim result.credit >= 0
  claim if starts_at == shift.starts_at and ends_at == shift.ends_at {
    result.credit == shift.credit
  }

  Stint {
    shift_id: shift.id,
    member_id,
    institute_id: holder.institute_id,
    level: holder.level,
    starts_at,
    ends_at,
    credit: accrued(shift, ends_at) - accrued(shift, starts_at),
  }
}

// What one place has accrued by this moment, rounded down.
fn accrued(shift: Shift, moment: Moment) -> Credit {
  require shift.starts_at <= moment <= shift.ends_at, shift.starts_at < shift.ends_at
  claim result.units == hundredths_by(shift, moment.micros())

  (elapsed, length) = (moment - shift.starts_at, shift.ends_at - shift.starts_at)
  Credit.units(Int(i128(shift.credit.units) * elapsed.micros() / length.micros()))
}

// In the claims, a time is a count of microseconds.
spec fn hundredths_by(shift: Shift, time: Int) -> Int {
  (start, end) = (shift.starts_at.micros(), shift.ends_at.micros())
  if start < end and start <= time {
    shift.credit.units * (time - start) / (end - start)
  } else {
    0
  }
}

pub spec fn is_priced_for(stint: Stint, shift: Shift) -> Bool {
  shift.starts_at <= stint.starts_at < stint.ends_at <= shift.ends_at
    and stint.credit.units
      == hundredths_by(shift, stint.ends_at.micros())
        - hundredths_by(shift, stint.starts_at.micros())
}

// ## Who may work together

pub type Refusal = overlap | shift_full | trainee_alone

// A shift's whole crew, by member id and then time.
pub type Rota { pub readonly shift: Shift, pub readonly crew: List<Stint> }
  claim every time: Int { is_sound_at(@crew, @shift.places, time) }

  // It gives no more than the shift's places are worth, and all of that if they're always filled.
  claim @crew.sum(stint => stint.credit.units) <= @shift.credit.units * @shift.places
  claim if is_filled(@crew, @shift) {
    @crew.sum(stint => stint.credit.units) == @shift.credit.units * @shift.places
  }

spec fn is_on_duty(stint: Stint, time: Int) -> Bool {
  stint.starts_at.micros() <= time < stint.ends_at.micros()
}

spec fn headcount(crew: [Stint], time: Int) -> Int { crew.count(stint => is_on_duty(stint, time)) }

spec fn is_filled(crew: [Stint], shift: Shift) -> Bool {
  every time in shift.starts_at.micros()..shift.ends_at.micros() {
    headcount(crew, time) == shift.places
  }
}

// There's a place for everyone, and every trainee has someone qualified beside them.
spec fn is_staffed_at(crew: [Stint], places: Int, time: Int) -> Bool {
  headcount(crew, time) <= places and every stint in crew {
    if stint.level is :trainee and is_on_duty(stint, time) {
      any other in crew { other.level is :qualified and is_on_duty(other, time) }
    }
  }
}

spec fn has_nobody_twice_at(crew: [Stint], time: Int) -> Bool {
  every at, a in crew {
    every b in crew[..at] {
      not (a.member_id == b.member_id and is_on_duty(a, time) and is_on_duty(b, time))
    }
  }
}

spec fn is_sound_at(crew: [Stint], places: Int, time: Int) -> Bool {
  is_staffed_at(crew, places, time) and has_nobody_twice_at(crew, time)
}

// The only way to make a Rota.
pub fn Rota.of(shift: Shift, take crew: List<Stint>) -> Rota {
  require shift.starts_at < shift.ends_at
  proved require every stint in crew { is_priced_for(stint, shift) }
  claim if succeeds {
    result.shift == shift and is_permutation(result.crew, old crew)
  }

  crew.sort_by(stint => (stint.member_id, stint.starts_at))
  require_sound(crew, shift.places)
  proof credit_is_bounded(crew, shift, shift.ends_at.micros())
  proof sum_same(
    crew,
    stint => stint.credit.units,
    stint => earned_by(stint, shift, shift.ends_at.micros()),
  )
  Rota { shift, crew }
}

fn require_sound(crew: [Stint], places: Places) {
  proved require every stint in crew { stint.starts_at < stint.ends_at }
  claim succeeds == every time: Int { is_sound_at(crew, places, time) }

  for at, a in crew {
    invariant every time: Int { has_nobody_twice_at(crew[..at], time) }

    if crew[..at].first_where(b => clash(a, b)) is some(b) {
      prove not is_sound_at(crew, places, max(a.starts_at.micros(), b.starts_at.micros()))
      fail Refusal.overlap
    }
  }

  // Who is on duty changes only as a stint starts or ends.
  for stint in crew {
    require_staffed_at(crew, places, stint.starts_at)
    require_staffed_at(crew, places, stint.ends_at)
  }

  prove every time: Int { is_staffed_at(crew, places, time) } by {
    turns_are_enough(crew, places, time)
  }
}

fn clash(a: Stint, b: Stint) -> Bool {
  a.member_id == b.member_id and a.starts_at < b.ends_at and b.starts_at < a.ends_at
}

fn require_staffed_at(crew: [Stint], places: Places, moment: Moment) {
  claim succeeds == is_staffed_at(crew, places, moment.micros())
  claim if fails { not is_sound_at(crew, places, moment.micros()) }

  on_duty = crew.filter(stint => stint.starts_at <= moment < stint.ends_at)
  if on_duty.size > places { fail Refusal.shift_full }
  if not on_duty.is_empty() and on_duty.all(stint => stint.level is :trainee) {
    fail Refusal.trainee_alone
  }
}

// ## The rest of a shift

// Every trainee has one of the `companions` beside them, in a stint that's qualified.
spec fn has_company_at(crew: [Stint], companions: Set<Int>, time: Int) -> Bool {
  every stint in crew {
    if stint.level is :trainee and is_on_duty(stint, time) {
      any other in crew {
        other.level is :qualified and companions.has(other.member_id) and is_on_duty(other, time)
      }
    }
  }
}

pub fn has_company(crew: [Stint], companions: Set<Int>, from: Moment, until: Moment) -> Bool {
  claim result
    == every time in from.micros()..until.micros() { has_company_at(crew, companions, time) }

  if from >= until { return true }
  if is_trainee_alone(crew, companions, from) { return false }
  for stint in crew {
    if from < stint.starts_at < until and is_trainee_alone(crew, companions, stint.starts_at) {
      return false
    }

    if from < stint.ends_at < until and is_trainee_alone(crew, companions, stint.ends_at) {
      return false
    }
  }

  prove every time in from.micros()..until.micros() { has_company_at(crew, companions, time) } by {
    company_lasts(crew, companions, from.micros(), time)
  }

  true
}

fn is_trainee_alone(crew: [Stint], companions: Set<Int>, moment: Moment) -> Bool {
  claim result != has_company_at(crew, companions, moment.micros())

  on_duty = crew.filter(stint => stint.starts_at <= moment < stint.ends_at)
  on_duty.any(stint => stint.level is :trainee)
    and not on_duty.any(stint => stint.level is :qualified and companions.has(stint.member_id))
}

// ## Proofs
// Each goes back a microsecond at a time.

proof fn turns_are_enough(crew: [Stint], places: Int, time: Int) {
  require places >= 0
  require every stint in crew {
    is_staffed_at(crew, places, stint.starts_at.micros())
      and is_staffed_at(crew, places, stint.ends_at.micros())
  }

  claim is_staffed_at(crew, places, time)
  decreases time + (1 << 60)

  is_turn = any stint in crew {
    stint.starts_at.micros() == time or stint.ends_at.micros() == time
  }

  if not is_turn and any stint in crew { is_on_duty(stint, time) } {
    turns_are_enough(crew, places, time - 1)
  }
}

proof fn company_lasts(crew: [Stint], companions: Set<Int>, from: Int, time: Int) {
  require from <= time, has_company_at(crew, companions, from)
  require every stint in crew {
    (if from < stint.starts_at.micros() <= time {
      has_company_at(crew, companions, stint.starts_at.micros())
    })
      and (if from < stint.ends_at.micros() <= time {
        has_company_at(crew, companions, stint.ends_at.micros())
      })
  }

  claim has_company_at(crew, companions, time)
  decreases time - from

  if time > from { company_lasts(crew, companions, from, time - 1) }
}

spec fn earned_by(stint: Stint, shift: Shift, time: Int) -> Int {
  hundredths_by(shift, min(time, stint.ends_at.micros()))
    - hundredths_by(shift, min(time, stint.starts_at.micros()))
}

spec fn all_earned_by(crew: [Stint], shift: Shift, time: Int) -> Int {
  crew.sum(stint => earned_by(stint, shift, time))
}

// What a place accrues in one microsecond goes to each of those who are then on duty.
proof fn accrual_is_shared(crew: [Stint], shift: Shift, time: Int) {
  require every stint in crew { stint.starts_at < stint.ends_at }
  claim all_earned_by(crew, shift, time + 1) - all_earned_by(crew, shift, time)
    == headcount(crew, time) * (hundredths_by(shift, time + 1) - hundredths_by(shift, time))

  if not crew.is_empty() { accrual_is_shared(crew[..crew.size - 1], shift, time) }
}

proof fn credit_is_bounded(crew: [Stint], shift: Shift, time: Int) {
  require time >= shift.starts_at.micros()
  require every stint in crew { shift.starts_at <= stint.starts_at < stint.ends_at }
  require every other: Int { headcount(crew, other) <= shift.places }
  claim all_earned_by(crew, shift, time) <= shift.places * hundredths_by(shift, time)
  claim if is_filled(crew, shift) and time <= shift.ends_at.micros() {
    all_earned_by(crew, shift, time) == shift.places * hundredths_by(shift, time)
  }

  decreases time - shift.starts_at.micros()

  if time > shift.starts_at.micros() {
    credit_is_bounded(crew, shift, time - 1)
    accrual_is_shared(crew, shift, time - 1)
  }
}
