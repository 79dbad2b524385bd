import ./credits { ShiftCredit }

fn shift_of(length: Duration, credit: ShiftCredit) -> Shift {
  starts_at = Moment.epoch()
  Shift {
    id: 1,
    period_id: 1,
    job_id: 1,
    starts_at,
    ends_at: starts_at + length,
    places: 2,
    credit,
  }
}

const night = shift_of(8h, 1)

fn works(
  member_id: Int,
  level: Level,
  from: Duration,
  to: Duration,
  shift: Shift = night,
) -> Stint {
  holder = Holder { institute_id: 1, level }
  new_stint(shift, member_id, holder, shift.starts_at + from, shift.starts_at + to)
}

// Member 2 stands in for member 1 until 02:00, beside a trainee.
fn stand_in_from(start: Duration) -> Rota {
  Rota.of(night, [
    works(4, :trainee, 0h, 8h),
    works(1, :qualified, 2h, 8h),
    works(2, :qualified, start, 2h),
    works(1, :qualified, 0h, 1h),
  ])
}

test "companions may take turns, with no gap and no crowding" {
  expect stand_in_from(1h).crew.map(stint => stint.credit) == [0.12, 0.75, 0.13, 1]
  expect stand_in_from(1h + 1us) fails :trainee_alone
  expect stand_in_from(1h - 1us) fails :shift_full
}

test "a member's stints may touch, but not overlap" {
  first = works(1, :qualified, 0h, 5h)
  expect Rota.of(night, [first, works(1, :qualified, 5h, 8h)]).crew.size == 2
  expect Rota.of(night, [first, works(1, :qualified, 4h, 8h)]) fails :overlap
  expect Rota.of(night, [first, first, first]) fails :overlap
}

test "a place is split exactly, even on an old shift that lasts for centuries" {
  third = each(64h, 1_000_000h)
  shift = shift_of(third * 3, 10_000)
  expect [0, 1, 2].map(i => works(1, :qualified, third * i, third * (i + 1), shift).credit)
    == [3333.33, 3333.33, 3333.34]
}
