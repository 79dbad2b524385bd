const expert = Holder { institute_id: 1, level: :qualified }
const novice = Holder { institute_id: 2, level: :trainee }

fn empty(places: Places) -> Crew { Crew.of(places, Map()) }

// Member 1 is qualified, and member 2 is their trainee.
fn pair(places: Places) -> Crew { empty(places).joined_by(1, expert).joined_by(2, novice) }

test "a trainee can't be the first to claim a shift" {
  expect empty(2).joined_by(2, novice) fails :trainee_alone
}

test "a shift takes each member once, and no more of them than it has places" {
  expect pair(3).joined_by(1, expert) fails :already_held
  expect pair(2).joined_by(3, expert) fails :shift_full
  expect pair(3).joined_by(3, novice).holders.size == 3
}

test "a trainee's only companion can't leave, or become a trainee" {
  expect pair(2).left_by(1) fails :trainee_alone
  expect pair(2).updated(1, novice) fails :trainee_alone
  expect pair(3).joined_by(3, novice).left_by(1) fails :trainee_alone
}

test "they can leave once the trainee has gone, has qualified or has other company" {
  expect pair(2).left_by(2).left_by(1).holders.is_empty()
  expect pair(2).updated(2, expert).left_by(1).holders.keys() == [2]
  expect pair(3).joined_by(3, expert).left_by(1).holders.size == 2
}

test "a trainee's only companion can hand over to someone qualified, even on a full shift" {
  expect pair(2).handed_over(1, 3, expert).holders == Map.of_pairs([(2, novice), (3, expert)])
  expect pair(2).handed_over(1, 3, novice) fails :trainee_alone
  expect pair(2).handed_over(1, 2, novice) fails :already_held
  expect pair(2).handed_over(3, 4, expert) fails :not_held
}
