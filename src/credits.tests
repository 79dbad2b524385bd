expect apportion(100, [5, 3, 2]) == [50, 30, 20]
expect apportion(1, [0, 0]) is none
expect apportion(1, []) is none

test "a spare hundredth goes to the largest remainder, and to the first of those that tie" {
  expect apportion(1, [2, 4]) == [0.33, 0.67]
  expect apportion(1, [0, 1, 1, 1]) == [0, 0.34, 0.33, 0.33]
}

test "the quotas are the library's split by weights" (hundredths: u32, counts: List<u16>) {
  (total, authors) = (Credit.units(hundredths), counts.map(count => Int(count)))
  expect apportion(total, authors) == total.split_by_weights(authors)
}

test "a share is exact even if total * authors doesn't fit in 64 bits" {
  expect apportion(9_000_000_000_000_000, [1_000_000, 2_000_000])
    == [3_000_000_000_000_000, 6_000_000_000_000_000]
}
