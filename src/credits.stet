// Amounts of shift credit.

// Hundredths allow for a shift that's worth 1.5, and keep a quota's rounding too small to matter.
pub type Credit = Decimal(2)

// What one place on a shift is worth.
pub type ShiftCredit = Credit where 0 <= it <= 10_000

// Divides `total` into a quota for each of the author counts, by the largest remainder method.
// Returns none if there are no authors to owe it.
pub fn apportion(total: Credit, authors: [Int]) -> List<Credit>? {
  require total >= 0, authors.all(count => count >= 0)
  claim (result is none) == (authors.sum() == 0)

  // No credit is left unowed, or owed twice.
  claim if result is some(quotas) {
    quotas.size == authors.size and quotas.sum(quota => quota.units) == total.units
  }

  // Each quota is less than a hundredth away from total * its authors / all authors.
  claim if result is some(quotas) {
    every i in 0..authors.size {
      -authors.sum() < quotas[i].units * authors.sum() - total.units * authors[i] < authors.sum()
    }
  }

  // Nobody owes less than nothing, and an institute with no authors owes nothing.
  claim if result is some(quotas) {
    every i in 0..authors.size { quotas[i] >= 0 and (authors[i] > 0 or quotas[i] == 0) }
  }

  // A share is rounded up before any with a smaller remainder, or a later one with the same.
  claim if result is some(quotas) {
    every i in 0..authors.size {
      every j in 0..authors.size {
        if is_over_share(quotas[i], total, authors, i)
            and not is_over_share(quotas[j], total, authors, j) {
          outranks(remainder(total, authors, i), i, remainder(total, authors, j), j)
        }
      }
    }
  }

  // No institute owes less than one with fewer authors.
  claim if result is some(quotas) {
    every i in 0..authors.size {
      every j in 0..authors.size {
        if authors[i] > authors[j] { quotas[i] >= quotas[j] }
      }
    }
  }

  all_authors = authors.sum()
  if all_authors == 0 { return none }

  // Decimal.split_by_weights does the same, but its claims don't say which shares it rounds up.
  var quotas = List<Credit>(), remainders = List<Int>()
  for at, count in authors {
    invariant quotas.size == at and remainders.size == at
    invariant every i in 0..at {
      quotas[i].units * all_authors + remainders[i] == total.units * authors[i]
        and 0 <= remainders[i] < all_authors
        and quotas[i] >= 0
    }

    invariant quotas.sum(quota => quota.units) * all_authors + remainders.sum()
      == total.units * authors[..at].sum()

    exact = i128(total.units) * count
    quotas.push(Credit.units(Int(exact / all_authors)))
    remainders.push(Int(exact % all_authors))
  }

  spare = total.units - quotas.sum(quota => quota.units)
  spec rounded_down = quotas
  order = largest_first(remainders)
  proof enough_remainders(order.map(i => remainders[i]), spare, all_authors)
  for given in 0..spare {
    invariant every rank, i in order {
      quotas[i].units == rounded_down[i].units + if rank < given { 1 } else { 0 }
    }

    quotas[order[given]] += 0.01
  }

  quotas
}

spec fn is_over_share(quota: Credit, total: Credit, authors: [Int], i: Int) -> Bool {
  0 <= i < authors.size and quota.units * authors.sum() > total.units * authors[i]
}

// What rounding down takes from the share, in hundredths divided by all authors.
spec fn remainder(total: Credit, authors: [Int], i: Int) -> Int {
  if 0 <= i < authors.size and authors.sum() > 0 {
    total.units * authors[i] % authors.sum()
  } else {
    0
  }
}

spec fn outranks(remainder: Int, at: Int, other: Int, other_at: Int) -> Bool {
  remainder > other or (remainder == other and at < other_at)
}

// Returns the positions of the remainders. Those that tie keep their order.
fn largest_first(remainders: [Int]) -> List<Int> {
  require remainders.all(each => each >= 0)
  claim result.size == remainders.size
  claim every i in result { 0 <= i < remainders.size }
  claim every i in 0..remainders.size { result.has(i) }
  claim result.map(i => remainders[i]).sum() == remainders.sum()
  claim every rank, later in result {
    every earlier in result[..rank] {
      outranks(remainders[earlier], earlier, remainders[later], later)
    }
  }

  List.filled_by(remainders.size, i => i).sorted_by(i => -remainders[i])
}

// No spare hundredth has to go to a share that's already exact.
proof fn enough_remainders(sorted: [Int], spare: Int, whole: Int) {
  require whole > 0, sorted.sum() == spare * whole
  require every each in sorted { 0 <= each < whole }
  require every j in 0..sorted.size {
    every i in 0..j { sorted[i] >= sorted[j] }
  }

  claim 0 <= spare <= sorted.size
  claim every i in 0..spare { sorted[i] > 0 }
}
