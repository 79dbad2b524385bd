// Amounts of shift credit.

// Hundredths allow for a shift that's worth 1.5, and keep a quota's rounding too small to matter.
pub type Credit = Decimal(2)

// What one place on a shift is worth.
pub type ShiftCredit = Credit where 0 <= it <= 10_000

// Divides `total` into a quota for each of the author counts, by the largest remainder method.
// Returns none if there are no authors to owe it.
pub fn apportion(total: Credit, authors: [Int]) -> List<Credit>? {
  require total >= 0, authors.all(count => count >= 0)
  claim (result is none) == (authors.sum() == 0)

  // No credit is left unowed, or owed twice.
  claim if result is some(quotas) {
    quotas.size == authors.size and quotas.sum(quota => quota.units) == total.units
  }

  // Each quota is less than a hundredth away from total * its authors / all authors.
  claim if result is some(quotas) {
    every i in 0..authors.size {
      -authors.sum() < quotas[i].units * authors.sum() - total.units * authors[i] < authors.sum()
    }
  }

  // Nobody owes less than nothing, and an institute with no authors owes nothing.
  claim if result is some(quotas) {
    every i in 0..authors.size { quotas[i] >= 0 and (authors[i] > 0 or quotas[i] == 0) }
  }

  total.split_by_weights(authors)
}
