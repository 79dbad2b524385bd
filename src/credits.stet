// Amounts of shift credit.

// Hundredths allow for a shift that's worth 1.5, and keep a quota's rounding too small to matter.
pub type Credit = Decimal(2)

// What one place on a shift is worth.
pub type ShiftCredit = Credit where 0 <= it <= 10_000
