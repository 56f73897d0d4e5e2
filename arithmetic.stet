// The steps of a formula that have rules of their own.

import time
import ./field { Problem }
import ./rules/formulas { quotient_of, years_from }

// Returns the nearest whole number, with halves away from zero.
pub fn divide(dividend: Int, divisor: Int) -> Int fails Problem {
  claim never panics
  claim if succeeds { quotient_of(dividend, divisor) == :amount(result) }
  claim if fails Problem(problem) { quotient_of(dividend, divisor) == :failure(problem) }
  claim if fails Problem(problem) { problem is :divided_by_zero | :overflow }

  if divisor == 0 { fail :divided_by_zero }

  // The size of the most negative Int doesn't fit in one.
  top = i128(dividend).abs()
  bottom = i128(divisor).abs()
  size = top / bottom + if 2 * (top % bottom) >= bottom { 1 } else { 0 }
  Int.of(if (dividend < 0) == (divisor < 0) { size } else { -size }) else fail :overflow
}

// Returns the completed years, which are negative if `to` is earlier.
pub fn years_between(from: time.Date, to: time.Date) -> Int {
  claim never panics
  claim result == years_from(from, to)

  if to < from { -completed_years(to, from) } else { completed_years(from, to) }
}

// In a year with no 29 February, 1 March is the first day that isn't before it.
fn completed_years(first: time.Date, last: time.Date) -> Int {
  years = Int(last.year) - first.year
  if (last.month, last.day) < (first.month, first.day) { years - 1 } else { years }
}
