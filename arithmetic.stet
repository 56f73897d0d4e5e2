// The steps of a formula that have rules of their own.

import time
import ./field { Problem }

// Returns the nearest whole number, with halves away from zero.
pub fn divide(dividend: Int, divisor: Int) -> Int fails Problem {
  if divisor == 0 { fail :divided_by_zero }
  dividend.mul_div(1, divisor, :half_up) else fail :overflow
}

// Returns the completed years, which are negative if `to` is earlier.
pub fn years_between(from: time.Date, to: time.Date) -> Int {
  if to < from { -completed_years(to, from) } else { completed_years(from, to) }
}

// In a year with no 29 February, 1 March is the first day that isn't before it.
fn completed_years(first: time.Date, last: time.Date) -> Int {
  years = Int(last.year) - first.year
  if (last.month, last.day) < (first.month, first.day) { years - 1 } else { years }
}
