// What a way of storing numbers has to provide. Signs, decimal places and rounding are built once
// on top of this, so the forms can only differ in their whole-number arithmetic.

// Every form holds the same numbers, so that they all refuse the same results.
pub const max_digits = 36

// Numbers go in and out of a form as two halves, each of which fits in an Int.
pub const half_digits = 18
pub const half_limit = 1_000_000_000_000_000_000
pub type Half = Int where 0 <= it < half_limit
pub data Halves { high: Half, low: Half }

pub const max_exponent = max_digits - 1
pub type Exponent = Int where 0 <= it <= max_exponent

pub type Order = less | equal | greater
pub data Division<F> { quotient: F, remainder: F }

// A whole number from 0 to 10^36 - 1. An operation returns none if its result would be larger.
pub trait Form: Plain + Copy + Equal {
  from_halves(halves: Halves) -> Self uses nothing
  halves(self) -> Halves uses nothing
  power_of_ten(exponent: Exponent) -> Self uses nothing

  is_zero(self) -> Bool uses nothing
  is_odd(self) -> Bool uses nothing
  compare(self, other: Self) -> Order uses nothing

  plus(self, other: Self) -> Self? uses nothing

  // Returns none if `other` is the larger.
  minus(self, other: Self) -> Self? uses nothing

  times(self, other: Self) -> Self? uses nothing

  // Divides self * factor by the divisor. The product may have 72 digits, so only the quotient has
  // to fit. Returns none for a divisor of 0 too.
  times_over(self, factor: Self, divisor: Self) -> Division<Self>? uses nothing
}

pub fn Form.zero() -> Self { Self.from_halves(Halves { high: 0, low: 0 }) }
pub fn Form.one() -> Self { Self.from_halves(Halves { high: 0, low: 1 }) }

pub fn Form.divide(self, divisor: Self) -> Division<Self> {
  require not divisor.is_zero()

  @times_over(Self.one(), divisor) else panic("a quotient is no larger than its dividend")
}
