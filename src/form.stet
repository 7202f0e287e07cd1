// What a way of storing numbers has to provide. Signs, decimal places and rounding are built once
// on top of this, so the forms can only differ in their whole-number arithmetic.

// Every form holds the same numbers, so that they all refuse the same results.
pub const max_digits = 36

// Numbers go in and out of a form as two halves, each of which fits in an Int.
pub const half_digits = 18
pub const half_limit = 1_000_000_000_000_000_000
pub type Half = Int where 0 <= it < half_limit
pub data Halves { high: Half, low: Half }

// Nearly all of a ledger's numbers fit in one limb, and a form has quicker operations for those.
pub const small_limit = 1_000_000_000
pub type Small = u32 where it < small_limit

// The numbers that are added up in bulk have at most eight digits, and so 28 bits.
pub const short_limit = 1 << 28
pub type Short = u32 where it < short_limit

pub const max_exponent = max_digits - 1
pub type Exponent = Int where 0 <= it <= max_exponent

pub type Order = less | equal | greater
pub data Division<F: Form> { quotient: F, remainder: F }

// 10^36, which is the first number that's too large.
pub spec fn limit() -> Int { half_limit * half_limit }

// A whole number from 0 to 10^36 - 1. An operation returns none if its result would be larger. The
// claims leave each operation only one answer, so forms that meet them agree.
pub trait Form: Plain + Copy + Equal {
  spec value(self) -> Int
    claim 0 <= result < limit()

  // One word, which no other form has.
  name() -> Text uses nothing

  from_halves(halves: Halves) -> Self uses nothing
    claim result.value() == halves.high * half_limit + halves.low

  halves(self) -> Halves uses nothing
    claim result.high * half_limit + result.low == @value()

  small(self) -> Small? uses nothing
    claim (result is none) == (@value() >= small_limit)
    claim if result is some(number) { number == @value() }

  power_of_ten(exponent: Exponent) -> Self uses nothing
    claim result.value() == 10.power(exponent)

  is_zero(self) -> Bool uses nothing
    claim result == (@value() == 0)

  is_odd(self) -> Bool uses nothing
    claim result == (@value() % 2 == 1)

  compare(self, other: Self) -> Order uses nothing
    claim (result is :less) == (@value() < other.value())
    claim (result is :greater) == (@value() > other.value())

  plus(self, other: Self) -> Self? uses nothing
    claim (result is none) == (@value() + other.value() >= limit())
    claim if result is some(sum) { sum.value() == @value() + other.value() }

  // Returns none if `other` is the larger.
  minus(self, other: Self) -> Self? uses nothing
    claim (result is none) == (@value() < other.value())
    claim if result is some(difference) { difference.value() == @value() - other.value() }

  times(self, other: Self) -> Self? uses nothing
    claim (result is none) == (@value() * other.value() >= limit())
    claim if result is some(product) { product.value() == @value() * other.value() }

  times_small_plus(self, factor: Small, addend: Small) -> Self? uses nothing
    claim (result is none) == (@value() * factor + addend >= limit())
    claim if result is some(sum) { sum.value() == @value() * factor + addend }

  // Returns the sum of `left`, and the sum of `right`. If `multiplies`, each of the second sum's
  // terms is a product of the two. No list is long enough for a sum to be too large.
  sums(left: [Short], right: [Short], multiplies: Bool) -> (Self, Self) uses nothing
    claim result.0.value() == left.sum()
    claim result.1.value() == sum_of_terms(left, right, multiplies, left.size)

  // Divides self * factor by the divisor. The product may have 72 digits, so only the quotient has
  // to fit. Returns none for a divisor of 0 too.
  times_over(self, factor: Self, divisor: Self) -> Division<Self>? uses nothing
    claim (result is none) == (@value() * factor.value() >= limit() * divisor.value())
    claim if result is some(found) { found.is_of(@value() * factor.value(), divisor.value()) }
}

// The sum of the first `count` terms.
pub spec fn sum_of_terms(left: [Short], right: [Short], multiplies: Bool, count: Int) -> Int {
  decreases count

  if count <= 0 or count > left.size or count > right.size { return 0 }

  last = if multiplies { left[count - 1] * right[count - 1] } else { right[count - 1] }
  sum_of_terms(left, right, multiplies, count - 1) + last
}

pub spec fn Division.is_of(self, dividend: Int, divisor: Int) -> Bool {
  @quotient.value() * divisor + @remainder.value() == dividend and @remainder.value() < divisor
}

pub fn Form.zero() -> Self { Self.from_halves(Halves { high: 0, low: 0 }) }
pub fn Form.one() -> Self { Self.from_halves(Halves { high: 0, low: 1 }) }

pub fn Form.divide(self, divisor: Self) -> Division<Self> {
  require not divisor.is_zero()
  claim result.is_of(@value(), divisor.value())

  @times_over(Self.one(), divisor) else panic("a quotient is no larger than its dividend")
}
