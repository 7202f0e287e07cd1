// Whole numbers stored as one 128-bit integer.
import u128 { U128, mul_wide }
import ./form {
  Division, Exponent, Form, Half, Halves, Order, Short, Small, half_limit, max_digits,
}

const too_large = U128 { high: 0xc0_97ce_7bc9_0715, low: 0xb34b_9f10_0000_0000 }  // 10^36

const max_terms = 1 << 31  // A u64 holds this many halves of terms.

pub type Wide { bits: U128 }
  claim @bits.value() < form.limit()

const powers_of_ten: List<Wide> = List.filled_by(max_digits, exponent => {
  var power: i128 = 1
  for _ in 0..exponent { power *= 10 }
  Wide { bits: u128.wrap(power) }
})

fn if_it_fits(bits: U128) -> Wide? {
  if bits < too_large { Wide { bits } } else { none }
}

pub Wide is Equal

pub Wide is Form {
  spec fn value(self) -> Int { @bits.value() }

  fn name() -> Text { "wide" }

  fn from_halves(halves: Halves) -> Wide {
    Wide { bits: u128.wrap(i128(halves.high) * half_limit + halves.low) }
  }

  fn halves(self) -> Halves {
    if @bits.high == 0 and @bits.low < half_limit { return Halves { high: 0, low: Int(@bits.low) } }

    (high, low) = @bits.high.div_wide(@bits.low, half_limit)
    Halves { high: Int(high), low: Int(low) }
  }

  fn small(self) -> Small? {
    if @bits.high == 0 { Small.of(@bits.low) } else { none }
  }

  fn power_of_ten(exponent: Exponent) -> Wide { powers_of_ten[exponent] }

  fn is_zero(self) -> Bool { @bits == u128.zero }
  fn is_odd(self) -> Bool { @bits.low % 2 == 1 }

  fn compare(self, other: Wide) -> Order {
    if @bits < other.bits { :less } else if @bits == other.bits { :equal } else { :greater }
  }

  fn plus(self, other: Wide) -> Wide? { if_it_fits(try @bits.checked_add(other.bits)) }
  fn minus(self, other: Wide) -> Wide? { Wide { bits: try @bits.checked_sub(other.bits) } }
  fn times(self, other: Wide) -> Wide? { if_it_fits(try @bits.checked_mul(other.bits)) }

  fn times_small_plus(self, factor: Small, addend: Small) -> Wide? {
    // A product of 94 bits is far below the limit.
    low = multiply_add(@bits.low, factor, addend, 0)
    if @bits.high == 0 { return Wide { bits: low } }

    high = multiply_add(@bits.high, factor, low.high, 0)
    if high.high == 0 { if_it_fits(U128 { high: high.low, low: low.low }) } else { none }
  }

  fn sums(left: [Short], right: [Short], multiplies: Bool) -> (Wide, Wide) {
    add_up(left, right, multiplies)
  }

  fn times_over(self, factor: Wide, divisor: Wide) -> Division<Wide>? {
    (quotient, remainder) = try if @bits.checked_mul(factor.bits) is some(product) {
      product.divmod(divisor.bits)
    } else {
      long_divide(full_product(@bits, factor.bits), divisor.bits)
    }

    prove quotient.value() * divisor.value() + remainder.value() == @value() * factor.value()
    prove remainder.value() < divisor.value()
    prove if quotient.value() >= form.limit() {
      quotient.value() * divisor.value() >= form.limit() * divisor.value()
    }

    Division { quotient: try if_it_fits(quotient), remainder: Wide { bits: remainder } }
  }
}

// A vector has no carry between lanes, so the low and high bits of the products are added up apart,
// and joined in 128 bits.
simd fn add_up(left: [Short], right: [Short], multiplies: Bool) -> (Wide, Wide) {
  require left.size == right.size
  claim result.0.value() == left.sum()
  claim result.1.value() == form.sum_of_terms(left, right, multiplies, left.size)

  var first = Wide { bits: u128.zero }, second = first
  var start: Size = 0
  while start < left.size {
    // The first sum holds all of `left` before `start`.
    invariant start <= left.size and first.value() == left[..start].sum()

    // The second holds all the terms before it.
    invariant second.value() == form.sum_of_terms(left, right, multiplies, start)

    end = min(start + max_terms, left.size)
    var lefts: u64 = 0, lows: u64 = 0, highs: u64 = 0
    for at in start..end {
      invariant first.value() + lefts == left[..at].sum()
      invariant second.value() + highs * (1 << 32) + lows
        == form.sum_of_terms(left, right, multiplies, at)

      // These bounds leave the loop with no overflow guards, so that it can be vectorized.
      invariant lefts <= (at - start) * (1 << 32)

      // So do these, though no proof needs them.
      invariant lows <= (at - start) * (1 << 32) and highs <= (at - start) * (1 << 32)

      term = u64(right[at]) * u64(if multiplies { left[at] } else { 1 })
      lefts += u64(left[at])
      lows += term & 0xffff_ffff
      highs += term >> 32
    }

    first = first.plus(Wide { bits: U128 { low: lefts } }) else panic("a sum fits")
    terms = Wide { bits: multiply_add(highs, 1 << 32, lows, 0) }
    second = second.plus(terms) else panic("a sum fits")
    start = end
  }

  (first, second)
}

// A number of 256 bits.
type Product { high: U128, low: U128 }

spec fn Product.value(self) -> Int { @high.value() * (1 << 128) + @low.value() }

// Returns a * b + c + d, which always fits in 128 bits.
fn multiply_add(a: u64, b: u64, c: u64, d: u64) -> U128 {
  claim result.value() == a * b + c + d

  mul_wide(a, b).wrapping_add(U128 { low: c }).wrapping_add(U128 { low: d })
}

fn full_product(a: U128, b: U128) -> Product {
  claim result.value() == a.value() * b.value()

  lowest = mul_wide(a.low, b.low)
  first_middle = multiply_add(a.high, b.low, lowest.high, 0)
  second_middle = multiply_add(a.low, b.high, first_middle.low, 0)
  Product {
    high: multiply_add(a.high, b.high, first_middle.high, second_middle.high),
    low: U128 { high: second_middle.low, low: lowest.low },
  }
}

// Returns the quotient and the remainder, or none if the quotient needs more than 128 bits.
fn long_divide(product: Product, divisor: U128) -> (U128, U128)? {
  claim (result is none) == (product.value() >= (1 << 128) * divisor.value())
  claim if result is some((quotient, rest)) {
    quotient.value() * divisor.value() + rest.value() == product.value() and rest < divisor
  }

  if product.high >= divisor { return none }

  (high, carried) = bring_down(product.high, product.low.high, divisor)
  (low, remainder) = bring_down(carried, product.low.low, divisor)
  (U128 { high, low }, remainder)
}

// One step of long division in base 2^64, which divides carried * 2^64 + word by the divisor.
fn bring_down(carried: U128, word: u64, divisor: U128) -> (u64, U128) {
  require carried < divisor
  claim result.0 * divisor.value() + result.1.value() == carried.value() * (1 << 64) + word
  claim result.1 < divisor

  if divisor.high == 0 {
    (digit, remainder) = carried.low.div_wide(word, divisor.low)
    return (digit, U128 { low: remainder })
  }

  var digit = estimate_digit(carried, word, divisor)
  taken = full_product(U128 { low: digit }, divisor)
  var remainder = U128 { high: carried.low, low: word }.wrapping_sub(taken.low)

  // The estimate is a little low at worst, so what's left is a small multiple of the divisor.
  borrow: u64 = if U128 { high: carried.low, low: word } < taken.low { 1 } else { 0 }
  if carried.high != taken.high.low + borrow { panic("the estimate is close, and never too high") }

  while remainder.checked_sub(divisor) is some(rest) {
    invariant digit * divisor.value() + remainder.value() == carried.value() * (1 << 64) + word

    remainder = rest
    digit += 1
  }

  (digit, remainder)
}

// Divides by the divisor's top 64 bits, rounded up, so that the digit is never too high.
fn estimate_digit(carried: U128, word: u64, divisor: U128) -> u64 {
  require divisor.high > 0

  shift = divisor.leading_zeros()
  top = carried.shl(shift).bit_or(U128 { low: word }.shr(64 - shift))
  divisor_top = divisor.shl(shift).high.checked_add(1) else return top.high
  top.high.div_wide(top.low, divisor_top).0
}
