// Whole numbers stored as four limbs in base 10^9, with the lowest first.
import ./form {
  Division, Exponent, Form, Halves, Order, Short, Small, limit, max_digits, short_limit,
}

const limb_digits = 9
const base = 1_000_000_000
const max_terms = 256  // A u64 holds this many products of short numbers.

type Limb = u32 where it < base

pub type Limbs { limbs: [Limb; 4] }

spec fn Limbs.number(self) -> Int {
  opaque
  ((@limbs[3] * base + @limbs[2]) * base + @limbs[1]) * base + @limbs[0]
}

const powers_of_ten: List<Limbs> = List.filled_by(max_digits, exponent => {
  var limbs: [Limb; 4] = [0; 4]
  limbs[exponent / limb_digits] = Limb(10.pow(exponent % limb_digits))
  Limbs { limbs }
})

// Splits a column's total into the limb that stays there and the carry.
fn carry_out(total: u64) -> (Limb, u64) { (Limb(total % base), total / base) }

fn add_limbs(a: Limb, b: Limb, carry: Bool) -> (Limb, Bool) {
  total = a + b + u32(carry)
  (if total >= base { total - base } else { total }, total >= base)
}

fn subtract_limbs(a: Limb, b: Limb, borrow: Bool) -> (Limb, Bool) {
  taken = b + u32(borrow)
  (if a < taken { a + base - taken } else { a - taken }, a < taken)
}

// Returns the difference modulo 10^36, and whether it had to borrow.
fn Limbs.subtract(self, other: Limbs) -> (Limbs, Bool) {
  claim result.0.number() == @number() - other.number() + (if result.1 { limit() } else { 0 })

  (d0, borrow0) = subtract_limbs(@limbs[0], other.limbs[0], false)
  (d1, borrow1) = subtract_limbs(@limbs[1], other.limbs[1], borrow0)
  (d2, borrow2) = subtract_limbs(@limbs[2], other.limbs[2], borrow1)
  (d3, borrow3) = subtract_limbs(@limbs[3], other.limbs[3], borrow2)
  (Limbs { limbs: [d0, d1, d2, d3] }, borrow3)
}

// Nearly all of a ledger's numbers are short, which saves most of the work of a product.
fn Limbs.is_short(self) -> Bool { @limbs[2] == 0 and @limbs[3] == 0 }

fn Limbs.low_half(self) -> u64 { u64(@limbs[1]) * base + @limbs[0] }
fn Limbs.high_half(self) -> u64 { u64(@limbs[3]) * base + @limbs[2] }

pub Limbs is Equal

pub Limbs is Form {
  spec fn value(self) -> Int { @number() }

  fn name() -> Text { "limbs" }

  fn from_halves(halves: Halves) -> Limbs {
    (l0, l1) = carry_out(u64(halves.low))
    (l2, l3) = carry_out(u64(halves.high))
    Limbs { limbs: [l0, Limb(l1), l2, Limb(l3)] }
  }

  fn halves(self) -> Halves { Halves { high: Int(@high_half()), low: Int(@low_half()) } }

  fn small(self) -> Small? {
    if @is_short() and @limbs[1] == 0 { @limbs[0] } else { none }
  }

  fn power_of_ten(exponent: Exponent) -> Limbs { powers_of_ten[exponent] }

  fn is_zero(self) -> Bool { @is_short() and @limbs[0] == 0 and @limbs[1] == 0 }
  fn is_odd(self) -> Bool { @limbs[0] % 2 == 1 }

  fn compare(self, other: Limbs) -> Order {
    mine = (@high_half(), @low_half())
    theirs = (other.high_half(), other.low_half())
    if mine < theirs { :less } else if mine == theirs { :equal } else { :greater }
  }

  fn plus(self, other: Limbs) -> Limbs? {
    (s0, carry0) = add_limbs(@limbs[0], other.limbs[0], false)
    (s1, carry1) = add_limbs(@limbs[1], other.limbs[1], carry0)
    (s2, carry2) = add_limbs(@limbs[2], other.limbs[2], carry1)
    (s3, carry3) = add_limbs(@limbs[3], other.limbs[3], carry2)
    if carry3 { none } else { Limbs { limbs: [s0, s1, s2, s3] } }
  }

  fn minus(self, other: Limbs) -> Limbs? {
    (difference, has_borrowed) = @subtract(other)
    if has_borrowed { none } else { difference }
  }

  fn times(self, other: Limbs) -> Limbs? {
    if @is_short() and other.is_short() { return short_product(self, other) }

    product = full_product(self, other)
    if product.high.is_zero() { product.low } else { none }
  }

  fn times_small_plus(self, factor: Small, addend: Small) -> Limbs? {
    (p0, carry0) = carry_out(mul(@limbs[0], factor) + addend)
    (p1, carry1) = carry_out(carry0 + mul(@limbs[1], factor))
    if @is_short() { return Limbs { limbs: [p0, p1, Limb(carry1), 0] } }

    (p2, carry2) = carry_out(carry1 + mul(@limbs[2], factor))
    (p3, carry3) = carry_out(carry2 + mul(@limbs[3], factor))
    if carry3 == 0 { Limbs { limbs: [p0, p1, p2, p3] } } else { none }
  }

  fn sums(left: [Short], right: [Short], multiplies: Bool) -> (Limbs, Limbs) {
    add_up(left, right, multiplies)
  }

  fn times_over(self, factor: Limbs, divisor: Limbs) -> Division<Limbs>? {
    if @is_short() and factor.is_short() and divisor.is_short() {
      if @low_half().checked_mul(factor.low_half()) is some(dividend) {
        quotient = try dividend.checked_div(divisor.low_half())
        remainder = dividend % divisor.low_half()
        return Division { quotient: from_word(quotient), remainder: from_word(remainder) }
      }
    }

    long_divide(full_product(self, factor), divisor)
  }
}

// Each term is a limb or a product of two, so they all belong to the lowest column. It's carried
// into the other limbs only when it's nearly full.
simd fn add_up(left: [Short], right: [Short], multiplies: Bool) -> (Limbs, Limbs) {
  require left.size == right.size
  claim result.0.number() == left.sum()
  claim result.1.number() == form.sum_of_terms(left, right, multiplies, left.size)

  var first = Limbs { limbs: [0; 4] }, second = first
  var start: Size = 0
  while start < left.size {
    invariant start <= left.size and first.number() == left[..start].sum()
    invariant second.number() == form.sum_of_terms(left, right, multiplies, start)

    end = min(start + max_terms, left.size)
    var first_column: u64 = 0, second_column: u64 = 0
    for at in start..end {
      invariant first.number() + first_column == left[..at].sum()
      invariant second.number() + second_column == form.sum_of_terms(left, right, multiplies, at)
      invariant first_column <= (at - start) * short_limit
      invariant second_column <= (at - start) * (short_limit - 1) * (short_limit - 1)

      first_column += u64(left[at])
      second_column += u64(right[at]) * u64(if multiplies { left[at] } else { 1 })
    }

    first = first.plus(from_word(first_column)) else panic("a sum fits")
    second = second.plus(from_word(second_column)) else panic("a sum fits")
    start = end
  }

  (first, second)
}

fn from_word(word: u64) -> Limbs {
  claim result.number() == word

  (l0, rest) = carry_out(word)
  (l1, l2) = carry_out(rest)
  Limbs { limbs: [l0, l1, Limb(l2), 0] }
}

// A number of eight limbs.
type Product { high: Limbs, low: Limbs }

spec fn Product.number(self) -> Int { @high.number() * limit() + @low.number() }

// A u64 holds 18 of these, so a column is added up before anything is carried.
fn mul(a: Limb, b: Limb) -> u64 { u64(a) * u64(b) }

fn short_product(left: Limbs, right: Limbs) -> Limbs {
  require left.is_short(), right.is_short()
  claim result.number() == left.number() * right.number()

  a = left.limbs
  b = right.limbs
  (p0, carry0) = carry_out(mul(a[0], b[0]))
  (p1, carry1) = carry_out(carry0 + mul(a[0], b[1]) + mul(a[1], b[0]))
  (p2, p3) = carry_out(carry1 + mul(a[1], b[1]))
  Limbs { limbs: [p0, p1, p2, Limb(p3)] }
}

fn full_product(left: Limbs, right: Limbs) -> Product {
  claim result.number() == left.number() * right.number()

  a = left.limbs
  b = right.limbs
  (p0, carry0) = carry_out(mul(a[0], b[0]))
  (p1, carry1) = carry_out(carry0 + mul(a[0], b[1]) + mul(a[1], b[0]))
  (p2, carry2) = carry_out(carry1 + mul(a[0], b[2]) + mul(a[1], b[1]) + mul(a[2], b[0]))
  (p3, carry3) =
    carry_out(carry2 + mul(a[0], b[3]) + mul(a[1], b[2]) + mul(a[2], b[1]) + mul(a[3], b[0]))
  (p4, carry4) = carry_out(carry3 + mul(a[1], b[3]) + mul(a[2], b[2]) + mul(a[3], b[1]))
  (p5, carry5) = carry_out(carry4 + mul(a[2], b[3]) + mul(a[3], b[2]))
  (p6, p7) = carry_out(carry5 + mul(a[3], b[3]))
  Product { high: Limbs { limbs: [p4, p5, p6, Limb(p7)] }, low: Limbs { limbs: [p0, p1, p2, p3] } }
}

// Returns the low four limbs of the product, and the fifth.
fn Limbs.times_limb(self, factor: Limb) -> (Limbs, Limb) {
  claim result.1 * limit() + result.0.number() == @number() * factor

  (p0, carry0) = carry_out(mul(@limbs[0], factor))
  (p1, carry1) = carry_out(carry0 + mul(@limbs[1], factor))
  (p2, carry2) = carry_out(carry1 + mul(@limbs[2], factor))
  (p3, p4) = carry_out(carry2 + mul(@limbs[3], factor))
  (Limbs { limbs: [p0, p1, p2, p3] }, Limb(p4))
}

// Returns none if the quotient needs more than four limbs, or the divisor is 0.
fn long_divide(product: Product, divisor: Limbs) -> Division<Limbs>? {
  claim (result is none) == (product.number() >= limit() * divisor.number())
  claim if result is some(found) { found.is_of(product.number(), divisor.number()) }

  if product.high.compare(divisor) is not :less { return none }

  reciprocal = low_reciprocal(divisor)
  (q3, carried3) = bring_down(product.high, product.low.limbs[3], divisor, reciprocal)
  (q2, carried2) = bring_down(carried3, product.low.limbs[2], divisor, reciprocal)
  (q1, carried1) = bring_down(carried2, product.low.limbs[1], divisor, reciprocal)
  (q0, remainder) = bring_down(carried1, product.low.limbs[0], divisor, reciprocal)
  Division { quotient: Limbs { limbs: [q0, q1, q2, q3] }, remainder }
}

// One step of long division, which divides carried * base + limb by the divisor. `carried` is less
// than the divisor. A float only estimates the digit, and exact arithmetic then corrects it.
fn bring_down(carried: Limbs, limb: Limb, divisor: Limbs, reciprocal: F64) -> (Limb, Limbs) {
  claim result.0 * divisor.number() + result.1.number() == carried.number() * base + limb
  claim result.1.number() < divisor.number()

  dividend = Limbs { limbs: [limb, carried.limbs[0], carried.limbs[1], carried.limbs[2]] }
  if carried.limbs[3] == 0 and dividend.compare(divisor) is :less { return (0, dividend) }

  estimate = (carried.approximate() * F64(base) + F64(limb)) * reciprocal
  var digit = Limb(estimate.to_int(0, base - 1) else panic("a quotient's digit fits in a limb"))
  (taken, taken_fifth) = divisor.times_limb(digit)
  (difference, borrow) = dividend.subtract(taken)
  var remainder = difference
  var fifth = carried.limbs[3].checked_sub(taken_fifth + u32(borrow))
    else panic("the estimate is never too high")

  while fifth > 0 or remainder.compare(divisor) is not :less {
    invariant digit * divisor.number() + fifth * limit() + remainder.number()
      == carried.number() * base + limb

    (rest, has_borrowed) = remainder.subtract(divisor)
    remainder = rest
    fifth -= u32(has_borrowed)
    digit += 1
  }

  (digit, remainder)
}

fn Limbs.approximate(self) -> F64 { F64(Int(@high_half())) * 1e18 + F64(Int(@low_half())) }

// The floats behind an estimate are off by under one part in 10^14 in all. Lowering it by one part
// in 10^12 leaves it either right or one too low, since a digit is below 10^9.
fn low_reciprocal(divisor: Limbs) -> F64 { (1.0 - 1e-12) / divisor.approximate() }
