// Exact decimal amounts, in either form.
part proofs/amount

import ./exact { Figure }
import ./form { Exponent, Form, Halves, Order, half_digits, limit, max_digits, max_exponent }
import ./numeral { are_digits, value_of }

// An amount has at most 36 digits, and at least one of them is before the point.
pub type Places = Exponent

// The amount is units / 10^places.
pub type Amount<F: Form> {
  pub readonly is_negative: Bool,
  pub readonly units: F,
  pub readonly places: Places,
}
  // Zero is never negative.
  claim not @is_negative or @units.value() > 0

pub spec fn Amount.signed_units(self) -> Int {
  if @is_negative { -@units.value() } else { @units.value() }
}

// The amount times 10^places, if `places` is at least its own.
pub spec fn Amount.units_at(self, places: Int) -> Int {
  @signed_units() * 10.power(places - @places)
}

pub spec fn Amount.number(self) -> Figure {
  claim result.fits() and (result.value < 0) == @is_negative

  exact.number(@signed_units(), @places)
}

// The most places that any of the amounts has.
pub spec fn most_places<F: Form>(amounts: [Amount<F>]) -> Int {
  claim 0 <= result <= max_exponent
  claim every number in amounts { number.places <= result }

  last = amounts.last() else return 0
  max(most_places(amounts[..amounts.size - 1]), last.places)
}

pub spec fn fits(units: Int) -> Bool { -limit() < units < limit() }

pub table Refusal | message: Str {
  not_a_number    | "isn't a number such as 1200.5 or -4.3275"
  too_large       | "needs more than 36 digits"
  zero_divisor    | "is divided by zero"
}

pub fn new<F: Form>(is_negative: Bool, units: F, places: Places) -> Amount<F> {
  Amount { is_negative: is_negative and not units.is_zero(), units, places }
}

pub fn zero<F: Form>() -> Amount<F> { new(false, F.zero(), 0) }

// Zeros at the start of the number, or at the end of its fraction, take up no room.
pub fn parse<F: Form>(text: Str) -> Amount<F> {
  spec places = numeral.needed_places(text)
  claim never panics
  claim (fails :not_a_number) == not numeral.is_number(text)
  claim succeeds
    == (numeral.is_number(text) and places <= max_exponent and fits(numeral.units_at(text, places)))
  claim if succeeds { numeral.means(text, result.signed_units(), result.places) }
  claim if succeeds { result.places == places }

  (before_point, after_point) = text.trim_prefix("-").cut('.')
  prove before_point == numeral.whole(text) and (after_point else "") == numeral.fraction(text)
  if not is_digits(before_point) or not is_digits(after_point else "0") {
    fail Refusal.not_a_number
  }

  whole = before_point.bytes[before_point.skip(0, "0")..]
  fraction = without_trailing_zeros(after_point else "").bytes
  spec all = whole + fraction
  prove fraction == numeral.fraction(text)[..places]
  proof without_leading_zeros(before_point, before_point.size - whole.size, fraction)
  prove numeral.units_at(text, places).abs() == value_of(all)
  proof size_decides_fit(whole, fraction)
  if max(whole.size, 1) + fraction.size > max_digits { fail Refusal.too_large }

  var high = 0, low = 0, remaining = whole.size + fraction.size
  for side, digits in [whole, fraction] {
    invariant remaining
      == (if side == 0 { all.size } else if side == 1 { fraction.size } else { 0 })
    invariant are_halves_of(high, low, all, remaining)

    spec start = remaining
    for at, character in digits {
      invariant remaining == start - at and are_halves_of(high, low, all, remaining)

      prove character == all[all.size - remaining]
      proof next_digit(high, low, all, remaining)
      digit = Int(character - '0')
      if remaining > half_digits { high = high * 10 + digit } else { low = low * 10 + digit }
      remaining -= 1
    }
  }

  proof next_digit(high, low, all, 0)
  new(text.starts_with("-"), F.from_halves(Halves { high, low }), fraction.size)
}

fn is_digits(text: Str) -> Bool {
  claim result == (text.size > 0 and are_digits(text))

  not text.is_empty() and text.bytes.all(byte => byte.is_digit())
}

fn without_trailing_zeros(digits: Str) -> Str {
  claim result == digits.bytes[..numeral.significant_size(digits)]

  var size = digits.size
  while size > 0 and digits[size - 1] == '0' { size -= 1 }
  digits[..size]
}

// Writes every digit that matters, and pads the fraction with zeros to `min_places`.
pub fn Amount.text(self, min_places: Places) -> Text {
  claim numeral.means(result, @signed_units(), @places) and numeral.is_tidy(result)
  claim numeral.fraction(result).size == max(numeral.needed_places(result), min_places)
  claim parse<F>(result).number().value == @number().value

  halves = @units.halves()
  digits = if halves.high == 0 {
    "{halves.low}"
  } else {
    "{halves.high}{halves.low.zero_pad(half_digits)}"
  }

  proof halves_in_decimal(halves.high, halves.low)
  prove are_digits(digits) and value_of(digits) == @units.value()
  proof numeral.padding_keeps_value(digits, @places + 1)
  padded = digits.pad_start(@places + 1, '0')
  point = padded.size - @places
  fraction = without_trailing_zeros(padded[point..]).pad_end(min_places, '0')

  spec before = padded.bytes[..point]
  spec after = padded.bytes[point..]
  proof numeral.digits_are_chars(after[..numeral.significant_size(after)])
  prove before + after == padded.bytes
  proof numeral.joined_means(@is_negative, before, after, fraction)
  sign = if @is_negative { "-" } else { "" }
  text = if fraction.is_empty() {
    "{sign}{padded[..point]}"
  } else {
    "{sign}{padded[..point]}.{fraction}"
  }

  prove text == numeral.joined(@is_negative, before, fraction)
  spec needed = numeral.needed_places(text)
  proof numeral.more_places(text, @places)
  proof exact.rescaled(numeral.units_at(text, needed), needed, @places)
  text
}

pub fn Amount.is_zero(self) -> Bool { @units.is_zero() }
pub fn Amount.negated(self) -> Amount<F> { new(not @is_negative, @units, @places) }

// The sum is exact, and has the places of whichever amount has more.
pub fn Amount.plus(self, other: Amount<F>) -> Amount<F> {
  spec places = max(@places, other.places)
  spec sum = @units_at(places) + other.units_at(places)
  claim succeeds == fits(sum)
  claim if succeeds { result.signed_units() == sum and result.places == places }
  claim succeeds == @number().plus(other.number()).fits()
  claim if succeeds { result.number() == @number().plus(other.number()) }

  proof sum_as_number(@signed_units(), @places, other.signed_units(), other.places)
  if @places == other.places { return add_aligned(self, other) }

  if @places < other.places { add_unaligned(self, other) } else { add_unaligned(other, self) }
}

pub fn Amount.minus(self, other: Amount<F>) -> Amount<F> {
  spec places = max(@places, other.places)
  spec difference = @units_at(places) - other.units_at(places)
  claim succeeds == fits(difference)
  claim if succeeds {
    result.signed_units() == difference and result.places == places
  }

  claim succeeds == @number().minus(other.number()).fits()
  claim if succeeds { result.number() == @number().minus(other.number()) }

  @plus(other.negated())
}

fn add_aligned<F: Form>(a: Amount<F>, b: Amount<F>) -> Amount<F> {
  require a.places == b.places
  spec sum = a.signed_units() + b.signed_units()
  claim succeeds == fits(sum)
  claim if succeeds { result.signed_units() == sum and result.places == a.places }

  if a.is_negative == b.is_negative {
    units = a.units.plus(b.units) else fail Refusal.too_large
    return Amount { ..a, units }
  }

  if a.units.minus(b.units) is some(units) { return new(a.is_negative, units, a.places) }

  Amount { ..b, units: b.units.minus(a.units) else panic("b is the larger") }
}

fn add_unaligned<F: Form>(coarse: Amount<F>, fine: Amount<F>) -> Amount<F> {
  require coarse.places < fine.places
  spec sum = coarse.units_at(fine.places) + fine.signed_units()
  claim succeeds == fits(sum)
  claim if succeeds {
    result.signed_units() == sum and result.places == fine.places
  }

  shift = fine.places - coarse.places
  if coarse.units.times(F.power_of_ten(shift)) is some(units) {
    return add_aligned(Amount { ..coarse, units, places: fine.places }, fine)
  }

  // `coarse` doesn't fit at these places, but the sum still may, as 10^35 - 0.5 does. So it's added
  // a half at a time.
  tenth = coarse.units.times(F.power_of_ten(shift - 1)) else fail Refusal.too_large
  units = tenth.times(F.from_halves(Halves { high: 0, low: 5 })) else fail Refusal.too_large
  half = Amount { ..coarse, units, places: fine.places }
  add_aligned(add_aligned(half, fine), half)
}

// The product is exact, and has the places of both amounts together.
pub fn Amount.times(self, other: Amount<F>) -> Amount<F> {
  spec product = @signed_units() * other.signed_units()
  claim succeeds == (fits(product) and @places + other.places < max_digits)
  claim if succeeds {
    result.signed_units() == product and result.places == @places + other.places
  }

  places = Places.of(@places + other.places) else fail Refusal.too_large
  units = @units.times(other.units) else fail Refusal.too_large
  new(@is_negative != other.is_negative, units, places)
}

// Whether `nearest` is within a half of top / bottom, and is even if that's a tie.
spec fn is_half_even(nearest: Int, top: Int, bottom: Int) -> Bool {
  twice_error = 2 * (nearest * bottom - top)
  -bottom < twice_error < bottom or (nearest % 2 == 0 and -bottom <= twice_error <= bottom)
}

// Whether top / bottom is at least 10^36 - 1/2, which rounds to 10^36, or `bottom` is 0.
spec fn rounds_too_large(top: Int, bottom: Int) -> Bool { 2 * top >= (2 * limit() - 1) * bottom }

// Whether `found` is top / bottom rounded, or is none because that doesn't fit.
spec fn is_quotient<F: Form>(found: F?, top: Int, bottom: Int) -> Bool {
  match found {
    some(units) => is_half_even(units.value(), top, bottom) and not rounds_too_large(top, bottom)
    none => rounds_too_large(top, bottom)
  }
}

// Whether dividend / divisor fits at the scale, once it's rounded. It doesn't if the divisor is 0.
pub spec fn quotient_fits(dividend: Figure, divisor: Figure, scale: Int) -> Bool {
  not rounds_too_large(dividend.value.abs() * 10.power(scale), divisor.value.abs())
}

// Whether the amount is dividend / divisor, rounded half to even at the scale.
pub spec fn Amount.is_ratio(self, dividend: Figure, divisor: Figure, scale: Int) -> Bool {
  @places == scale
    and is_half_even(@units.value(), dividend.value.abs() * 10.power(scale), divisor.value.abs())
    and (@units.value() == 0 or @is_negative == ((dividend.value < 0) != (divisor.value < 0)))
}

// The quotient has `scale` places, and is rounded half to even.
pub fn Amount.divided_by(self, divisor: Amount<F>, scale: Places) -> Amount<F> {
  spec top = @units.value() * 10.power(scale + divisor.places)
  spec bottom = divisor.units.value() * 10.power(@places)
  claim fails == rounds_too_large(top, bottom)
  claim if succeeds {
    is_half_even(result.units.value(), top, bottom) and result.places == scale
  }

  claim if succeeds and not result.is_zero() {
    result.is_negative == (@is_negative != divisor.is_negative)
  }

  claim succeeds == quotient_fits(@number(), divisor.number(), scale)
  claim if succeeds { result.is_ratio(@number(), divisor.number(), scale) }

  spec factor = exact.last_place(@places + divisor.places)
  proof common_factor(self, divisor.places, scale)
  proof common_factor(divisor, @places, 0)
  prove divisor.number().value.abs() == bottom * factor
  if divisor.is_zero() { fail Refusal.zero_divisor }

  shift = scale + divisor.places - @places
  quotient = if shift >= 0 {
    shifted_up_quotient(@units, divisor.units, shift)
  } else {
    shifted_down_quotient(@units, divisor.units, -shift)
  }

  prove is_quotient(quotient, top, bottom) by {
    if shift >= 0 {
      power_of_sum(10, shift, @places)
      same_ratio(
        quotient,
        @units.value() * 10.power(shift),
        divisor.units.value(),
        10.power(@places),
      )
    } else {
      power_of_sum(10, -shift, scale + divisor.places)
      same_ratio(
        quotient,
        @units.value(),
        divisor.units.value() * 10.power(-shift),
        10.power(scale + divisor.places),
      )
    }
  }

  proof same_ratio(quotient, top, bottom, factor)
  new(@is_negative != divisor.is_negative, quotient else fail Refusal.too_large, scale)
}

// Rounds dividend * 10^shift / divisor.
fn shifted_up_quotient<F: Form>(dividend: F, divisor: F, shift: Int) -> F? {
  require not divisor.is_zero(), 0 <= shift <= 2 * max_exponent
  claim is_quotient(result, dividend.value() * 10.power(shift), divisor.value())

  first_shift = min(shift, max_exponent)
  proof power_of_sum(10, first_shift, shift - first_shift)
  first = try dividend.times_over(F.power_of_ten(first_shift), divisor)
  if shift == first_shift {
    return rounded(first.quotient, against_half(first.remainder, divisor))
  }

  // A form can't hold 10^shift, so the division goes on from the remainder.
  power = F.power_of_ten(shift - first_shift)
  second = try first.remainder.times_over(power, divisor)
  proof remainder_decides(
    first.quotient.value() * power.value() + second.quotient.value(),
    second.remainder.value(),
    dividend.value() * 10.power(shift),
    divisor.value(),
  )

  quotient = try (try first.quotient.times(power)).plus(second.quotient)
  rounded(quotient, against_half(second.remainder, divisor))
}

// Rounds dividend / (divisor * 10^shift). That product may not fit, so this divides twice, and
// rounds once.
fn shifted_down_quotient<F: Form>(dividend: F, divisor: F, shift: Exponent) -> F? {
  require not divisor.is_zero(), shift > 0
  claim is_quotient(result, dividend.value(), divisor.value() * 10.power(shift))

  power = F.power_of_ten(shift)
  first = dividend.divide(divisor)
  second = first.quotient.divide(power)
  proof only_breaks_ties(
    second.remainder.value(),
    power.value(),
    first.remainder.value(),
    divisor.value(),
  )
  proof remainder_decides(
    second.quotient.value(),
    second.remainder.value() * divisor.value() + first.remainder.value(),
    dividend.value(),
    divisor.value() * 10.power(shift),
  )

  // What looks like a tie is over half if the first division left anything.
  dropped = against_half(second.remainder, power)
  is_just_over = dropped is :equal and not first.remainder.is_zero()
  rounded(second.quotient, if is_just_over { :greater } else { dropped })
}

// Compares remainder / divisor with one half, without doubling a number that might then not fit.
fn against_half<F: Form>(remainder: F, divisor: F) -> Order {
  claim (result is :less) == (2 * remainder.value() < divisor.value())
  claim (result is :greater) == (2 * remainder.value() > divisor.value())

  remainder.compare(divisor.minus(remainder) else panic("a remainder is less than its divisor"))
}

// `dropped` says how the fraction that the quotient left out compares with one half.
fn rounded<F: Form>(quotient: F, dropped: Order) -> F? {
  rounds_up = match dropped {
    :less => false
    :equal => quotient.is_odd()
    :greater => true
  }

  if rounds_up { quotient.plus(F.one()) } else { quotient }
}

// Returns the same amount with as few places as it can have, but no fewer than `min_places`.
pub fn Amount.shortest(self, min_places: Places) -> Amount<F> {
  spec finest = max(@places, min_places)
  claim succeeds == fits(@units_at(finest))
  claim if succeeds { result.units_at(finest) == @units_at(finest) }
  claim if succeeds { min_places <= result.places <= finest }
  claim if succeeds {
    result.places == min_places or result.units.value() % 10 != 0
  }

  claim succeeds == @number().padded(min_places).fits()
  claim if succeeds { result.number().value == @number().value }

  proof exact.rescaled(@signed_units(), @places, finest)
  proof exact.fits_by_units(@units_at(finest), finest)

  if @places < min_places {
    units = @units.times(F.power_of_ten(min_places - @places)) else fail Refusal.too_large
    return Amount { ..self, units, places: min_places }
  }

  var units = @units, places = @places
  while places > min_places {
    invariant min_places <= places <= @places
    invariant units.value() * 10.power(@places - places) == @units.value()

    tenth = units.divide(F.power_of_ten(1))
    if not tenth.remainder.is_zero() { break }
    units = tenth.quotient
    places -= 1
  }

  proof exact.rescaled(if @is_negative { -units.value() } else { units.value() }, places, @places)
  Amount { ..self, units, places }
}

// Drops any digits after so many places, which cuts the amount toward zero.
pub fn Amount.truncated(self, places: Places) -> Amount<F> {
  claim result.places == min(@places, places) and result.number().is_cut_from(@number(), places)

  if @places <= places { return self }

  kept = @units.divide(F.power_of_ten(@places - places)).quotient
  proof quotient_is_cut(@units.value(), @places, kept.value(), places)
  new(@is_negative, kept, places)
}
