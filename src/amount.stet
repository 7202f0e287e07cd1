// Exact decimal amounts, in either form.
import ./form { Exponent, Form, Halves, half_digits, max_digits }

// An amount has at most 36 digits, and at least one of them is before the point.
pub type Places = Exponent

// The amount is units / 10^places. Zero is never negative.
pub type Amount<F: Form> {
  pub readonly is_negative: Bool,
  pub readonly units: F,
  pub readonly places: Places,
}

pub table Refusal | message: Str {
  not_a_number    | "isn't a number such as 1200.5 or -4.3275"
  too_large       | "needs more than 36 digits"
}

pub fn new<F: Form>(is_negative: Bool, units: F, places: Places) -> Amount<F> {
  Amount { is_negative: is_negative and not units.is_zero(), units, places }
}

pub fn zero<F: Form>() -> Amount<F> { new(false, F.zero(), 0) }

// Zeros at the start of the number, or at the end of its fraction, take up no room.
pub fn parse<F: Form>(text: Str) -> Amount<F> {
  (before_point, after_point) = text.trim_prefix("-").cut('.')
  if not is_digits(before_point) or not is_digits(after_point else "0") {
    fail Refusal.not_a_number
  }

  whole = before_point.bytes[before_point.skip(0, "0")..]
  fraction = without_trailing_zeros(after_point else "").bytes
  if max(whole.size, 1) + fraction.size > max_digits { fail Refusal.too_large }

  var high = 0, low = 0, remaining = whole.size + fraction.size
  for digits in [whole, fraction] {
    for character in digits {
      digit = Int(character - '0')
      if remaining > half_digits { high = high * 10 + digit } else { low = low * 10 + digit }
      remaining -= 1
    }
  }

  new(text.starts_with("-"), F.from_halves(Halves { high, low }), fraction.size)
}

fn is_digits(text: Str) -> Bool {
  not text.is_empty() and text.bytes.all(byte => byte.is_digit())
}

fn without_trailing_zeros(digits: Str) -> Str {
  var size = digits.size
  while size > 0 and digits[size - 1] == '0' { size -= 1 }
  digits[..size]
}

// Writes every digit that matters, and pads the fraction with zeros to `min_places`.
pub fn Amount.text(self, min_places: Places) -> Text {
  halves = @units.halves()
  digits = if halves.high == 0 {
    "{halves.low}"
  } else {
    "{halves.high}{halves.low.zero_pad(half_digits)}"
  }

  padded = digits.pad_start(@places + 1, '0')
  point = padded.size - @places
  fraction = without_trailing_zeros(padded[point..]).pad_end(min_places, '0')

  sign = if @is_negative { "-" } else { "" }
  if fraction.is_empty() { "{sign}{padded[..point]}" } else { "{sign}{padded[..point]}.{fraction}" }
}

pub fn Amount.is_zero(self) -> Bool { @units.is_zero() }
pub fn Amount.negated(self) -> Amount<F> { new(not @is_negative, @units, @places) }

// The sum is exact, and has the places of whichever amount has more.
pub fn Amount.plus(self, other: Amount<F>) -> Amount<F> {
  if @places == other.places { return add_aligned(self, other) }

  if @places < other.places { add_unaligned(self, other) } else { add_unaligned(other, self) }
}

pub fn Amount.minus(self, other: Amount<F>) -> Amount<F> { @plus(other.negated()) }

fn add_aligned<F: Form>(a: Amount<F>, b: Amount<F>) -> Amount<F> {
  require a.places == b.places

  if a.is_negative == b.is_negative {
    units = a.units.plus(b.units) else fail Refusal.too_large
    return Amount { ..a, units }
  }

  if a.units.minus(b.units) is some(units) { return new(a.is_negative, units, a.places) }

  Amount { ..b, units: b.units.minus(a.units) else panic("b is the larger") }
}

fn add_unaligned<F: Form>(coarse: Amount<F>, fine: Amount<F>) -> Amount<F> {
  require coarse.places < fine.places

  shift = fine.places - coarse.places
  if coarse.units.times(F.power_of_ten(shift)) is some(units) {
    return add_aligned(Amount { ..coarse, units, places: fine.places }, fine)
  }

  // `coarse` doesn't fit at these places, but the sum still may, as 10^35 - 0.5 does. So it's added
  // a half at a time.
  tenth = coarse.units.times(F.power_of_ten(shift - 1)) else fail Refusal.too_large
  units = tenth.times(F.from_halves(Halves { high: 0, low: 5 })) else fail Refusal.too_large
  half = Amount { ..coarse, units, places: fine.places }
  add_aligned(add_aligned(half, fine), half)
}

// The product is exact, and has the places of both amounts together.
pub fn Amount.times(self, other: Amount<F>) -> Amount<F> {
  places = Places.of(@places + other.places) else fail Refusal.too_large
  units = @units.times(other.units) else fail Refusal.too_large
  new(@is_negative != other.is_negative, units, places)
}
