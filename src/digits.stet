// Prints amounts straight into a table's bytes, eight digits at a time.
import ./amount { Amount }
import ./form { Form, Half, half_digits }

// How far to the left of an amount `put` may write spaces.
pub const overshoot = 8

const eight_digit_limit = 100_000_000
const zeros: u64 = 0x3030_3030_3030_3030
const spaces: u64 = 0x2020_2020_2020_2020
const powers_of_ten: List<u64> = List.filled_by(half_digits, exponent => u64(10.pow(exponent)))

// The size of the amount's point and all its places.
pub fn fraction_size<F: Form>(number: Amount<F>) -> Size { number.places + Int(number.places > 0) }

// The size of all that comes before the point.
pub fn whole_size<F: Form>(number: Amount<F>) -> Size {
  halves = number.units.halves()
  count = if halves.high == 0 { count_of(halves.low) } else { half_digits + count_of(halves.high) }
  max(count - number.places, 1) + Int(number.is_negative)
}

fn count_of(half: Half) -> Int { (u64(half) | 1).ilog10() + 1 }

// Writes the amount with all its places, so that it ends at `end`.
pub inline fn put<F: Form>(edit out: [u8], end: Int, number: Amount<F>) {
  units = number.units.small() else return put_long(edit out, end, number)
  if units >= eight_digit_limit or number.places >= 8 { return put_long(edit out, end, number) }

  // The digits are stored once for the fraction, and again, further left, for the whole part.
  digits = eight_digits(units)
  fraction_bits = 8 * number.places
  blank_bits = (digits | (u64(1) << (56 - fraction_bits))).trailing_zeros() & 56
  text = digits | (zeros <<% blank_bits)
  point = end - fraction_size(number)
  if point < end {
    out.store_le64(end - 8, text)
    out[point] = '.'
  }

  out.store_le64(point - 8, (text <<% fraction_bits) | spaces)
  if number.is_negative { out[point - 9 + number.places + (blank_bits >> 3)] = '-' }
}

simd fn put_long<F: Form>(edit out: [u8], end: Int, number: Amount<F>) {
  halves = number.units.halves()
  if halves.high != 0 or number.places >= half_digits {
    text = number.text(number.places)
    out[end - text.size..end].copy_from(text)
    return
  }

  units = u64(halves.low)
  power = powers_of_ten[number.places]
  point = end - fraction_size(number)
  if point < end {
    put_fraction(edit out, point, end, units % power)
    out[point] = '.'
  }

  start = put_whole(edit out, point, units / power)
  if number.is_negative { out[start - 1] = '-' }
}

// Leaves zeros in up to seven bytes from the point leftward, which the whole part then covers.
inline fn put_fraction(edit out: [u8], point: Int, end: Int, fraction: u64) {
  var rest = fraction, at = end - 8
  while at > point + 1 {
    out.store_le64(at, eight_digits(rest % eight_digit_limit) | zeros)
    rest /= eight_digit_limit
    at -= 8
  }

  out.store_le64(at, eight_digits(rest) | zeros)
}

// Returns where the number starts.
inline fn put_whole(edit out: [u8], end: Int, whole: u64) -> Int {
  var rest = whole, at = end - 8
  while rest >= eight_digit_limit {
    out.store_le64(at, eight_digits(rest % eight_digit_limit) | zeros)
    rest /= eight_digit_limit
    at -= 8
  }

  // The last digit is printed even if it's 0.
  digits = eight_digits(rest)
  blank_bits = (digits | (1 << 56)).trailing_zeros() & 56
  out.store_le64(at, digits | spaces | (zeros <<% blank_bits))
  at + blank_bits / 8
}

// Spreads a number below 10^8 over eight bytes, with its first digit in the lowest. Each step
// halves every group of digits at once. For numbers this small, the shifted products are exact
// quotients.
inline fn eight_digits(number: u64) -> u64 {
  fours = (number / 10_000) | ((number % 10_000) << 32)
  hundreds = ((fours * 10_486) >> 20) & 0x0000_007f_0000_007f
  twos = hundreds | ((fours - hundreds * 100) << 16)
  tens = ((twos * 103) >> 10) & 0x000f_000f_000f_000f
  tens | ((twos - tens * 10) << 8)
}
