// Prints amounts straight into a table's bytes, eight digits at a time.
part proofs/digits

import ./amount { Amount }
import ./form { Form, Half, half_digits }
import ./numeral

// How far to the left of an amount `put` may write spaces.
pub const overshoot = 8

const eight_digit_limit = 100_000_000
const zeros: u64 = 0x3030_3030_3030_3030
const spaces: u64 = 0x2020_2020_2020_2020
const powers_of_ten: List<u64> = List.filled_by(half_digits, exponent => u64(10.pow(exponent)))

// The size of the amount's point and all its places.
pub fn fraction_size<F: Form>(number: Amount<F>) -> Size { number.places + Int(number.places > 0) }

// The size of all that comes before the point.
pub fn whole_size<F: Form>(number: Amount<F>) -> Size {
  claim result + fraction_size(number) == printed_size(number)

  halves = number.units.halves()
  proof {
    if halves.high > 0 { count_of_halves(halves.high, halves.low) }
  }

  count = if halves.high == 0 { count_of(halves.low) } else { half_digits + count_of(halves.high) }
  max(count - number.places, 1) + Int(number.is_negative)
}

fn count_of(half: Half) -> Int {
  claim result == digit_count(half)

  count = (u64(half) | 1).ilog10() + 1
  prove (u64(half) | 1) / 2 == half / 2
  prove digit_count(u64(half) | 1) == digit_count(half)
  proof count_from_bounds(u64(half) | 1, count)
  count
}

spec fn digit_count(number: Int) -> Int {
  claim result >= 1

  if number < 10 { 1 } else { 1 + digit_count(number / 10) }
}

spec fn printed_size<F: Form>(number: Amount<F>) -> Int {
  Int(number.is_negative)
    + max(digit_count(number.units.value()), number.places + 1)
    + Int(number.places > 0)
}

// Whether the text is exactly the amount, with all its places.
spec fn shows<F: Form>(text: [u8], number: Amount<F>) -> Bool {
  opaque

  numeral.means(text, number.signed_units(), number.places)
    and numeral.is_tidy(text)
    and numeral.fraction(text).size == number.places
}

// Whether the amount now ends at `end`, and nothing else has changed but the overshoot, to spaces.
spec fn is_put<F: Form>(out: [u8], before: [u8], end: Int, number: Amount<F>) -> Bool {
  start = end - printed_size(number)
  0 <= start
    and end <= out.size
    and shows(out[start..end], number)
    and is_kept(out, before, start, end)
}

spec fn is_kept(out: [u8], before: [u8], start: Int, end: Int) -> Bool {
  out.size == before.size and every at in 0..out.size {
    out[at] == before[at]
      or start <= at < end
      or (start - overshoot <= at < start and out[at] == ' ')
  }
}

// Writes the amount with all its places, so that it ends at `end`.
pub inline fn put<F: Form>(edit out: [u8], end: Int, number: Amount<F>) {
  claim is_put(out, old out, end, number)

  units = number.units.small() else return put_long(edit out, end, number)
  if units >= eight_digit_limit or number.places >= 8 { return put_long(edit out, end, number) }

  // The digits are stored once for the fraction, and again, further left, for the whole part.
  digits = eight_digits(units)
  fraction_bits = 8 * number.places
  blank_bits = (digits | (u64(1) << (56 - fraction_bits))).trailing_zeros() & 56
  proof blanks_are_counted(digits, units, number.places, blank_bits)
  spec blanks = 8 - max(digit_count(units), number.places + 1)
  prove blank_bits >> 3 == blanks
  proof spread_as_text(digits, units, blanks, number.places)
  text = digits | (zeros <<% blank_bits)
  point = end - fraction_size(number)
  if point < end {
    store(edit out, end - 8, text)
    out[point] = '.'
  }

  store(edit out, point - 8, (text <<% fraction_bits) | spaces)
  if number.is_negative { out[point - 9 + number.places + (blank_bits >> 3)] = '-' }
  proof laid_out_shows(out, end, number)
}

inline fn store(edit out: [u8], start: Int, word: u64) {
  claim 0 <= start and start + 8 <= out.size and out.size == old out.size
  claim every at in 0..out.size {
    out[at] == if start <= at < start + 8 { byte_of(word, at - start) } else { (old out)[at] }
  }

  out.store_le64(start, word)
}

simd fn put_long<F: Form>(edit out: [u8], end: Int, number: Amount<F>) {
  claim is_put(out, old out, end, number)

  halves = number.units.halves()
  if halves.high != 0 or number.places >= half_digits {
    text = number.text(number.places)
    proof size_of_shown(text, number)
    out[end - text.size..end].copy_from(text)
    return
  }

  units = u64(halves.low)
  power = powers_of_ten[number.places]
  prove power == 10.power(number.places)
  proof digits_of_quotient(units, number.places)
  proof digits_of_remainder(units, number.places)
  point = end - fraction_size(number)
  if point < end {
    put_fraction(edit out, point, end, units % power)
    out[point] = '.'
  }

  start = put_whole(edit out, point, units / power)
  if number.is_negative { out[start - 1] = '-' }
  proof laid_out_shows(out, end, number)
}

// Leaves zeros in up to seven bytes from the point leftward, which the whole part then covers.
inline fn put_fraction(edit out: [u8], point: Int, end: Int, fraction: u64) {
  proved require point + 1 < end and fraction < 10.power(end - point - 1)
  claim out.size == old out.size and has_digits(out, end, end - point - 1, fraction)
  claim every i in 0..out.size { out[i] == (old out)[i] or point - 7 < i < end }

  var rest = fraction, at = end - 8
  while at > point + 1 {
    spec done = end - at - 8

    invariant out.size == old out.size and point - 7 < at <= end - 8
    invariant done == 0 or has_digits(out, end, done, fraction)
    invariant every i in 0..out.size { out[i] == (old out)[i] or at + 8 <= i < end }

    proof next_eight(rest, fraction, done)
    store(edit out, at, eight_characters(rest % eight_digit_limit))
    rest /= eight_digit_limit
    at -= 8
  }

  proof count_from_bounds(fraction, end - point - 1)
  proof next_eight(rest, fraction, end - at - 8)
  store(edit out, at, eight_characters(rest))
}

// Returns where the number starts.
inline fn put_whole(edit out: [u8], end: Int, whole: u64) -> Int {
  claim result == end - digit_count(whole) and has_digits(out, end, end - result, whole)
  claim is_kept(out, old out, result, end)
  claim every i in max(end - 8, 0)..result { out[i] == ' ' }

  var rest = whole, at = end - 8
  while rest >= eight_digit_limit {
    spec done = end - at - 8

    invariant out.size == old out.size and at <= end - 8
    invariant done == 0 or has_digits(out, end, done, whole)
    invariant every i in 0..out.size { out[i] == (old out)[i] or at + 8 <= i < end }
    invariant is_rest(rest, whole, done) and digit_count(whole) == done + digit_count(rest)

    proof next_eight(rest, whole, done)
    store(edit out, at, eight_characters(rest % eight_digit_limit))
    rest /= eight_digit_limit
    at -= 8
  }

  // The last digit is printed even if it's 0.
  digits = eight_digits(rest)
  blank_bits = (digits | (1 << 56)).trailing_zeros() & 56
  proof next_eight(rest, whole, end - at - 8)
  proof blanks_are_counted(digits, rest, 0, blank_bits)
  proof spread_as_text(digits, rest, 8 - digit_count(rest), 0)
  store(edit out, at, digits | (zeros <<% blank_bits) | spaces)
  at + blank_bits / 8
}

inline fn eight_characters(number: u64) -> u64 {
  proved require number < eight_digit_limit
  claim every k in 0..8 { byte_of(result, k) == '0' + digit(number, 7 - k) }

  digits = eight_digits(number)
  proof count_from_bounds(number, 8)
  proof spread_as_text(digits, number, 0, 0)
  digits | zeros
}

// Spreads a number below 10^8 over eight bytes, with its first digit in the lowest. Each step
// halves every group of digits at once. For numbers this small, the shifted products are exact
// quotients.
inline fn eight_digits(number: u64) -> u64 {
  proved require number < eight_digit_limit
  claim is_spread(result, number)

  fours = (number / 10_000) | ((number % 10_000) << 32)
  hundreds = ((fours * 10_486) >> 20) & 0x0000_007f_0000_007f
  twos = hundreds | ((fours - hundreds * 100) << 16)
  tens = ((twos * 103) >> 10) & 0x000f_000f_000f_000f
  word = tens | ((twos - tens * 10) << 8)
  proof halves_fours(number / 10_000, number % 10_000, fours, hundreds, twos)
  proof halves_twos(
    number / 1_000_000,
    number / 10_000 % 100,
    number / 100 % 100,
    number % 100,
    twos,
    tens,
    word,
  )
  proof eight_places(number)
  word
}
