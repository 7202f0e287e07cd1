// Lemmas about a number's digits, one by one and eight to a word.
part of digits

// Digit 0 is the last.
spec fn digit(number: Int, place: Int) -> Int {
  decreases place
  claim if number >= 0 { 0 <= result <= 9 }

  if place <= 0 { number % 10 } else { digit(number / 10, place - 1) }
}

// Whether the `count` bytes before `end` are the number's last digits.
spec fn has_digits(out: [u8], end: Int, count: Int, number: Int) -> Bool {
  0 <= count <= end <= out.size
    and every at in end - count..end { out[at] == '0' + digit(number, end - 1 - at) }
}

proof fn digits_of_quotient(number: Int, places: Int) {
  require number >= 0, places >= 0
  decreases places

  spec quotient = number / 10.power(places)
  claim every place: Size { digit(quotient, place) == digit(number, place + places) }
  claim digit_count(quotient) == max(digit_count(number) - places, 1)

  if places > 0 { digits_of_quotient(number / 10, places - 1) }
}

proof fn digits_of_remainder(number: Int, places: Int) {
  require number >= 0, places >= 0
  decreases places

  spec remainder = number % 10.power(places)
  claim every place in 0..places { digit(remainder, place) == digit(number, place) }

  if places > 0 { digits_of_remainder(number / 10, places - 1) }
}

proof fn count_is_bounded(number: Int) {
  require number >= 0
  claim number < 10.power(digit_count(number))
  claim number == 0 or number >= 10.power(digit_count(number) - 1)
}

proof fn count_from_bounds(number: Int, count: Int) {
  require count >= 1, 0 <= number < 10.power(count)
  decreases count
  claim digit_count(number) <= count
  claim if number >= 10.power(count - 1) { digit_count(number) == count }

  if count > 1 { count_from_bounds(number / 10, count - 1) }
}

proof fn count_ends_digits(number: Int) {
  require number >= 0
  claim number == 0 or digit(number, digit_count(number) - 1) != 0
  claim every place: Size { place < digit_count(number) or digit(number, place) == 0 }
}

proof fn count_of_halves(high: Half, low: Half) {
  require high > 0
  claim digit_count(high * form.half_limit + low) == half_digits + digit_count(high)

  digits_of_quotient(high * form.half_limit + low, half_digits)
  count_is_bounded(high * form.half_limit + low)
}

proof fn digits_have_value(text: [u8], number: Int) {
  require number >= 0, digit_count(number) <= max(text.size, 1), text.size > 0 or number == 0
  require every at in 0..text.size { text[at] == '0' + digit(number, text.size - 1 - at) }
  decreases text.size
  claim numeral.value_of(text) == number

  if text.size > 0 { digits_have_value(text[..text.size - 1], number / 10) }
}

// Whether the amount's sign, digits and point are each in their place before `end`.
spec fn is_laid_out<F: Form>(out: [u8], end: Int, number: Amount<F>) -> Bool {
  units = number.units.value()
  point = end - number.places - Int(number.places > 0)
  count = max(digit_count(units) - number.places, 1)
  has_digits(out, end, number.places, units)
    and point - count >= Int(number.is_negative)
    and (every at in point - count..point {
      out[at] == '0' + digit(units, point - 1 - at + number.places)
    })
    and (point == end or out[point] == '.')
    and (not number.is_negative or out[point - count - 1] == '-')
}

proof fn laid_out_shows<F: Form>(out: [u8], end: Int, number: Amount<F>) {
  require is_laid_out(out, end, number)
  claim end >= printed_size(number) and shows(out[end - printed_size(number)..end], number)

  spec units = number.units.value()
  spec point = end - number.places - Int(number.places > 0)
  spec before = out[point - max(digit_count(units) - number.places, 1)..point]
  spec after = out[end - number.places..end]
  digits_have_value(before + after, units)
  count_ends_digits(units)

  // The text is its sign, its whole part and its fraction, joined.
  numeral.joined_means(number.is_negative, before, after, after)
}

// A tidy number's size follows from its value.
proof fn size_of_shown<F: Form>(text: [u8], number: Amount<F>) {
  require shows(text, number)
  claim text.size == printed_size(number)

  spec all = numeral.whole(text) + numeral.fraction(text)
  numeral.value_is_bounded(all)
  count_from_bounds(number.units.value(), all.size)
}

// Whether the word has a number's eight digits, with the first in its lowest byte.
spec fn is_spread(word: u64, number: Int) -> Bool {
  opaque
  0 <= number < eight_digit_limit and every k in 0..8 { byte_of(word, k) == digit(number, 7 - k) }
}

proof fn eight_places(number: Int) {
  require number >= 0
  claim digit(number, 0) == number % 10 and digit(number, 1) == number / 10 % 10
  claim digit(number, 2) == number / 100 % 10 and digit(number, 3) == number / 1000 % 10
  claim digit(number, 4) == number / 10_000 % 10 and digit(number, 5) == number / 100_000 % 10
  claim digit(number, 6) == number / 1_000_000 % 10 and digit(number, 7) == number / 10_000_000 % 10
}

// The bits of the zeros at a spread number's start, if it shows at least `places` + 1 digits.
proof fn blanks_are_counted(word: u64, number: Int, places: Int, blank_bits: Int) {
  require is_spread(word, number), 0 <= places < 8
  require blank_bits == (word | (u64(1) <<% (56 - 8 * places))).trailing_zeros() & 56
  claim blank_bits == 8 * (8 - max(digit_count(number), places + 1))

  spec blanks = blank_bits / 8
  prove blank_bits % 8 == 0 and 0 <= blanks <= 7 - places by bits
  prove every k in 0..8 { k >= blanks or byte_of(word, k) == 0 } by bits
  prove blanks == 7 - places or byte_of(word, blanks) != 0 by bits
  count_from_bounds(number, 8)
  count_ends_digits(number)
}

// What the bytes of a spread number become, with its blanks left as 0 and the rest as characters.
proof fn spread_as_text(word: u64, number: Int, blanks: Int, places: Int) {
  require is_spread(word, number), 0 <= places, 0 <= blanks, places + blanks < 8
  require digit_count(number) <= 8 - blanks

  spec text = word | (zeros <<% (8 * blanks))
  claim every k in blanks..8 { byte_of(text, k) == '0' + digit(number, 7 - k) }
  claim every k in 0..8 {
    byte_of((text <<% (8 * places)) | spaces, k)
      == if k < blanks + places { Int(' ') } else { '0' + digit(number, 7 - k + places) }
  }

  bytes_as_text(word, blanks, places)
}

proof fn bytes_as_text(word: u64, blanks: Int, places: Int) {
  require 0 <= places < 8, 0 <= blanks < 8, places + blanks < 8
  require every k in 0..8 {
    byte_of(word, k) <= 9 and (k >= blanks or byte_of(word, k) == 0)
  }

  spec text = word | (zeros <<% (8 * blanks))
  claim every k in 0..8 { k < blanks or byte_of(text, k) == '0' + byte_of(word, k) } by bits
  claim every k in 0..8 {
    byte_of((text <<% (8 * places)) | spaces, k)
      == if k < blanks + places { Int(' ') } else { '0' + byte_of(word, k - places) }
  } by bits
}

spec fn is_rest(rest: Int, number: Int, done: Int) -> Bool {
  opaque
  number >= 0 and done >= 0 and rest == number / 10.power(done)
}

// What's left of a number has its next eight digits.
proof fn next_eight(rest: Int, number: Int, done: Int) {
  require is_rest(rest, number, done)
  claim is_rest(rest / eight_digit_limit, number, done + 8)
  claim every place in 0..8 {
    digit(rest % eight_digit_limit, place) == digit(number, place + done)
  }

  claim if digit_count(number) <= done + 8 { rest < eight_digit_limit }
  claim if rest >= eight_digit_limit {
    digit_count(rest) == 8 + digit_count(rest / eight_digit_limit)
  }

  prove 10.power(8) == eight_digit_limit

  power_of_sum(10, done, 8)
  digits_of_quotient(number, done)
  digits_of_quotient(rest, 8)
  digits_of_remainder(rest, 8)
  count_is_bounded(rest)
}

proof fn halves_fours(first: u64, last: u64, fours: u64, hundreds: u64, twos: u64) {
  require first < 10_000, last < 10_000, fours == first | (last <<% 32)
  require hundreds == ((fours *% 10_486) >> 20) & 0x0000_007f_0000_007f
  require twos == hundreds | ((fours -% hundreds *% 100) <<% 16)
  claim twos == first / 100 + ((first % 100) << 16) + ((last / 100) << 32) + ((last % 100) << 48)

  spec a = twos & 0xffff
  spec b = (twos >> 16) & 0xffff
  spec c = (twos >> 32) & 0xffff
  spec d = twos >> 48
  prove a * 100 + b == first and b < 100 by bits
  prove c * 100 + d == last and d < 100 by bits
}

proof fn halves_twos(a: u64, b: u64, c: u64, d: u64, twos: u64, tens: u64, word: u64) {
  require a < 100, b < 100, c < 100, d < 100, twos == a + (b << 16) + (c << 32) + (d << 48)
  require tens == ((twos *% 103) >> 10) & 0x000f_000f_000f_000f
  require word == tens | ((twos -% tens *% 10) <<% 8)
  claim byte_of(word, 0) * 10 + byte_of(word, 1) == a and byte_of(word, 1) < 10 by bits
  claim byte_of(word, 2) * 10 + byte_of(word, 3) == b and byte_of(word, 3) < 10 by bits
  claim byte_of(word, 4) * 10 + byte_of(word, 5) == c and byte_of(word, 5) < 10 by bits
  claim byte_of(word, 6) * 10 + byte_of(word, 7) == d and byte_of(word, 7) < 10 by bits
}
