// Lemmas about sums and rounding.
part of amount

// Adding units at the finer of two scales adds the numbers.
proof fn sum_as_number(a: Int, a_places: Places, b: Int, b_places: Places) {
  spec places = max(a_places, b_places)
  spec sum = a * 10.power(places - a_places) + b * 10.power(places - b_places)
  claim exact.number(a, a_places).plus(exact.number(b, b_places)) == exact.number(sum, places)
  claim exact.number(sum, places).fits() == fits(sum)

  exact.rescaled(a, a_places, places)
  exact.rescaled(b, b_places, places)
}

// A fraction rounds the same way when its top and bottom are multiplied by the same factor.
proof fn same_ratio<F: Form>(found: F?, top: Int, bottom: Int, factor: Int) {
  require is_quotient(found, top, bottom), factor > 0
  claim is_quotient(found, top * factor, bottom * factor)
}

// Rounding by the remainder gives the nearest whole number.
proof fn remainder_decides(quotient: Int, remainder: Int, top: Int, bottom: Int) {
  require quotient * bottom + remainder == top, 0 <= remainder < bottom, quotient >= 0

  spec rounds_up = 2 * remainder > bottom or (2 * remainder == bottom and quotient % 2 == 1)
  spec nearest = if rounds_up { quotient + 1 } else { quotient }
  claim is_half_even(nearest, top, bottom)
  claim (nearest >= limit()) == rounds_too_large(top, bottom)
}

// A power of ten is even, so a fraction below the last digit can only break a tie.
proof fn only_breaks_ties(dropped: Int, power: Int, rest: Int, divisor: Int) {
  require power % 2 == 0, 0 <= dropped < power, 0 <= rest < divisor

  spec remainder = dropped * divisor + rest
  claim 0 <= remainder < divisor * power
  claim (2 * remainder < divisor * power) == (2 * dropped < power)
  claim (2 * remainder == divisor * power) == (2 * dropped == power and rest == 0)
}

// An amount's value has the last place of a product as a factor.
proof fn common_factor<F: Form>(number: Amount<F>, other_places: Places, scale: Places) {
  claim number.number().value.abs() * 10.power(scale)
    == number.units.value() * 10.power(scale + other_places)
      * exact.last_place(number.places + other_places)

  exact.rescaled(number.units.value(), number.places, number.places + other_places)
  power_of_sum(10, scale, other_places)
}

proof fn quotient_is_cut(units: Int, places: Places, kept: Int, fewer: Places) {
  spec power = 10.power(places - fewer)

  require fewer < places, kept >= 0, 0 <= units - kept * power < power

  claim exact.number(kept, fewer).is_cut_from(exact.number(units, places), fewer)
  claim exact.number(-kept, fewer).is_cut_from(exact.number(-units, places), fewer)

  exact.rescaled(1, fewer, places)
}

proof fn without_leading_zeros(whole: [u8], zeros: Int, fraction: [u8]) {
  require 0 <= zeros <= whole.size, every at in 0..zeros { whole[at] == '0' }
  claim value_of(whole + fraction) == value_of(whole[zeros..] + fraction)

  numeral.value_of_joined(whole[..zeros], whole[zeros..] + fraction)
  numeral.zeros_are_nothing(whole[..zeros])
}

// Counting a number's digits tells whether it fits.
proof fn size_decides_fit(whole: [u8], fraction: [u8]) {
  require are_digits(whole), are_digits(fraction), whole.size == 0 or whole[0] != '0'

  spec all = whole + fraction
  claim (max(whole.size, 1) + fraction.size <= max_digits)
    == (fraction.size <= max_exponent and value_of(all) < limit())

  numeral.value_is_bounded(all)
  prove 10.power(max_digits) == limit()
  prove if all.size <= max_digits { 10.power(all.size) <= 10.power(max_digits) }
  prove if all.size > max_digits { 10.power(all.size - 1) >= 10.power(max_digits) }
}

// Whether the halves hold all but the last `remaining` digits.
spec fn are_halves_of(high: Int, low: Int, digits: [u8], remaining: Int) -> Bool {
  opaque

  0 <= remaining <= digits.size
    and 0 <= high < 10.power(digits.size - max(remaining, half_digits))
    and 0 <= low < 10.power(half_digits - remaining)
    and high * 10.power(half_digits - remaining) + low
      == value_of(digits[..digits.size - remaining])
}

proof fn next_digit(high: Int, low: Int, digits: [u8], remaining: Int) {
  require are_halves_of(high, low, digits, remaining), are_digits(digits), digits.size <= max_digits
  claim 0 <= high < form.half_limit and 0 <= low < form.half_limit
  claim if remaining == 0 { high * form.half_limit + low == value_of(digits) }
  claim if remaining > 0 {
    digit = digits[digits.size - remaining] - '0'
    if remaining > half_digits {
      are_halves_of(high * 10 + digit, low, digits, remaining - 1)
        and high * 10 + digit < form.half_limit
    } else {
      are_halves_of(high, low * 10 + digit, digits, remaining - 1)
        and low * 10 + digit < form.half_limit
    }
  }

  prove every n in -40..=half_digits { 10.power(n) <= form.half_limit }
}

proof fn halves_in_decimal(high: form.Half, low: form.Half) {
  spec digits = if high == 0 { decimal(low) } else { decimal(high) + zero_padded(low, half_digits) }
  claim are_digits(digits) and value_of(digits) == high * form.half_limit + low
  claim digits.size == 1 or (digits.size > 1 and digits[0] != '0')

  numeral.padding_keeps_value(decimal(low), half_digits)
  numeral.value_of_joined(decimal(high), zero_padded(low, half_digits))
}
