// Lemmas about sums and rounding.
part of amount

// Adding units at the finer of two scales adds the numbers.
proof fn sum_as_number(a: Int, a_places: Places, b: Int, b_places: Places) {
  spec places = max(a_places, b_places)
  spec sum = a * 10.power(places - a_places) + b * 10.power(places - b_places)
  claim exact.number(a, a_places).plus(exact.number(b, b_places)) == exact.number(sum, places)
  claim exact.number(sum, places).fits() == fits(sum)

  exact.rescaled(a, a_places, places)
  exact.rescaled(b, b_places, places)
  exact.fits_by_units(sum, places)
}

// A fraction rounds the same way when its top and bottom are multiplied by the same factor.
proof fn same_ratio<F: Form>(found: F?, top: Int, bottom: Int, factor: Int) {
  require is_quotient(found, top, bottom), factor > 0
  claim is_quotient(found, top * factor, bottom * factor)
}

// Rounding by the remainder gives the nearest whole number.
proof fn remainder_decides(quotient: Int, remainder: Int, top: Int, bottom: Int) {
  require quotient * bottom + remainder == top, 0 <= remainder < bottom, quotient >= 0

  spec rounds_up = 2 * remainder > bottom or (2 * remainder == bottom and quotient % 2 == 1)
  spec nearest = if rounds_up { quotient + 1 } else { quotient }
  claim is_half_even(nearest, top, bottom)
  claim (nearest >= limit()) == rounds_too_large(top, bottom)
}

// A power of ten is even, so a fraction below the last digit can only break a tie.
proof fn only_breaks_ties(dropped: Int, power: Int, rest: Int, divisor: Int) {
  require power % 2 == 0, 0 <= dropped < power, 0 <= rest < divisor

  spec remainder = dropped * divisor + rest
  claim 0 <= remainder < divisor * power
  claim (2 * remainder < divisor * power) == (2 * dropped < power)
  claim (2 * remainder == divisor * power) == (2 * dropped == power and rest == 0)
}

// An amount's value has the last place of a product as a factor.
proof fn common_factor<F: Form>(number: Amount<F>, other_places: Places, scale: Places) {
  claim number.number().value.abs() * 10.power(scale)
    == number.units.value() * 10.power(scale + other_places)
      * exact.last_place(number.places + other_places)

  exact.rescaled(number.units.value(), number.places, number.places + other_places)
  power_of_sum(10, scale, other_places)
}
