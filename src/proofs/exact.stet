// Lemmas about exact numbers.
part of exact

// More places don't change a number's value.
pub proof fn rescaled(units: Int, places: Int, finer: Int) {
  require 0 <= places <= finer <= all_places
  claim number(units * 10.power(finer - places), finer).value == number(units, places).value

  power_of_sum(10, finer - places, all_places - finer)
}

pub proof fn fits_by_units(units: Int, places: Int) {
  claim number(units, places).fits() == (places <= max_exponent and -limit() < units < limit())
}

pub proof fn sum_of_joined(first: [Figure], second: [Figure]) {
  claim sum(first + second) == sum(first).plus(sum(second))
  claim turnover(first + second) == turnover(first) + turnover(second)
}
