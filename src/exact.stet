// Decimal numbers with no limit on their size, in which claims say what a figure should be.
part proofs/exact

import ./form { limit, max_exponent }

// Even a product of two amounts has no more places than this.
pub const all_places = 2 * max_exponent

// `value` is the number times 10^70, however many places it's written with.
pub spec data Figure { value: Int, places: Int }

// What one in the last of so many places adds to a value.
pub spec fn last_place(places: Int) -> Int {
  opaque

  claim result > 0

  10.power(all_places - places)
}

// The number units / 10^places.
pub spec fn number(units: Int, places: Int) -> Figure {
  Figure { value: units * last_place(places), places }
}

// Whether it has at most 36 digits, counting all its places and a digit before the point.
pub spec fn Figure.fits(self) -> Bool {
  @places <= max_exponent and @value.abs() < limit() * last_place(@places)
}

pub spec fn Figure.plus(self, other: Figure) -> Figure {
  Figure { value: @value + other.value, places: max(@places, other.places) }
}

pub spec fn Figure.minus(self, other: Figure) -> Figure {
  Figure { value: @value - other.value, places: max(@places, other.places) }
}

pub spec fn sum(numbers: [Figure]) -> Figure {
  claim result.places >= 0 and every each in numbers { each.places <= result.places }

  last = numbers.last() else return Figure { value: 0, places: 0 }
  sum(numbers[..numbers.size - 1]).plus(last)
}

// The sum of the values without their signs. No running total is larger, in any order.
pub spec fn turnover(numbers: [Figure]) -> Int {
  claim result >= sum(numbers).value.abs()

  last = numbers.last() else return 0
  turnover(numbers[..numbers.size - 1]) + last.value.abs()
}

// Whether one list can take the other's place in a total, with nothing lost or canceled out.
pub spec fn are_alike(first: [Figure], second: [Figure]) -> Bool {
  sum(first) == sum(second) and turnover(first) == turnover(second)
}
