// Decimal numbers with no limit on their size, in which claims say what a figure should be.
part proofs/exact

import ./form { limit, max_exponent }

// Even a product of two amounts has no more places than this.
pub const all_places = 2 * max_exponent

// `value` is the number times 10^70, however many places it's written with.
pub spec data Figure { value: Int, places: Int }

// What one in the last of so many places adds to a value.
pub spec fn last_place(places: Int) -> Int {
  opaque

  claim result > 0

  10.power(all_places - places)
}

// The number units / 10^places.
pub spec fn number(units: Int, places: Int) -> Figure {
  Figure { value: units * last_place(places), places }
}

// Whether it has at most 36 digits, counting all its places and a digit before the point.
pub spec fn Figure.fits(self) -> Bool {
  @places <= max_exponent and @value.abs() < limit() * last_place(@places)
}

pub spec fn Figure.plus(self, other: Figure) -> Figure {
  Figure { value: @value + other.value, places: max(@places, other.places) }
}

pub spec fn Figure.minus(self, other: Figure) -> Figure {
  Figure { value: @value - other.value, places: max(@places, other.places) }
}

// The same number, with zeros added if it has fewer places than these.
pub spec fn Figure.padded(self, places: Int) -> Figure {
  Figure { value: @value, places: max(@places, places) }
}

// Whether it's the other number, cut toward zero to so many places.
pub spec fn Figure.is_cut_from(self, other: Figure, places: Int) -> Bool {
  @places <= places
    and (0 <= @value <= other.value or other.value <= @value <= 0)
    and (other.value - @value).abs() < last_place(places)
}

// Whether an entry takes goods back, and yet adds to the sales, the bills or the deliveries.
pub spec fn return_adds_money(quantity: Figure, cost: Figure) -> Bool {
  quantity.value < 0 and cost.value > 0
}

pub spec fn sum(numbers: [Figure]) -> Figure {
  claim result.places >= 0 and every each in numbers { each.places <= result.places }

  last = numbers.last() else return Figure { value: 0, places: 0 }
  sum(numbers[..numbers.size - 1]).plus(last)
}

// The sum of the values without their signs. No running total is larger, in any order.
pub spec fn turnover(numbers: [Figure]) -> Int {
  claim result >= sum(numbers).value.abs()

  last = numbers.last() else return 0
  turnover(numbers[..numbers.size - 1]) + last.value.abs()
}

// Whether one list can take the other's place in a total, with nothing lost or canceled out.
pub spec fn are_alike(first: [Figure], second: [Figure]) -> Bool {
  sum(first) == sum(second) and turnover(first) == turnover(second)
}

// Whether each number fits, and so does each running total.
pub spec fn fits_in_order(numbers: [Figure]) -> Bool {
  every at in 0..numbers.size { numbers[at].fits() and sum(numbers[..at + 1]).fits() }
}

// Whether the numbers would fit even if none canceled another out.
pub spec fn fits_in_any_order(numbers: [Figure]) -> Bool {
  Figure { value: turnover(numbers), places: sum(numbers).places }.fits()
}

// Whether `grouped` has the sum and the turnover of `numbers`, and at least their places. That's so
// if it has them in another order, with zeros at their ends, or with those of one sign added up.
pub spec fn is_regrouping(grouped: [Figure], numbers: [Figure]) -> Bool {
  sum(grouped).is_padded(sum(numbers)) and turnover(grouped) == turnover(numbers)
}

// Whether it's the other number, but for any more zeros at its end.
pub spec fn Figure.is_padded(self, other: Figure) -> Bool {
  @value == other.value and @places >= other.places
}
