// The smallest Part that a payout allots.
import ./amount { Amount }
import ./exact
import ./form { Form }

pub type Minimum<F: Form> { pub readonly line_number: Int, pub readonly amount: Amount<F> }
  claim not @amount.is_negative

// Returns none if the number is below 0.
pub fn of<F: Form>(line_number: Int, number: Amount<F>) -> Minimum<F>? {
  claim (result is none) == (number.number().value < 0)
  claim if result is some(found) { found.amount == number }

  if number.is_negative { none } else { Minimum { line_number, amount: number } }
}

// Whether `shared` is a gain, and held / total of it is less than `least`. Nothing is divided.
pub spec fn is_under(held: Int, total: Int, shared: Int, least: Int) -> Bool {
  opaque

  shared > 0 and shared * held < least * total
}

// Whether held / total of `shared` is less than the minimum, before any rounding. Nobody is left
// out of a loss, or of nothing.
pub fn Minimum.leaves_out(self, held: Amount<F>, total: Amount<F>, shared: Amount<F>) -> Bool {
  proved require 0 <= held.number().value <= total.number().value, total.number().value > 0
  require held.places <= total.places, @amount.places <= shared.places
  claim result == is_under(
    held.number().value,
    total.number().value,
    shared.number().value,
    @amount.number().value,
  )

  if shared.is_negative or shared.is_zero() { return false }

  // A minimum that can't be held with so many places is more than all of `shared`.
  least = @amount.shortest(shared.places) catch _ { return true }
  weight = held.shortest(total.places) catch _ { panic("nobody holds more than the total") }
  share = shared.units.times_over(weight.units, total.units)
    else panic("a part is no larger than the whole")

  prove least.number().value == @amount.number().value
    and weight.number().value == held.number().value
  proof quotient_decides(share, weight, total, shared, least)

  // The minimum is a whole number of units, so the remainder can't make up the difference.
  share.quotient.compare(least.units) is :less
}

// A share is under a whole number of last places just when it is after rounding down.
proof fn quotient_decides<F: Form>(
  share: form.Division<F>,
  held: Amount<F>,
  total: Amount<F>,
  shared: Amount<F>,
  least: Amount<F>,
) {
  require not held.is_negative,
    not total.is_negative,
    not least.is_negative,
    shared.number().value > 0
  require held.places == total.places, least.places == shared.places
  require share.is_of(shared.units.value() * held.units.value(), total.units.value())
  claim (share.quotient.value() < least.units.value()) == is_under(
    held.number().value,
    total.number().value,
    shared.number().value,
    least.number().value,
  )

  spec factor = exact.last_place(shared.places) * exact.last_place(total.places)
  prove shared.number().value * held.number().value
    == shared.units.value() * held.units.value() * factor
  prove least.number().value * total.number().value
    == least.units.value() * total.units.value() * factor
  prove (share.quotient.value() < least.units.value())
    == (shared.units.value() * held.units.value() < least.units.value() * total.units.value())
}
