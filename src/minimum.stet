// The smallest Part that a payout allots.
import ./amount { Amount }
import ./form { Form }

pub type Minimum<F: Form> { pub readonly line_number: Int, pub readonly amount: Amount<F> }
  claim not @amount.is_negative

// Returns none if the number is below 0.
pub fn of<F: Form>(line_number: Int, number: Amount<F>) -> Minimum<F>? {
  claim (result is none) == (number.number().value < 0)
  claim if result is some(found) { found.amount == number }

  if number.is_negative { none } else { Minimum { line_number, amount: number } }
}

// Whether held / total of `shared` is less than the minimum, before any rounding. Nobody is left
// out of a loss, or of nothing.
pub fn Minimum.leaves_out(self, held: Amount<F>, total: Amount<F>, shared: Amount<F>) -> Bool {
  require not held.is_negative, not total.is_negative, not total.is_zero()
  require held.places <= total.places, @amount.places <= shared.places

  if shared.is_negative or shared.is_zero() { return false }

  // A minimum that can't be held with so many places is more than all of `shared`.
  least = @amount.shortest(shared.places) catch _ { return true }
  weight = held.shortest(total.places) catch _ { panic("nobody holds more than the total") }
  share = shared.units.times_over(weight.units, total.units)
    else panic("a part is no larger than the whole")

  // The minimum is a whole number of units, so the remainder can't make up the difference.
  share.quotient.compare(least.units) is :less
}
