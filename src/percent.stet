// The percentage of a gain that the cooperative keeps.
import ./amount { Amount }
import ./form { Exponent, Form }

pub type Percent<F: Form> { pub readonly amount: Amount<F> }

pub fn zero<F: Form>() -> Percent<F> { Percent { amount: amount.zero() } }

// Returns none unless the number is from 0 to 100.
pub fn of<F: Form>(number: Amount<F>) -> Percent<F>? {
  if number.is_negative { return none }

  // If 100 can't be held with so many places, then whatever can be is less.
  if Exponent.of(number.places + 2) is some(exponent)
      and number.units.compare(F.power_of_ten(exponent)) is :greater {
    return none
  }

  Percent { amount: number }
}

// What's kept of `whole`, rounded half to even at its places. Nothing is kept of a loss.
pub fn Percent.kept_of(self, whole: Amount<F>) -> Amount<F> {
  if whole.is_negative { return amount.zero() }

  hundred = amount.new(false, F.power_of_ten(2), 0)
  whole.times(@amount).divided_by(hundred, whole.places)
}
