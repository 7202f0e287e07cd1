// The percentage of a gain that the cooperative keeps.
import ./amount { Amount }
import ./form { Exponent, Form }

pub type Percent<F: Form> { pub readonly amount: Amount<F> }

pub fn zero<F: Form>() -> Percent<F> { Percent { amount: amount.zero() } }

// Returns none unless the number is from 0 to 100.
pub fn of<F: Form>(number: Amount<F>) -> Percent<F>? {
  if number.is_negative { return none }

  // If 100 can't be held with so many places, then whatever can be is less.
  if Exponent.of(number.places + 2) is some(exponent)
      and number.units.compare(F.power_of_ten(exponent)) is :greater {
    return none
  }

  Percent { amount: number }
}
