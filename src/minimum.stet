// The smallest Part that a payout allots.
import ./amount { Amount }
import ./form { Form }

pub type Minimum<F: Form> { pub readonly line_number: Int, pub readonly amount: Amount<F> }
  claim not @amount.is_negative

// Returns none if the number is below 0.
pub fn of<F: Form>(line_number: Int, number: Amount<F>) -> Minimum<F>? {
  claim (result is none) == (number.number().value < 0)
  claim if result is some(found) { found.amount == number }

  if number.is_negative { none } else { Minimum { line_number, amount: number } }
}
