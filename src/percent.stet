// The percentage of a gain that the cooperative keeps.
import ./amount { Amount }
import ./exact { Figure }
import ./form { Exponent, Form }

pub type Percent<F: Form> { pub readonly amount: Amount<F> }
  claim is_percent(@amount.number())

spec fn is_percent(number: Figure) -> Bool { 0 <= number.value <= exact.number(100, 0).value }

pub fn zero<F: Form>() -> Percent<F> { Percent { amount: amount.zero() } }

// Returns none unless the number is from 0 to 100.
pub fn of<F: Form>(number: Amount<F>) -> Percent<F>? {
  claim (result is not none) == is_percent(number.number())
  claim if result is some(found) { found.amount == number }

  proof in_units(number)
  if number.is_negative { return none }

  // If 100 can't be held with so many places, then whatever can be is less.
  if Exponent.of(number.places + 2) is some(exponent)
      and number.units.compare(F.power_of_ten(exponent)) is :greater {
    return none
  }

  Percent { amount: number }
}

spec fn Percent.times(self, whole: Figure) -> Figure {
  units = whole.value / exact.last_place(whole.places)
  exact.number(units * @amount.signed_units(), whole.places + @amount.places)
}

// Whether `kept` is this percentage of `whole`, rounded half to even, or is 0 for a loss.
pub spec fn Percent.keeps(self, kept: Amount<F>, whole: Figure) -> Bool {
  if whole.value < 0 { return kept.number() == exact.number(0, 0) }

  kept.is_ratio(@times(whole), exact.number(100, 0), whole.places)
}

// What's kept of `whole`, rounded half to even at its places. Nothing is kept of a loss.
pub fn Percent.kept_of(self, whole: Amount<F>) -> Amount<F> {
  claim succeeds == (whole.is_negative or @times(whole.number()).fits())
  claim if succeeds { @keeps(result, whole.number()) }

  // Nobody pays for a reserve out of their own pocket, and none is paid out.
  claim if succeeds { 0 <= result.number().value <= max(whole.number().value, 0) }

  if whole.is_negative { return amount.zero() }

  proof product_of(self, whole)
  hundred = amount.new(false, F.power_of_ten(2), 0)
  kept = whole.times(@amount).divided_by(hundred, whole.places)
  proof is_no_more(kept.units.value(), whole.units.value(), whole.places, @amount)
  kept
}

proof fn in_units<F: Form>(number: Amount<F>) {
  claim is_percent(number.number()) == (0 <= number.signed_units() <= 100 * 10.power(number.places))

  exact.rescaled(100, 0, number.places)
}

// Rounding can't take a percentage of a whole number above that number.
proof fn is_no_more<F: Form>(kept: Int, units: Int, places: amount.Places, rate: Amount<F>) {
  spec hundred = exact.number(100, 0).value
  spec product = exact.number(units * rate.signed_units(), places + rate.places).value

  require units >= 0, is_percent(rate.number())
  require 2 * (kept * hundred - product.abs() * 10.power(places)) <= hundred

  claim kept <= units

  exact.rescaled(1, rate.places, places + rate.places)
  prove product * 10.power(places) == units * rate.number().value
}

proof fn product_of<F: Form>(rate: Percent<F>, whole: Amount<F>) {
  spec units = whole.signed_units() * rate.amount.signed_units()
  spec places = whole.places + rate.amount.places
  claim rate.times(whole.number()) == exact.number(units, places)
  claim exact.number(units, places).fits() == (amount.fits(units) and places < form.max_digits)

  prove whole.number().value / exact.last_place(whole.places) == whole.signed_units()
  exact.fits_by_units(units, places)
}
