// Splits an amount in proportion to shares.
import ./amount { Amount, Places, Refusal }
import ./form { Form }

// The shares as whole numbers in the same proportion.
pub type Shares<F: Form> { weights: List<F>, total: F }

// Fails if the shares' total is too large, or is 0.
pub fn of<F: Form>(shares: [Amount<F>]) -> Shares<F> {
  require every share in shares { not share.is_negative }

  var places: Places = 0
  for share in shares { places = max(places, share.places) }

  var weights = List<F>(), total = F.zero()
  for share in shares {
    weight = share.shortest(places).units
    total = total.plus(weight) else fail Refusal.too_large
    weights.push(weight)
  }

  if total.is_zero() { fail Refusal.zero_divisor }

  Shares { weights, total }
}

// Returns a part for each share. The parts have `scale` places, or more if the amount needs them.
pub fn Shares.split(self, whole: Amount<F>, scale: Places) -> List<Amount<F>> {
  exact = whole.shortest(scale)
  @split_units(exact.units).map(units => amount.new(exact.is_negative, units, exact.places))
}

// Rounds each part down, and gives the units that are left over to the parts that lost the most,
// one each. Rounding the parts to the nearest could make or lose money.
fn Shares.split_units(self, units: F) -> List<F> {
  var parts = List<F>(), losses = List<F>(), left_over = units
  for weight in @weights {
    part = units.times_over(weight, @total) else panic("a part is no larger than the whole")
    left_over = left_over.minus(part.quotient) else panic("the parts were rounded down")
    parts.push(part.quotient)
    losses.push(part.remainder)
  }

  // The sort is stable, so a tie goes to the earlier share.
  var by_loss = List.filled_by(parts.size, at => at)
  by_loss.sort_with((a, b) => losses[a].compare(losses[b]) is :greater)

  for at in by_loss {
    left_over = left_over.minus(F.one()) else break
    parts[at] = parts[at].plus(F.one()) else panic("a part is no larger than the whole")
  }

  parts
}
