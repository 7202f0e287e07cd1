// Splits an amount in proportion to shares.
import ./amount { Amount, Places, Refusal }
import ./apportion
import ./fairness { excess, is_fair, is_near }
import ./form { Form, Small, small_limit }

// The shares as whole numbers in the same proportion.
pub type Shares<F: Form> { weights: Weights<F>, total: F }
  claim @total.value() > 0 and @total.value() == @weights.sum()

// The weights are small if their total is.
type Weights<F: Form> = small(List<Small>) | large(List<F>)

spec fn Weights.sum(self) -> Int {
  match self {
    :small(weights) => weights.sum()
    :large(weights) => sum_of(weights)
  }
}

pub spec fn Shares.numbers(self) -> [Int] {
  match @weights {
    :small(weights) => widened(weights)
    :large(weights) => values_of(weights)
  }
}

spec fn widened(numbers: [Small]) -> [Int] { numbers.map(number => Int(number)) }
pub spec fn values_of<F: Form>(numbers: [F]) -> [Int] { numbers.map(number => number.value()) }

spec fn sum_of<F: Form>(numbers: [F]) -> Int { numbers.sum(number => number.value()) }

// The shares, all times the same power of ten, which makes them whole.
pub spec fn weights_of<F: Form>(shares: [Amount<F>]) -> [Int] {
  places = amount.most_places(shares)
  shares.map(share => share.units_at(places))
}

// Fails if the shares' total is too large, or is 0.
pub fn of<F: Form>(shares: [Amount<F>]) -> Shares<F> {
  require every share in shares { not share.is_negative }
  spec wanted = weights_of(shares)
  claim succeeds == (0 < wanted.sum() < form.limit())
  claim if succeeds { result.numbers() == wanted }

  var places: Places = 0
  for at, share in shares {
    invariant places == amount.most_places(shares[..at])

    places = max(places, share.places)
  }

  prove places == amount.most_places(shares)
  prove every weight in wanted { weight >= 0 }

  var weights = List<F>(), total = F.zero()
  weights.reserve(shares.size)
  for at, share in shares {
    invariant weights.size == at and every i in 0..at { weights[i].value() == wanted[i] }
    invariant total.value() == sum_of(weights) and total.value() == wanted[..at].sum()

    prove wanted[at] == share.units_at(places)
    weight = if share.places == places { share.units } else { share.shortest(places).units }
    total = total.plus(weight) else fail Refusal.too_large
    weights.push(weight)
  }

  if total.is_zero() { fail Refusal.zero_divisor }

  if total.small() is none or weights.size >= small_limit {
    return Shares { weights: :large(weights), total }
  }

  small = weights.map(weight => weight.small() else panic("a weight is no larger than the total"))
  Shares { weights: :small(small), total }
}

// The parts of one amount, which all have its sign and places.
pub type Parts<F: Form> {
  pub readonly is_negative: Bool,
  pub readonly places: Places,
  pub readonly units: List<F>,
}

pub fn Parts.get(self, at: Int) -> Amount<F> {
  claim result.places == @places
  claim result.signed_units() == @sign() * @units[at].value()

  amount.new(@is_negative, @units[at], @places)
}

spec fn Parts.sign(self) -> Int {
  if @is_negative { -1 } else { 1 }
}

// The sum of the parts times 10^places, if `places` is at least their own.
pub spec fn Parts.sum_at(self, places: Int) -> Int {
  @sign() * sum_of(@units) * 10.power(places - @places)
}

// Whether there's a part for each weight, none is a whole last place from its exact share, and the
// spare units went to the right ones.
pub spec fn Parts.are_split_by(self, weights: [Int]) -> Bool {
  parts = values_of(@units)
  is_near(parts, parts.sum(), weights, weights.sum())
    and is_fair(parts, parts.sum(), weights, weights.sum())
}

// Returns a part for each share. The parts have `scale` places, or more if the amount needs them.
pub fn Shares.split(self, whole: Amount<F>, scale: Places) -> Parts<F> {
  spec finest = max(whole.places, scale)
  claim fails == (whole.units.value() * 10.power(finest - whole.places) >= form.limit())
  claim if succeeds { result.sum_at(finest) == whole.units_at(finest) }
  claim if succeeds { scale <= result.places <= finest }
  claim if succeeds { result.places == scale or sum_of(result.units) % 10 != 0 }
  claim if succeeds { result.are_split_by(@numbers()) }

  exact = whole.shortest(scale)
  units = match @weights {
    :small(weights) => split_by_small(exact.units, weights, @total)
    :large(weights) => split_by_large(exact.units, weights, @total)
  }

  proof fairness.fair_is_near(values_of(units), @numbers())
  Parts { is_negative: exact.is_negative, places: exact.places, units }
}

// Gives the same parts as `split_by_large`, with one division in all. Each weight gets its multiple
// of the quotient exactly, so only the remainder has to be rounded.
simd fn split_by_small<F: Form>(units: F, weights: [Small], total: F) -> List<F> {
  proved require total.value() > 0 and total.value() == weights.sum()
  claim sum_of(result) == units.value()
  claim is_fair(values_of(result), units.value(), widened(weights), total.value())

  each = units.divide(total)
  rest = apportion.split(
    each.remainder.small() else panic("a remainder is less than the total"),
    weights,
    total.small() else panic("the weights are small only if their total is"),
  )

  quotient = each.quotient
  var parts = List.filled(weights.size, F.zero())
  for at in 0..weights.size {
    invariant sum_of(parts[..at]) == quotient.value() * weights[..at].sum() + rest[..at].sum()
    invariant every i in 0..at {
      excess(parts[i].value(), units.value(), weights[i], total.value())
        == excess(rest[i], each.remainder.value(), weights[i], total.value())
    }

    parts[at] = quotient.times_small_plus(weights[at], rest[at])
      else panic("a part is no larger than the whole")
  }

  parts
}

// Rounds each part down, and gives the units that are left over to the parts that lost the most,
// one each. Rounding the parts to the nearest could make or lose money.
fn split_by_large<F: Form>(units: F, weights: [F], total: F) -> List<F> {
  proved require total.value() > 0 and total.value() == sum_of(weights)
  claim sum_of(result) == units.value()
  claim is_fair(values_of(result), units.value(), values_of(weights), total.value())

  var parts = List<F>(), losses = List<F>(), left_over = units
  for at, weight in weights {
    invariant parts.size == at and sum_of(parts) + left_over.value() == units.value()

    // Each part has lost less than a unit, so there are enough parts to take what's left over.
    invariant units.value() * sum_of(weights[..at])
      == sum_of(parts) * total.value() + sum_of(losses)
    invariant sum_of(losses) <= at * total.value()
    invariant losses.size == at and every i in 0..at {
      losses[i].value() < total.value()
        and losses[i].value()
          == -excess(parts[i].value(), units.value(), weights[i].value(), total.value())
    }

    part = units.times_over(weight, total) else panic("a part is no larger than the whole")
    left_over = left_over.minus(part.quotient) else panic("the parts were rounded down")
    prove sum_of(weights[..at + 1]) == sum_of(weights[..at]) + weight.value()
    prove sum_of(parts + [part.quotient]) == sum_of(parts) + part.quotient.value()
    prove sum_of(losses + [part.remainder]) == sum_of(losses) + part.remainder.value()
    parts.push(part.quotient)
    losses.push(part.remainder)
  }

  // The sort is stable, so a tie goes to the earlier share.
  var by_loss = List.filled_by(parts.size, at => at)
  by_loss.sort_with((a, b) => losses[a].compare(losses[b]) is :greater)

  prove by_loss.size == parts.size and every at in by_loss { 0 <= at < parts.size }
  prove every b in 0..by_loss.size {
    every a in 0..b {
      losses[by_loss[a]].value() > losses[by_loss[b]].value()
        or (losses[by_loss[a]].value() == losses[by_loss[b]].value() and by_loss[a] < by_loss[b])
    }
  }

  prove every at in 0..parts.size { by_loss.has(at) }

  spec floors = parts
  spec spare = left_over.value()
  for given, at in by_loss {
    invariant parts.size == floors.size and left_over.value() == spare - given
    invariant every k in 0..by_loss.size {
      parts[by_loss[k]].value() == floors[by_loss[k]].value() + Int(k < given)
    }

    invariant sum_of(parts) + left_over.value() == units.value()
    invariant left_over.value() <= by_loss.size - given

    left_over = left_over.minus(F.one()) else break
    parts[at] = parts[at].plus(F.one()) else panic("a part is no larger than the whole")
  }

  prove every k in 0..by_loss.size {
    excess(parts[by_loss[k]].value(), units.value(), weights[by_loss[k]].value(), total.value())
      == (if k < spare { total.value() } else { 0 }) - losses[by_loss[k]].value()
  }

  parts
}
