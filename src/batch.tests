import random
import ./form_checks { whole }
import ./limbs { Limbs }
import ./model { Number }
import ./wide { Wide }

fn read_as(digits: Short, notation: Notation) -> Number {
  units = whole(digits)
  Number { units: if notation.is_negative { units.neg() } else { units }, places: notation.places }
}

fn check_totals<F: Form>(seed: u64, is_per_unit: Bool) {
  var rng = random.new(seed)
  quantity = Notation { is_negative: rng.below(2) == 0, places: rng.below(8) }
  cost = Notation { is_negative: rng.below(2) == 0, places: rng.below(8) }
  quantities = List.filled_by(1 + rng.below(40), _ => Short(rng.below(form.short_limit)))
  costs = quantities.map(_ => Short(rng.below(form.short_limit)))

  var batch = new<F>(quantity, cost, is_per_unit)
  cut = rng.below(costs.size + 1)
  batch.add(quantities[..cut / 2], costs[..cut / 2])
  var other = new<F>(quantity, cost, is_per_unit)
  other.add(quantities[cut / 2..cut], costs[cut / 2..cut])
  other.keep(quantities[cut..], costs[cut..])
  batch.absorb(other)
  (found_quantity, found_cost) = batch.totals()

  wanted_costs = List.filled_by(costs.size, at => {
    number = read_as(costs[at], cost)
    if is_per_unit { number.times(read_as(quantities[at], quantity)) } else { number }
  })

  expect found_cost.text(found_cost.places) == model.sum(wanted_costs).full_text()
  expect found_quantity.text(found_quantity.places)
    == model.sum(quantities.map(digits => read_as(digits, quantity))).full_text()
}

test "entries that are added at once or kept agree with the model" (seed: u64, is_per_unit: Bool) {
  check_totals<Limbs>(seed, is_per_unit)
  check_totals<Wide>(seed, is_per_unit)
}
