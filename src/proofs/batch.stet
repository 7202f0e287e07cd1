// Lemmas that adding digits adds the numbers that they stand for.
part of batch

spec fn signed(is_negative: Bool, digits: Int, places: Int) -> Figure {
  exact.number(if is_negative { -digits } else { digits }, places)
}

// Numbers of one sign and places add up as their digits do, and none cancels another out.
proof fn digits_add_up(
  is_negative: Bool,
  places: Int,
  start: Int,
  digits: [Int],
  numbers: [Figure],
) {
  require places >= 0, start >= 0, digits.size == numbers.size
  require every at, each in digits {
    each >= 0 and numbers[at] == signed(is_negative, each, places)
  }

  spec all = [signed(is_negative, start, places)] + numbers
  claim are_alike([signed(is_negative, start + digits.sum(), places)], all)

  prove every n in 0..=digits.size {
    digits[..n].sum() >= 0
      and exact.sum(all[..n + 1]) == signed(is_negative, start + digits[..n].sum(), places)
      and exact.turnover(all[..n + 1]) == (start + digits[..n].sum()) * exact.last_place(places)
  }
}

spec fn Batch.cost_is_negative(self) -> Bool {
  @cost.is_negative != (@is_per_unit and @quantity.is_negative)
}

spec fn Batch.cost_places(self) -> Int { @total_cost().places }

proof fn terms_are_not_negative(left: [Short], right: [Short], multiplies: Bool, count: Int) {
  claim sum_of_terms(left, right, multiplies, count) >= 0
}

proof fn gains_entries<F: Form>(
  later: Batch<F>,
  earlier: Batch<F>,
  quantities: [Short],
  costs: [Short],
) {
  require later.is_like(earlier), quantities.size == costs.size
  require later.quantity_digits() == earlier.quantity_digits() + quantities.sum()
  require later.cost_digits()
    == earlier.cost_digits() + sum_of_terms(quantities, costs, later.is_per_unit, costs.size)
  claim later.has_gained(
    earlier,
    later.quantities_of(quantities),
    later.costs_of(quantities, costs),
  )

  digits_add_up(
    later.quantity.is_negative,
    later.quantity.places,
    earlier.quantity_digits(),
    quantities.map(each => Int(each)),
    later.quantities_of(quantities),
  )

  spec terms = range_list(0, costs.size).map(at => {
    if later.is_per_unit { quantities[at] * costs[at] } else { Int(costs[at]) }
  })

  prove every n in 0..=costs.size {
    terms[..n].sum() == sum_of_terms(quantities, costs, later.is_per_unit, n)
  }

  terms_are_not_negative(earlier.quantities, earlier.costs, earlier.is_per_unit, earlier.costs.size)
  digits_add_up(
    later.cost_is_negative(),
    later.cost_places(),
    earlier.cost_digits(),
    terms,
    later.costs_of(quantities, costs),
  )
}

proof fn gains_batch<F: Form>(later: Batch<F>, earlier: Batch<F>, other: Batch<F>) {
  require later.is_like(earlier), later.is_like(other)
  require later.quantity_digits() == earlier.quantity_digits() + other.quantity_digits()
  require later.cost_digits() == earlier.cost_digits() + other.cost_digits()
  claim later.has_gained(earlier, [other.total_quantity()], [other.total_cost()])

  digits_add_up(
    later.quantity.is_negative,
    later.quantity.places,
    earlier.quantity_digits(),
    [other.quantity_digits()],
    [other.total_quantity()],
  )

  terms_are_not_negative(earlier.quantities, earlier.costs, earlier.is_per_unit, earlier.costs.size)
  digits_add_up(
    later.cost_is_negative(),
    later.cost_places(),
    earlier.cost_digits(),
    [other.cost_digits()],
    [other.total_cost()],
  )
}
