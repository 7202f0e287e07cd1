// Lemmas about a payout's columns, places and minimum.
part of payout

// An amount with no more places than the scale is split at just those.
proof fn has_scale<F: Form>(whole: Amount<F>, written: Amount<F>, scale: Places) {
  require figures.is_whole(whole, written.number(), scale), written.places <= scale
  claim whole.places == scale

  exact.rescaled(written.signed_units(), written.places, whole.places)
}

proof fn next_worth<F: Form>(amounts: [Amount<F>], at: Int) {
  require 0 <= at < amounts.size
  claim worth(amounts[..at + 1]) == worth(amounts[..at]) + amounts[at].number().value
}

proof fn sum_is_worth<F: Form>(amounts: [Amount<F>]) {
  decreases amounts.size
  claim exact.sum(amounts.map(each => each.number())).value == worth(amounts)

  if amounts.size > 0 { sum_is_worth(amounts[..amounts.size - 1]) }
}

proof fn sum_is_whole(values: [Figure], scale: Places) {
  require every value in values { value.places <= scale }
  decreases values.size
  claim exact.sum(values).places <= scale

  if values.size > 0 { sum_is_whole(values[..values.size - 1], scale) }
}

// What's due has no more places than the columns that it's made of.
proof fn checks_are_whole<F: Form>(
  parts: Column<F>,
  splits: Column<F>,
  advances: Column<F>,
  pay: Column<F>,
  owes: Column<F>,
  scale: Places,
) {
  require are_whole(parts.cells, scale), are_whole(splits.cells, scale)
  require are_whole(advances.cells, scale), pay.cells.size == owes.cells.size
  require every at in 0..pay.cells.size {
    is_settled(due_at(parts, splits, advances, at), pay.cells[at], owes.cells[at])
  }

  claim are_whole(pay.cells, scale) and are_whole(owes.cells, scale)
}

proof fn nothing_for_nothing<F: Form>(
  parts: [Amount<F>],
  shared: Amount<F>,
  basis: [Amount<F>],
  least: Int,
) {
  require are_parts_of(parts, shared, remaining_weights(basis, shared, least))
  claim gives_nothing_for_nothing(parts, basis)
}

proof fn same_places<F: Form>(first: [Amount<F>], second: [Amount<F>]) {
  require first.size == second.size,
    every at in 0..first.size { first[at].places == second[at].places }
  decreases first.size
  claim amount.most_places(first) == amount.most_places(second)

  if first.size > 0 {
    same_places(first[..first.size - 1], second[..second.size - 1])
  }
}

// With no minimum, the parts go by the whole basis.
proof fn everyone_remains<F: Form>(basis: [Amount<F>], shared: Amount<F>) {
  require every held in basis { not held.is_negative }
  claim every held in basis { not is_left_out(held, basis, shared, 0) }
  claim remaining_weights(basis, shared, 0) == shares.weights_of(basis)
}

// What follows from putting 0 in the place of each member who's left out.
proof fn weights_that_remain<F: Form>(
  cells: [Amount<F>],
  basis: [Amount<F>],
  shared: Amount<F>,
  least: Int,
) {
  require worth(basis) > 0, least >= 0, every held in basis { not held.is_negative }
  require cells.size == basis.size and every at, held in basis {
    cells[at].places == held.places
      and cells[at].signed_units()
        == if is_left_out(held, basis, shared, least) { 0 } else { held.signed_units() }
  }

  claim shares.weights_of(cells) == remaining_weights(basis, shared, least)
  claim (every held in cells { held.is_zero() })
    == every held in basis { is_left_out(held, basis, shared, least) }

  same_places(cells, basis)
  spec most = basis.find_where(held => held.number().value > 0) else 0
  prove basis[most].number().value > 0
  prove every held in basis {
    if held.is_zero() and is_left_out(basis[most], basis, shared, least) {
      is_left_out(held, basis, shared, least)
    }
  }
}

// Leaving members out only adds to the others' proportions. Those were at least the minimum, which
// is a whole number of last places, so rounding can't take them under it.
proof fn parts_keep_minimum<F: Form>(
  parts: [Amount<F>],
  shared: Amount<F>,
  basis: [Amount<F>],
  written: Amount<F>,
) {
  spec least = written.number().value
  spec weights = remaining_weights(basis, shared, least)
  spec places = amount.most_places(basis)
  spec unit = exact.last_place(places)
  spec least_units = written.units_at(shared.places)

  require every held in basis { not held.is_negative }
  require not written.is_negative, written.places <= shared.places
  require are_parts_of(parts, shared, weights)

  claim keeps_minimum(parts, basis, shared, least)

  prove every held in basis { held.units_at(places) * unit == held.number().value } by {
    exact.rescaled(held.signed_units(), held.places, places)
  }

  prove every at, held in basis { 0 <= weights[at] * unit <= held.number().value }
  prove every n in 0..=basis.size { weights[..n].sum() * unit <= worth(basis[..n]) }
  exact.rescaled(written.signed_units(), written.places, shared.places)
  prove every at, held in basis {
    if shared.number().value > 0 and not is_left_out(held, basis, shared, least) {
      shared.units.value() * weights[at] >= least_units * weights.sum()
    }
  } by {
    share_only_grows(
      weights[at],
      weights.sum(),
      shared.units.value(),
      least_units,
      worth(basis),
      unit,
      exact.last_place(shared.places),
    )
  }

  prove every at, held in basis {
    if shared.number().value > 0 and not is_left_out(held, basis, shared, least) {
      parts[at].units.value() >= least_units
    }
  }
}

// The same for one share, in whole numbers. `unit` and `cent` are the last places of the weights
// and of the parts.
proof fn share_only_grows(
  weight: Int,
  total: Int,
  shared: Int,
  least: Int,
  whole: Int,
  unit: Int,
  cent: Int,
) {
  claim if unit > 0
      and cent > 0
      and least >= 0
      and total * unit <= whole
      and not minimum.is_under(weight * unit, whole, shared * cent, least * cent)
      and shared > 0 {
    shared * weight >= least * total
  }
}

proof fn minimum_is_fair<F: Form>(
  parts: [Amount<F>],
  basis: [Amount<F>],
  shared: Amount<F>,
  least: Int,
) {
  require keeps_minimum(parts, basis, shared, least)
  require every part in parts { part.is_zero() or part.is_negative == shared.is_negative }
  require worth(parts) == shared.number().value
  claim every part in parts { not 0 < part.number().value < least }
  claim if least > 0 and shared.number().value > 0 { favors_nobody(parts, basis) }
}
