// Lemmas about a payout's running totals and places.
part of payout

// What one more number does to a running total.
proof fn next_value(values: [Figure], at: Int) {
  require 0 <= at < values.size
  claim exact.sum(values[..at + 1]) == exact.sum(values[..at]).plus(values[at])
  claim fits_in_order(values[..at + 1])
    == (fits_in_order(values[..at]) and values[at].fits() and exact.sum(values[..at + 1]).fits())
  claim if fits_in_order(values) { fits_in_order(values[..at + 1]) }
}

// An amount with no more places than the scale is split at just those.
proof fn has_scale<F: Form>(whole: Amount<F>, written: Amount<F>, scale: Places) {
  require figures.is_whole(whole, written.number(), scale), written.places <= scale
  claim whole.places == scale

  exact.rescaled(written.signed_units(), written.places, whole.places)
}

proof fn next_worth<F: Form>(amounts: [Amount<F>], at: Int) {
  require 0 <= at < amounts.size
  claim worth(amounts[..at + 1]) == worth(amounts[..at]) + amounts[at].number().value
}

proof fn sum_is_whole(values: [Figure], scale: Places) {
  require every value in values { value.places <= scale }
  decreases values.size
  claim exact.sum(values).places <= scale

  if values.size > 0 { sum_is_whole(values[..values.size - 1], scale) }
}

proof fn nothing_for_nothing<F: Form>(parts: [Amount<F>], shared: Amount<F>, basis: [Amount<F>]) {
  require are_parts_of(parts, shared, basis)
  claim gives_nothing_for_nothing(parts, basis)
}
