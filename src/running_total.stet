// Adds a list up in its order, and stops at the first running total that's too large.
import ./amount { Amount, Refusal }
import ./exact { Figure, fits_in_order }
import ./form { Form }
import ./ledger { Problem }

// `values` has each item's exact amount, and `amount_of` fails for one that's too large by itself.
// `too_large` words the problem with a total, given the item that was being added to it.
pub fn of<T, F: Form>(
  items: [T],
  values: ProofOnly<List<Figure>>,
  amount_of: fn(T) -> Amount<F> fails Problem,
  too_large: fn(T, Refusal) -> Problem,
) -> Amount<F> {
  proved require values.size == items.size and every at, item in items {
    if amount_of(item) returns found { found.number() == values[at] } else { not values[at].fits() }
  }

  claim succeeds == fits_in_order(values)
  claim if succeeds { result.number() == exact.sum(values) }

  var total = amount.zero<F>()
  for at, item in items {
    invariant total.number() == exact.sum(values[..at]) and fits_in_order(values[..at])

    proof exact.next_value(values, at)
    next = amount_of(item)
    total = total.plus(next) catch refusal { fail too_large(item, refusal) }
  }

  total
}
