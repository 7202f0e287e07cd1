// The terms in which figures.stet's claims are written.
part of figures

spec fn AccountFigures.are_of(self, account: Account<F>, scale: Int) -> Bool {
  quantity = exact.sum(account.quantities())
  total = exact.sum(account.costs())
  @quantity.number() == quantity and @total.number() == total and match @unit_price {
    some(price) => quantity.value != 0 and price.is_ratio(total, quantity, scale)
    none => quantity.value == 0
  }
}

// Whether the amount is this figure, with the scale's places and any more that aren't zeros.
pub spec fn is_whole<F: Form>(whole: Amount<F>, figure: Figure, scale: Int) -> Bool {
  whole.number().value == figure.value
    and (whole.places == scale or (whole.places > scale and whole.units.value() % 10 != 0))
}

pub spec fn Allocations.are_of(self, books: Ledger<F>) -> Bool {
  @weights() == books.weights()
    and @splits.size == books.splits.size
    and is_whole(@net, books.net(), books.scale)
    and every at, split in books.splits {
      is_whole(@splits[at], split.amount.number(), books.scale)
    }
}

// Whether an account's running totals and its unit price fit. The order of a batch isn't known.
spec fn account_fits<F: Form>(account: Account<F>, scale: Int) -> Bool {
  opaque

  quantity = exact.sum(account.quantities())
  totals_fit = if account.batches.is_empty() {
    fits_in_order(account.quantities()) and fits_in_order(account.costs())
  } else {
    fits_in_any_order(account.quantities()) and fits_in_any_order(account.costs())
  }

  totals_fit
    and (quantity.value == 0 or amount.quotient_fits(exact.sum(account.costs()), quantity, scale))
}

// Whether the shares can be added up, and each amount that's split can be held at the scale.
spec fn splits_fit<F: Form>(books: Ledger<F>) -> Bool {
  0 < books.weights().sum() < form.limit()
    and books.net().padded(books.scale).fits()
    and every split in books.splits { split.amount.number().padded(books.scale).fits() }
}

spec fn all_fits<F: Form>(books: Ledger<F>) -> Bool {
  (every account in books.accounts { account_fits(account, books.scale) })
    and fits_in_order(side_totals(books.accounts, :sale))
    and fits_in_order(side_totals(books.accounts, :bill))
    and books.net().fits()
    and (books.members.is_empty() or splits_fit(books))
}

// Whether `quick` has the plain account's entries, either as they are or partly in batches.
spec fn is_batched_account<F: Form>(quick: Account<F>, plain: Account<F>) -> Bool {
  quick.side == plain.side
    and plain.batches.is_empty()
    and if quick.batches.is_empty() {
      quick.quantities() == plain.quantities() and quick.costs() == plain.costs()
    } else {
      exact.is_regrouping(quick.quantities(), plain.quantities())
        and exact.is_regrouping(quick.costs(), plain.costs())
    }
}

spec fn are_batched<F: Form>(quick: [Account<F>], plain: [Account<F>]) -> Bool {
  quick.size == plain.size
    and every at in 0..quick.size { is_batched_account(quick[at], plain[at]) }
}
