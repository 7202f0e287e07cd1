// Lemmas about the totals of a ledger's sides.
part of figures

// What one more account does to a side's running total.
proof fn next_account<F: Form>(accounts: [Account<F>], at: Int, side: Side) {
  require 0 <= at < accounts.size

  spec before = side_totals(accounts[..at], side)
  spec after = side_totals(accounts[..at + 1], side)
  spec total = exact.sum(accounts[at].costs())
  claim if accounts[at].side != side { after == before }
  claim if accounts[at].side == side {
    exact.sum(after) == exact.sum(before).plus(total)
      and fits_in_order(after)
        == (fits_in_order(before) and total.fits() and exact.sum(after).fits())
  }

  claim if fits_in_order(side_totals(accounts, side)) { fits_in_order(after) }
}

proof fn batched_account_fits<F: Form>(quick: Account<F>, plain: Account<F>, scale: Int) {
  require is_batched_account(quick, plain), account_fits(quick, scale)
  claim account_fits(plain, scale)

  // What fits in any order fits in the file's.
  if not quick.batches.is_empty() {
    exact.regrouping_fits(quick.quantities(), plain.quantities())
    exact.regrouping_fits(quick.costs(), plain.costs())
  }
}

proof fn batched_side<F: Form>(quick: [Account<F>], plain: [Account<F>], side: Side) {
  require are_batched(quick, plain)
  decreases quick.size
  claim exact.sum(side_totals(quick, side)).is_padded(exact.sum(side_totals(plain, side)))
  claim if fits_in_order(side_totals(quick, side)) { fits_in_order(side_totals(plain, side)) }

  if quick.size > 0 {
    spec last = quick.size - 1
    spec quick_total = exact.sum(quick[last].costs())
    spec plain_total = exact.sum(plain[last].costs())
    prove quick_total.is_padded(plain_total) and quick[last].side == plain[last].side
    batched_side(quick[..last], plain[..last], side)
    exact.smaller_fits(plain_total, quick_total)
    exact.smaller_fits(exact.sum(side_totals(plain, side)), exact.sum(side_totals(quick, side)))
  }
}
