// Lemmas about the totals of a ledger's sides.
part of figures

// What one more account does to a side's running total.
proof fn next_account<F: Form>(accounts: [Account<F>], at: Int, side: Side) {
  require 0 <= at < accounts.size

  spec before = side_totals(accounts[..at], side)
  spec after = side_totals(accounts[..at + 1], side)
  spec total = exact.sum(accounts[at].costs())
  claim if accounts[at].side != side { after == before }
  claim if accounts[at].side == side {
    exact.sum(after) == exact.sum(before).plus(total)
      and fits_in_order(after)
        == (fits_in_order(before) and total.fits() and exact.sum(after).fits())
  }

  claim if fits_in_order(side_totals(accounts, side)) { fits_in_order(after) }

  exact.one_more_fits(before, total)
  fewer_accounts_fit(accounts, at + 1, side)
}

proof fn fewer_accounts_fit<F: Form>(accounts: [Account<F>], count: Int, side: Side) {
  require 0 <= count <= accounts.size
  decreases accounts.size
  claim if fits_in_order(side_totals(accounts, side)) {
    fits_in_order(side_totals(accounts[..count], side))
  }

  if count < accounts.size {
    spec earlier = accounts[..accounts.size - 1]
    exact.one_more_fits(side_totals(earlier, side), exact.sum(accounts[earlier.size].costs()))
    fewer_accounts_fit(earlier, count, side)
  }
}
