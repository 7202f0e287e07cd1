// The terms in which claims speak of a ledger's totals.
part of ledger

// A product has the places of both its numbers.
pub spec fn Cost.of(self, quantity: Amount<F>) -> Figure {
  match self {
    :in_all(total) => total.number()
    :per_unit(price) =>
      exact.number(quantity.signed_units() * price.signed_units(), quantity.places + price.places)
  }
}

pub spec fn Entry.exact_cost(self) -> Figure { @cost.of(@quantity) }

// Each entry's quantity, and then each batch's.
pub spec fn Account.quantities(self) -> [Figure] {
  @entries.map(entry => entry.quantity.number()) + @batches.map(each => each.total_quantity())
}

pub spec fn Account.costs(self) -> [Figure] {
  @entries.map(entry => entry.exact_cost()) + @batches.map(each => each.total_cost())
}

// The total of each of a side's accounts.
pub spec fn side_totals<F: Form>(accounts: [Account<F>], side: Side) -> [Figure] {
  last = accounts.last() else return []
  earlier = side_totals(accounts[..accounts.size - 1], side)
  if last.side == side { earlier + [exact.sum(last.costs())] } else { earlier }
}

pub spec fn Ledger.total(self, side: Side) -> Figure { exact.sum(side_totals(@accounts, side)) }

pub spec fn Ledger.net(self) -> Figure { @total(:sale).minus(@total(:bill)) }

pub spec fn Ledger.weights(self) -> [Int] {
  shares.weights_of(@members.map(member => member.shares))
}
