// Works out a ledger's totals, prices and allocations. This is all the arithmetic of a report.
part terms/figures, proofs/figures

import ./amount { Amount, Places, Refusal }
import ./exact { Figure, fits_in_any_order, fits_in_order }
import ./form { Form }
import ./ledger { Account, Entry, Ledger, Problem, Side, side_totals }
import ./shares { Parts, Shares }

// There's no price if the quantities add up to 0.
pub data AccountFigures<F: Form> { quantity: Amount<F>, total: Amount<F>, unit_price: Amount<F>? }

// The lists follow the ledger's order. They hold no names, so that timing them copies none.
pub data Figures<F: Form> {
  accounts: List<AccountFigures<F>>,
  sales: Amount<F>,
  bills: Amount<F>,
  net: Amount<F>,
  allocations: Allocations<F>?,  // none if there are no members
}

// The amounts that are split, with the places that their parts have. The parts are most of a
// report, and can't be refused, so they're worked out only when they're wanted.
pub type Allocations<F: Form> {
  pub readonly net: Amount<F>,
  pub readonly splits: List<Amount<F>>,
  holdings: Shares<F>,
}

pub spec fn Allocations.weights(self) -> [Int] { @holdings.numbers() }

pub fn Allocations.parts_of(self, whole: Amount<F>) -> Parts<F> {
  claim result.places == whole.places
  claim result.sum_at(result.places) == whole.signed_units()
  claim result.are_split_by(@weights())

  @holdings.split(whole, whole.places) catch _ { panic("an amount fits at its own places") }
}

// Every member's part of the net, and then of each split.
pub fn Figures.all_parts(self) -> List<Parts<F>> {
  allocations = @allocations else return []
  var parts = List<Parts<F>>()
  parts.reserve_exact(1 + allocations.splits.size)
  parts.push(allocations.parts_of(allocations.net))
  for whole in allocations.splits { parts.push(allocations.parts_of(whole)) }
  parts
}

pub fn of<F: Form>(books: Ledger<F>) -> Figures<F> {
  claim succeeds == all_fits(books)
  claim if succeeds {
    result.accounts.size == books.accounts.size
      and every at, account in books.accounts { result.accounts[at].are_of(account, books.scale) }
  }

  claim if succeeds {
    result.sales.number() == books.total(:sale)
      and result.bills.number() == books.total(:bill)
      and result.net.number() == books.net()
  }

  claim if succeeds {
    match result.allocations {
      some(allocations) => not books.members.is_empty() and allocations.are_of(books)
      none => books.members.is_empty()
    }
  }

  var accounts = List<AccountFigures<F>>(), sales = amount.zero<F>(), bills = amount.zero<F>()
  for at, account in books.accounts {
    spec done = books.accounts[..at]

    invariant accounts.size == at
    invariant every i in 0..at { account_fits(books.accounts[i], books.scale) }
    invariant sales.number() == exact.sum(side_totals(done, :sale))
    invariant bills.number() == exact.sum(side_totals(done, :bill))
    invariant fits_in_order(side_totals(done, :sale)) and fits_in_order(side_totals(done, :bill))

    proof next_account(books.accounts, at, :sale)
    proof next_account(books.accounts, at, :bill)
    found = of_account(account, books.scale)
    edit total = match account.side {
      :sale => sales
      :bill => bills
    }

    total = total.plus(found.total) catch refusal {
      fail refused(none, "the total of the {account.side.name}s", refusal)
    }

    accounts.push(found)
  }

  net = sales.minus(bills) catch refusal { fail refused(none, "the net", refusal) }
  if books.members.is_empty() {
    return Figures { accounts, sales, bills, net, allocations: none }
  }

  // allow(slow-guard): it looks at each member's sign once, and a split does far more with each.
  holdings = shares.of(books.members.map(member => member.shares)) catch refusal {
    fail refused(none, "the total of the shares", refusal)
  }

  scaled_net = net.shortest(books.scale) catch refusal {
    fail refused(none, "the net at the ledger's scale", refusal)
  }

  var splits = List<Amount<F>>()
  splits.reserve_exact(books.splits.size)
  for at, split in books.splits {
    invariant splits.size == at
    invariant every i in 0..at { books.splits[i].amount.number().padded(books.scale).fits() }

    splits.push(split.amount.shortest(books.scale) catch refusal {
      fail refused(split.line_number, "the amount at the ledger's scale", refusal)
    })
  }

  allocations = Allocations { net: scaled_net, splits, holdings }
  Figures { accounts, sales, bills, net, allocations }
}

// Putting entries in batches never gets a ledger accepted that the file's order would refuse, and
// never changes its totals. The converse isn't needed, since a refused ledger is read again.
pub proof fn batching_is_safe<F: Form>(quick: Ledger<F>, plain: Ledger<F>) {
  require are_batched(quick.accounts, plain.accounts), quick.scale == plain.scale
  require quick.weights() == plain.weights(), quick.splits.size == plain.splits.size
  require every at, split in quick.splits { split.amount == plain.splits[at].amount }
  claim if all_fits(quick) { all_fits(plain) }
  claim every side: Side { quick.total(side).value == plain.total(side).value }

  batched_side(quick.accounts, plain.accounts, :sale)
  batched_side(quick.accounts, plain.accounts, :bill)
  if all_fits(quick) {
    prove every at in 0..plain.accounts.size { account_fits(plain.accounts[at], plain.scale) } by {
      batched_account_fits(quick.accounts[at], plain.accounts[at], plain.scale)
    }

    exact.smaller_fits(plain.net(), quick.net())
    exact.smaller_fits(plain.net().padded(plain.scale), quick.net().padded(quick.scale))
  }
}

fn of_account<F: Form>(account: Account<F>, scale: Places) -> AccountFigures<F> {
  claim succeeds == account_fits(account, scale)
  claim if succeeds { result.are_of(account, scale) }

  (quantity, total) = if account.batches.is_empty() {
    totals_in_order(account)
  } else {
    totals_in_any_order(account) catch Refusal(refusal) {
      fail refused(none, "some order of the entries for {account.item}", refusal)
    }
  }

  if quantity.is_zero() { return AccountFigures { quantity, total, unit_price: none } }

  unit_price = total.divided_by(quantity, scale) catch refusal {
    fail refused(none, "the unit price of {account.item}", refusal)
  }

  AccountFigures { quantity, total, unit_price }
}

// Returns the quantity and the cost of all the entries.
fn totals_in_order<F: Form>(account: Account<F>) -> (Amount<F>, Amount<F>) {
  proved require account.batches.is_empty()
  spec quantities = account.quantities()
  spec costs = account.costs()
  claim succeeds == (fits_in_order(quantities) and fits_in_order(costs))
  claim if succeeds {
    result.0.number() == exact.sum(quantities) and result.1.number() == exact.sum(costs)
  }

  var quantity = amount.zero<F>(), total = amount.zero<F>()
  for at, entry in account.entries {
    invariant quantity.number() == exact.sum(quantities[..at])
    invariant total.number() == exact.sum(costs[..at])
    invariant every i in 0..at {
      quantities[i].fits() and exact.sum(quantities[..i + 1]).fits()
    }

    invariant every i in 0..at { costs[i].fits() and exact.sum(costs[..i + 1]).fits() }

    prove costs[at] == entry.exact_cost() and quantities[at] == entry.quantity.number()
    prove exact.sum(costs[..at + 1]) == exact.sum(costs[..at]).plus(costs[at])
    prove exact.sum(quantities[..at + 1]) == exact.sum(quantities[..at]).plus(quantities[at])
    cost = cost_of(entry)
    total = total.plus(cost) catch refusal {
      fail refused(entry.line_number, "the total for {account.item}", refusal)
    }

    quantity = quantity.plus(entry.quantity) catch refusal {
      fail refused(entry.line_number, "the quantity of {account.item}", refusal)
    }
  }

  (quantity, total)
}

// Fails unless the running totals would fit in every order, and so in the file's.
fn totals_in_any_order<F: Form>(account: Account<F>) -> (Amount<F>, Amount<F>) {
  spec all_quantities = account.quantities()
  spec all_costs = account.costs()
  claim succeeds == (fits_in_any_order(all_quantities) and fits_in_any_order(all_costs))
  claim if succeeds {
    result.0.number() == exact.sum(all_quantities) and result.1.number() == exact.sum(all_costs)
  }

  proof exact.prefixes_fit(all_quantities)
  proof exact.prefixes_fit(all_costs)
  var quantities = Tally.new<F>(), costs = Tally.new<F>()
  for at, entry in account.entries {
    invariant quantities.numbers == all_quantities[..at] and costs.numbers == all_costs[..at]

    prove all_costs[at] == entry.exact_cost() and all_quantities[at] == entry.quantity.number()
    prove all_costs[..at + 1] == all_costs[..at] + [all_costs[at]]
    prove all_quantities[..at + 1] == all_quantities[..at] + [all_quantities[at]]
    quantities.add(entry.quantity)
    costs.add(cost_of(entry))
  }

  for at, batch in account.batches {
    spec done = account.entries.size + at

    invariant quantities.numbers == all_quantities[..done] and costs.numbers == all_costs[..done]

    prove all_costs[..done + 1] == all_costs[..done] + [all_costs[done]]
    prove all_quantities[..done + 1] == all_quantities[..done] + [all_quantities[done]]
    (quantity, cost) = batch.totals()
    quantities.add(quantity)
    costs.add(cost)
  }

  (quantities.total(), costs.total())
}

// In any order, a running total stays between the losses and the gains.
type Tally<F: Form> { gains: Amount<F>, losses: Amount<F>, numbers: ProofOnly<List<Figure>> }
  claim @gains.number().value >= 0 and @losses.number().value <= 0
  claim @gains.number().plus(@losses.number()) == exact.sum(@numbers)
  claim @gains.number().value - @losses.number().value == exact.turnover(@numbers)

fn Tally.new<F: Form>() -> Tally<F> {
  Tally { gains: amount.zero(), losses: amount.zero(), numbers: proof_only([]) }
}

fn Tally.add(edit self, number: Amount<F>) {
  claim if succeeds { @numbers == old @numbers + [number.number()] }
  claim if fails { not fits_in_any_order(old @numbers + [number.number()]) }

  spec worst = @gains.number().minus(@losses.number())
  spec later = Figure {
    value: worst.value + number.number().value.abs(),
    places: max(worst.places, number.places),
  }

  prove number.is_negative == (number.number().value < 0)
  proof exact.smaller_fits(@gains.number().plus(number.number()), later)
  proof exact.smaller_fits(@losses.number().plus(number.number()), later)
  edit sum = if number.is_negative { @losses } else { @gains }
  sum = sum.plus(number)
  @numbers = proof_only(@numbers + [number.number()])
}

fn Tally.total(self) -> Amount<F> {
  claim succeeds == fits_in_any_order(@numbers)
  claim if succeeds { result.number() == exact.sum(@numbers) }

  _ = @gains.minus(@losses)  // This fails unless both fit, with all the places of either.
  @gains.plus(@losses)
}

pub fn cost_of<F: Form>(entry: Entry<F>) -> Amount<F> {
  claim succeeds == entry.exact_cost().fits()
  claim if succeeds { result.number() == entry.exact_cost() }

  match entry.cost {
    :in_all(total) => total
    :per_unit(price) => entry.quantity.times(price) catch refusal {
      fail refused(entry.line_number, "the quantity times the price", refusal)
    }
  }
}

pub fn refused(line_number: Int?, what: Str, refusal: Refusal) -> Problem {
  Problem { line_number, message: "{what} {refusal.message}" }
}
