// Works out a ledger's totals, prices and allocations. This is all the arithmetic of a run.
import ./amount { Amount, Places, Refusal }
import ./form { Form }
import ./ledger { Account, Entry, Ledger, Problem }
import ./shares { Parts, Shares }

// There's no price if the quantities add up to 0.
pub data AccountFigures<F: Form> { quantity: Amount<F>, total: Amount<F>, unit_price: Amount<F>? }

// The lists follow the ledger's order. They hold no names, so that timing them copies none.
pub data Figures<F: Form> {
  accounts: List<AccountFigures<F>>,
  sales: Amount<F>,
  bills: Amount<F>,
  net: Amount<F>,
  allocations: Allocations<F>?,  // none if there are no members
}

// The net and then each split's amount, with the places that their parts have. The parts are most
// of a report, and can't be refused, so they're worked out only when they're wanted.
pub type Allocations<F: Form> { pub readonly wholes: List<Amount<F>>, holdings: Shares<F> }

pub fn Allocations.parts(self, at: Int) -> Parts<F> {
  whole = @wholes[at]
  @holdings.split(whole, whole.places) catch _ { panic("an amount fits at its own places") }
}

// Every member's part of every amount.
pub fn Figures.all_parts(self) -> List<Parts<F>> {
  allocations = @allocations else return []
  List.filled_by(allocations.wholes.size, at => allocations.parts(at))
}

pub fn of<F: Form>(books: Ledger<F>) -> Figures<F> {
  var accounts = List<AccountFigures<F>>(), sales = amount.zero<F>(), bills = amount.zero<F>()
  for account in books.accounts {
    found = of_account(account, books.scale)
    edit total = match account.side {
      :sale => sales
      :bill => bills
    }

    total = total.plus(found.total) catch refusal {
      fail refused(none, "the total of the {account.side.name}s", refusal)
    }

    accounts.push(found)
  }

  net = sales.minus(bills) catch refusal { fail refused(none, "the net", refusal) }
  if books.members.is_empty() {
    return Figures { accounts, sales, bills, net, allocations: none }
  }

  // allow(slow-guard): it looks at each member's sign once, and a split does far more with each.
  holdings = shares.of(books.members.map(member => member.shares)) catch refusal {
    fail refused(none, "the total of the shares", refusal)
  }

  var wholes = List<Amount<F>>()
  wholes.push(net.shortest(books.scale) catch refusal {
    fail refused(none, "the net at the ledger's scale", refusal)
  })

  for split in books.splits {
    wholes.push(split.amount.shortest(books.scale) catch refusal {
      fail refused(split.line_number, "the amount at the ledger's scale", refusal)
    })
  }

  Figures { accounts, sales, bills, net, allocations: Allocations { wholes, holdings } }
}

fn of_account<F: Form>(account: Account<F>, scale: Places) -> AccountFigures<F> {
  (quantity, total) = if account.batches.is_empty() {
    totals_in_order(account)
  } else {
    totals_in_any_order(account) catch Refusal(refusal) {
      fail refused(none, "some order of the entries for {account.item}", refusal)
    }
  }

  if quantity.is_zero() { return AccountFigures { quantity, total, unit_price: none } }

  unit_price = total.divided_by(quantity, scale) catch refusal {
    fail refused(none, "the unit price of {account.item}", refusal)
  }

  AccountFigures { quantity, total, unit_price }
}

// Returns the quantity and the cost of all the entries.
fn totals_in_order<F: Form>(account: Account<F>) -> (Amount<F>, Amount<F>) {
  var quantity = amount.zero<F>(), total = amount.zero<F>()
  for entry in account.entries {
    cost = cost_of(entry)
    total = total.plus(cost) catch refusal {
      fail refused(entry.line_number, "the total for {account.item}", refusal)
    }

    quantity = quantity.plus(entry.quantity) catch refusal {
      fail refused(entry.line_number, "the quantity of {account.item}", refusal)
    }
  }

  (quantity, total)
}

// Fails unless the running totals would fit in every order, and so in the file's.
fn totals_in_any_order<F: Form>(account: Account<F>) -> (Amount<F>, Amount<F>) {
  var quantities = Tally.new<F>(), costs = Tally.new<F>()
  for entry in account.entries {
    quantities.add(entry.quantity)
    costs.add(cost_of(entry))
  }

  for batch in account.batches {
    (quantity, cost) = batch.totals()
    quantities.add(quantity)
    costs.add(cost)
  }

  (quantities.total(), costs.total())
}

// In any order, a running total stays between the losses and the gains.
type Tally<F: Form> { gains: Amount<F>, losses: Amount<F> }

fn Tally.new<F: Form>() -> Tally<F> { Tally { gains: amount.zero(), losses: amount.zero() } }

fn Tally.add(edit self, number: Amount<F>) {
  edit sum = if number.is_negative { @losses } else { @gains }
  sum = sum.plus(number)
}

fn Tally.total(self) -> Amount<F> {
  _ = @gains.minus(@losses)  // This fails unless both fit, with all the places of either.
  @gains.plus(@losses)
}

fn cost_of<F: Form>(entry: Entry<F>) -> Amount<F> {
  match entry.cost {
    :in_all(total) => total
    :per_unit(price) => entry.quantity.times(price) catch refusal {
      fail refused(entry.line_number, "the quantity times the price", refusal)
    }
  }
}

fn refused(line_number: Int?, what: Str, refusal: Refusal) -> Problem {
  Problem { line_number, message: "{what} {refusal.message}" }
}
