// Works out what each member is paid at year's end.
import ./amount { Amount }
import ./figures { Allocations, refused }
import ./form { Form }
import ./ledger { Ledger, Member, Problem }
import ./shares { Parts }

// There's a cell for each member, in the ledger's order.
pub type Column<F: Form> { pub readonly cells: List<Amount<F>>, pub readonly total: Amount<F> }

pub data Payout<F: Form> {
  net: Amount<F>,
  fraction: Amount<F>,
  reserve: Amount<F>,
  shared: Amount<F>,
  is_by_deliveries: Bool,
  basis: Column<F>,  // what each member delivered, or else their shares
  parts: Column<F>,
  splits: Column<F>,
  advances: Column<F>,
  pay: Column<F>,
  owes: Column<F>,
}

pub fn of<F: Form>(books: Ledger<F>) -> Payout<F> {
  allocations = figures.of(books).allocations
    else fail Problem { line_number: none, message: "there are no members to pay" }
  check_payable(books)

  // The net has at least the scale's places here, so the cut net has just those.
  net = allocations.wholes[0]
  cut = net.truncated(books.scale)
  fraction = net.minus(cut) catch _ { panic("a fraction is no larger than its amount") }
  reserve = books.reserve.kept_of(cut) catch refusal {
    fail refused(none, "the net times the reserve's percent", refusal)
  }

  shared = cut.minus(reserve) catch _ { panic("a reserve is no larger than the net") }

  is_by_deliveries = books.members.any(member => not member.deliveries.is_empty())
  basis = if is_by_deliveries {
    column(books.members.map(member => delivered_by(member)), "the deliveries")
  } else {
    column(books.members.map(member => member.shares), "the shares")
  }

  parts = column(parts_of(shared, basis), "the parts")
  splits = column(splits_of(books.members, allocations), "the splits")
  advances = column(books.members.map(member => advanced_to(member)), "the advances")
  (pay, owes) = settle(books.members, parts, splits, advances)
  Payout {
    net,
    fraction,
    reserve,
    shared,
    is_by_deliveries,
    basis,
    parts,
    splits,
    advances,
    pay,
    owes,
  }
}

// Refuses the first advance or split that would leave someone's check with a part of a cent. Zeros
// at the end of a number were dropped when it was read.
fn check_payable<F: Form>(books: Ledger<F>) {
  var lines = List<Int>()
  for split in books.splits {
    if split.amount.places > books.scale { lines.push(split.line_number) }
  }

  for member in books.members {
    for advance in member.advances {
      if advance.amount.places > books.scale { lines.push(advance.line_number) }
    }
  }

  line_number = lines.min() else return
  message = "the amount has more places than the scale of {books.scale}, so it can't be paid out"
  fail Problem { line_number, message }
}

fn delivered_by<F: Form>(member: Member<F>) -> Amount<F> {
  var total = amount.zero<F>()
  for entry in member.deliveries {
    value = figures.cost_of(entry)
    total = total.plus(value) catch refusal {
      fail refused(entry.line_number, "the total that {member.name} delivered", refusal)
    }
  }

  if total.is_negative {
    fail Problem { line_number: none, message: "{member.name}'s deliveries add up to less than 0" }
  }

  total
}

fn advanced_to<F: Form>(member: Member<F>) -> Amount<F> {
  var total = amount.zero<F>()
  for advance in member.advances {
    total = total.plus(advance.amount) catch refusal {
      fail refused(advance.line_number, "the total advanced to {member.name}", refusal)
    }
  }

  total
}

// Shares are never 0, so a basis that adds up to 0 is one of deliveries.
fn parts_of<F: Form>(shared: Amount<F>, basis: Column<F>) -> List<Amount<F>> {
  if basis.total.is_zero() {
    fail Problem { line_number: none, message: "every member's deliveries add up to 0" }
  }

  weights = shares.of(basis.cells) catch _ { panic("their total fits") }
  parts = weights.split(shared, shared.places) catch _ { panic("an amount fits at its own places") }
  List.filled_by(basis.cells.size, at => parts.get(at))
}

// Adds up each member's parts of the splits. Only one split's parts are held at a time.
fn splits_of<F: Form>(members: [Member<F>], allocations: Allocations<F>) -> List<Amount<F>> {
  var sums = List.filled(members.size, amount.zero<F>())
  for at in 1..allocations.wholes.size { add_parts(edit sums, allocations.parts(at), members) }
  sums
}

fn add_parts<F: Form>(edit sums: [Amount<F>], parts: Parts<F>, members: [Member<F>]) {
  for at, member in members {
    sums[at] = sums[at].plus(parts.get(at)) catch refusal {
      fail refused(none, "the total of {member.name}'s splits", refusal)
    }
  }
}

// Returns what each member is paid, and what each owes.
fn settle<F: Form>(
  members: [Member<F>],
  parts: Column<F>,
  splits: Column<F>,
  advances: Column<F>,
) -> (Column<F>, Column<F>) {
  var pay = List<Amount<F>>(), owes = List<Amount<F>>()
  for at, member in members {
    due = parts.cells[at].plus(splits.cells[at]).minus(advances.cells[at]) catch refusal {
      fail refused(none, "{member.name}'s pay", refusal)
    }

    pay.push(if due.is_negative { amount.zero() } else { due })
    owes.push(if due.is_negative { due.negated() } else { amount.zero() })
  }

  (column(pay, "the pay"), column(owes, "what's owed"))
}

fn column<F: Form>(take cells: List<Amount<F>>, what: Str) -> Column<F> {
  var total = amount.zero<F>()
  for cell in cells {
    total = total.plus(cell) catch refusal { fail refused(none, "the total of {what}", refusal) }
  }

  Column { cells, total }
}
