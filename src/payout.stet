// Works out what each member is paid at year's end. Here `rule` is always the ledger's Minimum, and
// `least` is its amount as a number.
part terms/payout, proofs/payout

import ./amount { Amount, Places }
import ./exact { Figure, fits_in_order }
import ./fairness { is_fair, is_near }
import ./figures { Allocations, refused }
import ./form { Form }
import ./ledger { Ledger, Member, Problem }
import ./minimum { Minimum }
import ./running_total
import ./shares { Parts }

// There's a cell for each member, in the ledger's order.
pub type Column<F: Form> { pub readonly cells: List<Amount<F>>, pub readonly total: Amount<F> }
  claim @total.number().value == worth(@cells)

pub data Payout<F: Form> {
  net: Amount<F>,
  fraction: Amount<F>,
  reserve: Amount<F>,
  shared: Amount<F>,
  is_by_deliveries: Bool,
  basis: Column<F>,  // what each member delivered, or else their shares
  parts: Column<F>,
  splits: Column<F>,
  advances: Column<F>,
  pay: Column<F>,
  owes: Column<F>,
}

pub fn of<F: Form>(books: Ledger<F>) -> Payout<F> {
  spec least = value_of(books.minimum)

  // The rules that a user relies on. First, there's no payout without a member, or with an amount
  // that no check could hold.
  claim if succeeds { not books.members.is_empty() and is_payable(books) }

  // Net, Fraction, Reserve and Shared are right, and so is Delivered or Shares.
  claim if succeeds { result.has_totals_of(books) }
  claim if succeeds { result.has_basis_of(books) }

  // The Parts are Shared, split among those whom the minimum leaves in.
  claim if succeeds {
    are_parts_of(
      result.parts.cells,
      result.shared,
      remaining_weights(result.basis.cells, result.shared, least),
    )
  }

  // Advances, Pay and Owes are right.
  claim if succeeds { result.settles_with(books.members) }

  // It neither makes nor loses money.
  claim if succeeds {
    books.net().value + books.splits.sum(split => split.amount.number().value)
      == result.fraction.number().value
        + result.reserve.number().value
        + worth(result.advances.cells)
        + worth(result.pay.cells)
        - worth(result.owes.cells)
  }

  // Every check can be written.
  claim if succeeds {
    are_whole(result.pay.cells, books.scale) and are_whole(result.owes.cells, books.scale)
  }

  // The next four follow from the rule for the Parts. They say what it must never do to a member,
  // so that a mistake in that rule would show. First, someone who delivered nothing neither gains
  // by the net nor bears a loss.
  claim if succeeds {
    gives_nothing_for_nothing(result.parts.cells, result.basis.cells)
  }

  // Those who are left out have a Part of 0, and the others have at least the minimum of a gain.
  claim if succeeds {
    keeps_minimum(result.parts.cells, result.basis.cells, result.shared, least)
  }

  // So no Part is above 0 and below the minimum.
  claim if succeeds {
    every part in result.parts.cells { not 0 < part.number().value < least }
  }

  // And nobody is left out while someone who has the same figure, or a smaller one, remains.
  claim if succeeds and least > 0 and result.shared.number().value > 0 {
    favors_nobody(result.parts.cells, result.basis.cells)
  }

  // This one isn't about money: `--compare` relies on it to show which form did the work.
  claim figures.of.calls.size == figures.of<F>.calls.size

  allocations = figures.of(books).allocations
    else fail Problem { line_number: none, message: "there are no members to pay" }
  check_payable(books)

  // The net has at least the scale's places here, so the cut net has just those.
  net = allocations.net
  cut = net.truncated(books.scale)
  fraction = net.minus(cut) catch _ { panic("a fraction is no larger than its amount") }
  reserve = books.reserve.kept_of(cut) catch refusal {
    fail refused(none, "the net times the reserve's percent", refusal)
  }

  shared = cut.minus(reserve) catch _ { panic("a reserve is no larger than the net") }

  is_by_deliveries = books.members.any(member => not member.dealings.deliveries.is_empty())
  basis = basis_of(books.members, is_by_deliveries)
  parts = column(parts_of(shared, basis, books.minimum), "the parts")
  splits = column(splits_of(books, allocations), "the splits")
  advances = column(advances_of(books), "the advances")
  (pay, owes) = settle(books.members, parts, splits, advances)
  proof checks_are_whole(parts, splits, advances, pay, owes, books.scale)
  Payout {
    net,
    fraction,
    reserve,
    shared,
    is_by_deliveries,
    basis,
    parts,
    splits,
    advances,
    pay,
    owes,
  }
}

// Refuses the first advance, split or minimum that has a part of a cent, which no check can have.
// Zeros at the end of a number were dropped when it was read.
fn check_payable<F: Form>(books: Ledger<F>) {
  claim succeeds == is_payable(books)

  var lines = List<Int>()
  for split in books.splits {
    if split.amount.places > books.scale { lines.push(split.line_number) }
  }

  for member in books.members {
    for advance in member.dealings.advances {
      if advance.amount.places > books.scale { lines.push(advance.line_number) }
    }
  }

  if books.minimum is some(rule) and rule.amount.places > books.scale {
    lines.push(rule.line_number)
  }

  line_number = lines.min() else return
  message = "the amount has more places than the scale of {books.scale}, so it can't be paid out"
  fail Problem { line_number, message }
}

fn basis_of<F: Form>(members: [Member<F>], is_by_deliveries: Bool) -> Column<F> {
  claim if succeeds {
    result.cells.size == members.size and every at, member in members {
      if is_by_deliveries {
        result.cells[at].number() == exact.sum(delivery_values(member))
          and not result.cells[at].is_negative
      } else {
        result.cells[at] == member.shares
      }
    }
  }

  if is_by_deliveries {
    column(members.map(member => delivered_by(member)), "the deliveries")
  } else {
    column(members.map(member => member.shares), "the shares")
  }
}

fn delivered_by<F: Form>(member: Member<F>) -> Amount<F> {
  spec values = delivery_values(member)
  claim succeeds == (fits_in_order(values) and exact.sum(values).value >= 0)
  claim if succeeds { result.number() == exact.sum(values) }

  total = running_total.of(
    member.dealings.deliveries,
    proof_only(values),
    entry => figures.cost_of(entry),
    (entry, refusal) => {
      refused(entry.line_number, "the total that {member.name} delivered", refusal)
    },
  )

  if total.is_negative {
    fail Problem { line_number: none, message: "{member.name}'s deliveries add up to less than 0" }
  }

  total
}

fn advances_of<F: Form>(books: Ledger<F>) -> List<Amount<F>> {
  proved require is_payable(books)
  claim if succeeds {
    result.size == books.members.size and every at, member in books.members {
      result[at].number() == exact.sum(advance_values(member))
    }
  }

  claim if succeeds { are_whole(result, books.scale) }

  totals = books.members.map(member => advanced_to(member))
  prove every at, member in books.members { totals[at].places <= books.scale } by {
    sum_is_whole(advance_values(member), books.scale)
  }

  totals
}

fn advanced_to<F: Form>(member: Member<F>) -> Amount<F> {
  spec values = advance_values(member)
  claim succeeds == fits_in_order(values)
  claim if succeeds { result.number() == exact.sum(values) }

  running_total.of(
    member.dealings.advances,
    proof_only(values),
    advance => advance.amount,
    (advance, refusal) => {
      refused(advance.line_number, "the total advanced to {member.name}", refusal)
    },
  )
}

// Shares are never 0, so a basis that adds up to 0 is one of deliveries.
fn parts_of<F: Form>(shared: Amount<F>, basis: Column<F>, rule: Minimum<F>?) -> List<Amount<F>> {
  spec least = value_of(rule)
  proved require every held in basis.cells { not held.is_negative }
  proved require if rule is some(given) { given.amount.places <= shared.places }
  claim fails
    == (worth(basis.cells) == 0
      or every held in basis.cells { is_left_out(held, basis.cells, shared, least) })
  claim if succeeds {
    result.size == basis.cells.size and worth(result) == shared.number().value
  }

  claim if succeeds {
    are_parts_of(result, shared, remaining_weights(basis.cells, shared, least))
  }

  claim if succeeds { keeps_minimum(result, basis.cells, shared, least) }
  claim if succeeds {
    every part in result { not 0 < part.number().value < least }
  }

  claim if succeeds and least > 0 and shared.number().value > 0 {
    favors_nobody(result, basis.cells)
  }

  claim if succeeds { gives_nothing_for_nothing(result, basis.cells) }

  if basis.total.is_zero() {
    fail Problem { line_number: none, message: "every member's deliveries add up to 0" }
  }

  amounts = match rule {
    some(given) => split_among(shared, remaining(shared, basis, given))
    none => {
      proof everyone_remains(basis.cells, shared)
      split_among(shared, basis.cells)
    }
  }

  proof nothing_for_nothing(amounts, shared, basis.cells, least)
  if rule is some(given) {
    proof parts_keep_minimum(amounts, shared, basis.cells, given.amount)
  }

  proof minimum_is_fair(amounts, basis.cells, shared, least)
  amounts
}

// The basis, with 0 for each member who's left out. If that's everyone, `shared` would be lost.
fn remaining<F: Form>(shared: Amount<F>, basis: Column<F>, rule: Minimum<F>) -> List<Amount<F>> {
  spec least = rule.amount.number().value
  proved require worth(basis.cells) > 0, every held in basis.cells { not held.is_negative }
  claim fails == every held in basis.cells { is_left_out(held, basis.cells, shared, least) }
  claim if succeeds {
    shares.weights_of(result) == remaining_weights(basis.cells, shared, least)
  }

  cells = basis.cells.map(held => {
    if rule.leaves_out(held, basis.total, shared) {
      amount.new(false, F.zero(), held.places)
    } else {
      held
    }
  })

  proof weights_that_remain(cells, basis.cells, shared, least)
  if cells.all(held => held.is_zero()) {
    message = "the minimum leaves every member out, so nobody would take what's shared"
    fail Problem { line_number: rule.line_number, message }
  }

  cells
}

fn split_among<F: Form>(shared: Amount<F>, basis: [Amount<F>]) -> List<Amount<F>> {
  claim result.size == basis.size and worth(result) == shared.number().value
  claim are_parts_of(result, shared, shares.weights_of(basis))

  weights = shares.of(basis) catch _ { panic("their total fits, and isn't 0") }
  parts = weights.split(shared, shared.places) catch _ { panic("an amount fits at its own places") }
  amounts_of(parts)
}

fn amounts_of<F: Form>(parts: Parts<F>) -> List<Amount<F>> {
  claim result.size == parts.units.size
  claim every at, part in result {
    part.units.value() == parts.units[at].value()
      and part.places == parts.places
      and (part.is_zero() or part.is_negative == parts.is_negative)
  }

  claim worth(result) == exact.number(parts.sum_at(parts.places), parts.places).value

  List.filled_by(parts.units.size, at => parts.get(at))
}

// Adds up each member's parts of the splits. Only one split's parts are held at a time.
fn splits_of<F: Form>(books: Ledger<F>, allocations: Allocations<F>) -> List<Amount<F>> {
  proved require allocations.are_of(books), is_payable(books)
  claim if succeeds {
    result.size == books.members.size and are_whole(result, books.scale)
  }

  claim if succeeds {
    worth(result) == books.splits.sum(split => split.amount.number().value)
  }

  var sums = List.filled(books.members.size, amount.zero<F>())
  for at in 0..books.splits.size {
    invariant sums.size == books.members.size and are_whole(sums, books.scale)
    invariant worth(sums) == books.splits[..at].sum(split => split.amount.number().value)

    whole = allocations.splits[at]
    proof has_scale(whole, books.splits[at].amount, books.scale)
    add_parts(edit sums, amounts_of(allocations.parts_of(whole)), books.members)
  }

  sums
}

fn add_parts<F: Form>(edit sums: [Amount<F>], parts: [Amount<F>], members: [Member<F>]) {
  proved require sums.size == members.size, parts.size == members.size
  spec before = old sums
  claim if succeeds {
    every at, sum in sums { sum.number() == before[at].number().plus(parts[at].number()) }
  }

  claim if succeeds { worth(sums) == worth(before) + worth(parts) }

  for at, member in members {
    invariant worth(sums) == worth(before) + worth(parts[..at])

    sums[at] = sums[at].plus(parts[at]) catch refusal {
      fail refused(none, "the total of {member.name}'s splits", refusal)
    }
  }
}

// Returns what each member is paid, and what each owes.
fn settle<F: Form>(
  members: [Member<F>],
  parts: Column<F>,
  splits: Column<F>,
  advances: Column<F>,
) -> (Column<F>, Column<F>) {
  spec count = members.size
  proved require parts.cells.size == count, splits.cells.size == count
  proved require advances.cells.size == count
  claim if succeeds {
    result.0.cells.size == count and result.1.cells.size == count
  }

  claim if succeeds {
    every at in 0..count {
      is_settled(due_at(parts, splits, advances, at), result.0.cells[at], result.1.cells[at])
    }
  }

  claim if succeeds {
    worth(result.0.cells) - worth(result.1.cells)
      == worth(parts.cells) + worth(splits.cells) - worth(advances.cells)
  }

  var pay = List<Amount<F>>(), owes = List<Amount<F>>()
  for at, member in members {
    invariant pay.size == at and owes.size == at
    invariant every i in 0..at {
      is_settled(due_at(parts, splits, advances, i), pay[i], owes[i])
    }

    invariant worth(pay) - worth(owes)
      == worth(parts.cells[..at]) + worth(splits.cells[..at]) - worth(advances.cells[..at])

    proof next_worth(parts.cells, at)
    proof next_worth(splits.cells, at)
    proof next_worth(advances.cells, at)
    due = parts.cells[at].plus(splits.cells[at]).minus(advances.cells[at]) catch refusal {
      fail refused(none, "{member.name}'s pay", refusal)
    }

    (paid, owed) = if due.is_negative {
      (amount.zero<F>(), due.negated())
    } else {
      (due, amount.zero<F>())
    }

    prove is_settled(due_at(parts, splits, advances, at), paid, owed)
    prove worth(pay + [paid]) == worth(pay) + paid.number().value
    prove worth(owes + [owed]) == worth(owes) + owed.number().value
    pay.push(paid)
    owes.push(owed)
  }

  (column(pay, "the pay"), column(owes, "what's owed"))
}

fn column<F: Form>(take cells: List<Amount<F>>, what: Str) -> Column<F> {
  claim if succeeds { identical(result.cells, old cells) }

  spec values = cells.map(cell => cell.number())
  total = running_total.of(
    cells,
    proof_only(values),
    cell => cell,
    (_, refusal) => refused(none, "the total of {what}", refusal),
  )

  proof sum_is_worth(cells)
  Column { cells, total }
}
