// Lays a ledger's figures out for the bookkeeper.
import parallel
import printf
import unicode { Align }
import ./amount { Amount, Places }
import ./figures { Allocations, Figures }
import ./form { Form }
import ./ledger { Ledger, Problem, Side }
import ./payout { Column, Payout }
import ./plain
import ./quick
import ./roster { Roster }

// A shorter ledger has too few entries of each shape to repay learning them.
const min_quick_size = 16 * 1024

// A shorter report is laid out before other cores could start on it.
const min_parallel_size = 64 * 1024

// What's printed of a ledger.
pub type Kind = report | payout

// Reads a ledger and does some work on it. `keeps_entries` leaves all the arithmetic to that work,
// so that it can be done again.
pub fn work_out<F: Form, R: Owned>(
  text: Str,
  keeps_entries: Bool,
  work: fn(Ledger<F>) -> R fails Problem,
) -> (Ledger<F>, R) {
  if text.size >= min_quick_size {
    {
      books = quick.parse<F>(text, keeps_entries)
      found = work(books)
      return (books, found)
    } catch _ {}  // Only the plain way can tell if there's really a problem, and which is first.
  }

  books = plain.parse<F>(text)
  found = work(books)
  (books, found)
}

// All that's needed to print a ledger's report, which is far less than the report itself. It's
// printed in pieces: first the accounts and totals, and then a table for each amount that's split.
// A payout is all in the first piece.
pub type Report<F: Form> {
  pieces: List<Piece<F>>,
  members: Roster,
  allocations: Allocations<F>? = none,
}

// A split's table has a row for each member, so it isn't laid out until it's printed.
type Piece<F: Form> = laid_out(Text) | split(name: Text, whole: Amount<F>)

pub fn of<F: Form>(ledger_text: Str, kind: Kind) -> Report<F> {
  work_out<F, Report<F>>(ledger_text, keeps_entries: false, books => from(books, kind)).1
}

pub fn from<F: Form>(books: Ledger<F>, kind: Kind) -> Report<F> {
  match kind {
    :report => of_figures(books, figures.of(books))
    :payout => of_payout(books, payout.of(books))
  }
}

fn of_figures<F: Form>(books: Ledger<F>, take found: Figures<F>) -> Report<F> {
  var tables = List<Text>()
  for side in Side.all {
    if books.accounts.any(account => account.side == side) {
      tables.push(accounts_table(books, found, side))
    }
  }

  tables.push(totals_table(books, found))
  var pieces: List<Piece<F>> = [:laid_out(tables.join("\n"))]
  if found.allocations is some(allocations) {
    pieces.push(:split(ledger.net_name, allocations.net))
    for at, split in books.splits { pieces.push(:split(split.name, allocations.splits[at])) }
  }

  Report { pieces, members: roster.of(books.members), allocations: found.allocations }
}

fn of_payout<F: Form>(books: Ledger<F>, paid: Payout<F>) -> Report<F> {
  text = "{payout_table(books, paid)}\n{members_table(books, paid)}"
  Report { pieces: [:laid_out(text)], members: roster.of<F>([]) }
}

pub fn Report.piece_count(self) -> Int { @pieces.size }

// Roughly how many bytes a piece has.
pub fn Report.piece_size(self, number: Int) -> Int {
  match @pieces[number] {
    :laid_out(text) => text.size
    :split(name, whole) => "\n".size + @members.table_size(name, whole)
  }
}

pub fn Report.add_piece(self, edit out: List<u8>, number: Int) {
  match @pieces[number] {
    :laid_out(text) => out.extend(text)
    :split(name, whole) => {
      allocations = @allocations else panic("only a ledger with members has a split's table")
      out.push('\n')
      @members.add_table(edit out, name, whole, allocations.parts_of(whole))
    }
  }
}

// Does the whole job in one form, from a ledger's text to the pieces of its report.
pub fn printed<F: Form>(ledger_text: Str, kind: Kind = :report) -> List<List<u8>> {
  report = of<F>(ledger_text, kind)
  count = report.piece_count()
  if count * report.piece_size(count - 1) < min_parallel_size {
    return List.filled_by(count, number => report.piece(number))
  }

  parallel.filled_by(count, number => report.piece(number))
}

fn Report.piece(self, number: Int) -> List<u8> {
  var out = List<u8>()
  @add_piece(edit out, number)
  out
}

pub fn heading(file_name: Str) -> Text { "== {printf.replace_control_chars(file_name)} ==\n" }

fn accounts_table<F: Form>(books: Ledger<F>, found: Figures<F>, side: Side) -> Text {
  var rows = List<List<Text>>()
  for at, account in books.accounts {
    if account.side != side { continue }

    sums = found.accounts[at]
    rows.push([
      account.item,
      if account.unit is none { "" } else { sums.quantity.text(0) },
      account.unit else "",
      sums.total.text(books.scale),
      sums.unit_price?.text(books.scale) else "",
    ])
  }

  title = match side {
    :sale => "Sales"
    :bill => "Bills"
  }

  lay_out([title, "Quantity", "Unit", "Total", "Per unit"], rows, number_columns: [1, 3, 4])
}

fn totals_table<F: Form>(books: Ledger<F>, found: Figures<F>) -> Text {
  rows: List<List<Text>> = [
    ["Sales", found.sales.text(books.scale)],
    ["Bills", found.bills.text(books.scale)],
    ["Net", found.net.text(books.scale)],
  ]

  lay_out(["Totals", "Amount"], rows, number_columns: [1])
}

fn payout_table<F: Form>(books: Ledger<F>, paid: Payout<F>) -> Text {
  rows: List<List<Text>> = [
    ["Net", paid.net.text(books.scale)],
    ["Fraction", paid.fraction.text(books.scale)],
    ["Reserve", paid.reserve.text(books.scale)],
    ["Shared", paid.shared.text(books.scale)],
  ]

  lay_out(["Payout", "Amount"], rows, number_columns: [1])
}

fn members_table<F: Form>(books: Ledger<F>, paid: Payout<F>) -> Text {
  var rows: List<List<Text>> = books.members.map(member => [member.name])
  rows.push(["Total"])
  add_column(edit rows, paid.basis, if paid.is_by_deliveries { books.scale } else { 0 })
  for column in [paid.parts, paid.splits, paid.advances, paid.pay, paid.owes] {
    add_column(edit rows, column, books.scale)
  }

  basis = if paid.is_by_deliveries { "Delivered" } else { "Shares" }
  headings: List<Text> = ["Member", basis, "Part", "Splits", "Advances", "Pay", "Owes"]
  lay_out(headings, rows, number_columns: [1, 2, 3, 4, 5, 6])
}

fn add_column<F: Form>(edit rows: [List<Text>], column: Column<F>, min_places: Places) {
  for at, cell in column.cells { rows[at].push(cell.text(min_places)) }
  rows[column.cells.size].push(column.total.text(min_places))
}

// Numbers are lined up on their decimal points.
fn lay_out(headings: List<Text>, take rows: List<List<Text>>, number_columns: [Int]) -> Text {
  var alignments = List.filled(headings.size, Align.left)
  for column in number_columns {
    alignments[column] = :right
    widest = rows.map(row => fraction_width(row[column])).max() else 0
    for edit row in rows {
      row[column] += " ".repeat(widest - fraction_width(row[column]))
    }
  }

  rows.insert(0, headings)
  var text = ""
  for line in unicode.format_table(rows, alignments).lines() { text.add("{line.trim_end()}\n") }
  text
}

// Counts the point too.
fn fraction_width(number: Str) -> Int { number.size - number.find_or_end('.') }
