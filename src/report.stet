// Lays out a ledger's report: its sales, bills and totals, and a table for each amount that's
// split.
import ./amount { Amount }
import ./columns { lay_out }
import ./figures { Allocations, Figures }
import ./form { Form }
import ./ledger { Ledger, Side }
import ./roster { Roster }

// All that's needed to print a ledger's report, which is far less than the report itself. It's
// printed in pieces: first the sales, the bills and the totals together, and then each split.
pub type Report<F: Form> {
  pieces: List<Piece<F>>,
  members: Roster,
  allocations: Allocations<F>?,  // none if there are no members
}

// A split's table has a row for each member, so it isn't laid out until it's printed.
type Piece<F: Form> = laid_out(Text) | split(name: Text, whole: Amount<F>)

pub fn of<F: Form>(books: Ledger<F>, take found: Figures<F>) -> Report<F> {
  var tables = List<Text>()
  for side in Side.all {
    if books.accounts.any(account => account.side == side) {
      tables.push(accounts_table(books, found, side))
    }
  }

  tables.push(totals_table(books, found))
  var pieces = List<Piece<F>>()
  pieces.reserve_exact(2 + books.splits.size)
  pieces.push(:laid_out(tables.join("\n")))
  if found.allocations is some(allocations) {
    pieces.push(:split(ledger.net_name, allocations.net))
    for at, split in books.splits { pieces.push(:split(split.name, allocations.splits[at])) }
  }

  Report { pieces, members: roster.of(books.members), allocations: found.allocations }
}

pub fn Report.piece_count(self) -> Int { @pieces.size }

// Roughly how many bytes a piece has.
pub fn Report.piece_size(self, number: Int) -> Int {
  match @pieces[number] {
    :laid_out(text) => text.size
    :split(name, whole) => "\n".size + @members.table_size(name, whole)
  }
}

pub fn Report.add_piece(self, edit out: List<u8>, number: Int) {
  match @pieces[number] {
    :laid_out(text) => out.extend(text)
    :split(name, whole) => {
      allocations = @allocations else panic("only a ledger with members has a split's table")
      out.push('\n')
      @members.add_table(edit out, name, whole, allocations.parts_of(whole))
    }
  }
}

fn accounts_table<F: Form>(books: Ledger<F>, found: Figures<F>, side: Side) -> Text {
  var rows = List<List<Text>>()
  for at, account in books.accounts {
    if account.side != side { continue }

    sums = found.accounts[at]
    rows.push([
      account.item,
      if account.unit is none { "" } else { sums.quantity.text(0) },
      account.unit else "",
      sums.total.text(books.scale),
      sums.unit_price?.text(books.scale) else "",
    ])
  }

  title = match side {
    :sale => "Sales"
    :bill => "Bills"
  }

  lay_out([title, "Quantity", "Unit", "Total", "Per unit"], rows, number_columns: [1, 3, 4])
}

fn totals_table<F: Form>(books: Ledger<F>, found: Figures<F>) -> Text {
  rows: List<List<Text>> = [
    ["Sales", found.sales.text(books.scale)],
    ["Bills", found.bills.text(books.scale)],
    ["Net", found.net.text(books.scale)],
  ]

  lay_out(["Totals", "Amount"], rows, number_columns: [1])
}
