// Lays a payout out for the bookkeeper.
import ./amount { Places }
import ./columns { lay_out }
import ./form { Form }
import ./ledger { Ledger }
import ./payout { Column, Payout }

pub fn text_of<F: Form>(books: Ledger<F>, paid: Payout<F>) -> Text {
  "{totals_table(books, paid)}\n{members_table(books, paid)}"
}

fn totals_table<F: Form>(books: Ledger<F>, paid: Payout<F>) -> Text {
  rows: List<List<Text>> = [
    ["Net", paid.net.text(books.scale)],
    ["Fraction", paid.fraction.text(books.scale)],
    ["Reserve", paid.reserve.text(books.scale)],
    ["Shared", paid.shared.text(books.scale)],
  ]

  lay_out(["Payout", "Amount"], rows, number_columns: [1])
}

fn members_table<F: Form>(books: Ledger<F>, paid: Payout<F>) -> Text {
  var rows: List<List<Text>> = books.members.map(member => [member.name])
  rows.push(["Total"])
  add_column(edit rows, paid.basis, if paid.is_by_deliveries { books.scale } else { 0 })
  for column in [paid.parts, paid.splits, paid.advances, paid.pay, paid.owes] {
    add_column(edit rows, column, books.scale)
  }

  basis = if paid.is_by_deliveries { "Delivered" } else { "Shares" }
  headings: List<Text> = ["Member", basis, "Part", "Splits", "Advances", "Pay", "Owes"]
  lay_out(headings, rows, number_columns: [1, 2, 3, 4, 5, 6])
}

fn add_column<F: Form>(edit rows: [List<Text>], column: Column<F>, min_places: Places) {
  for at, cell in column.cells { rows[at].push(cell.text(min_places)) }
  rows[column.cells.size].push(column.total.text(min_places))
}
