// The report, made the plain way: each entry is read and added in turn, and each cell is a Text.
// The fast code has to print the same.
import unicode { Align }
import ./amount { Amount }
import ./figures { Figures }
import ./form { Form }
import ./ledger { Ledger, Side }
import ./plain
import ./shares { Parts }

// Does the whole job in one form, from a ledger's text to its report.
pub fn of<F: Form>(ledger_text: Str) -> Text {
  books = plain.parse<F>(ledger_text)
  found = figures.of(books)

  var tables = List<Text>()
  for side in Side.all {
    if books.accounts.any(account => account.side == side) {
      tables.push(accounts_table(books, found, side))
    }
  }

  tables.push(totals_table(books, found))
  parts = found.all_parts()
  if not books.members.is_empty() {
    tables.push(allocation_table(books, "net", found.net, parts[0]))
  }

  for at, split in books.splits {
    tables.push(allocation_table(books, split.name, split.amount, parts[at + 1]))
  }

  tables.join("\n")
}

fn accounts_table<F: Form>(books: Ledger<F>, found: Figures<F>, side: Side) -> Text {
  var rows = List<List<Text>>()
  for at, account in books.accounts {
    if account.side != side { continue }

    sums = found.accounts[at]
    rows.push([
      account.item,
      if account.unit is none { "" } else { sums.quantity.text(0) },
      account.unit else "",
      sums.total.text(books.scale),
      sums.unit_price?.text(books.scale) else "",
    ])
  }

  title = match side {
    :sale => "Sales"
    :bill => "Bills"
  }

  lay_out([title, "Quantity", "Unit", "Total", "Per unit"], rows, number_columns: [1, 3, 4])
}

fn totals_table<F: Form>(books: Ledger<F>, found: Figures<F>) -> Text {
  rows: List<List<Text>> = [
    ["Sales", found.sales.text(books.scale)],
    ["Bills", found.bills.text(books.scale)],
    ["Net", found.net.text(books.scale)],
  ]

  lay_out(["Totals", "Amount"], rows, number_columns: [1])
}

fn allocation_table<F: Form>(
  books: Ledger<F>,
  name: Str,
  whole: Amount<F>,
  parts: Parts<F>,
) -> Text {
  var rows = List<List<Text>>()
  for at, member in books.members {
    part = parts.get(at)
    rows.push([member.name, member.shares.text(0), part.text(part.places)])
  }

  rows.push(["Total", "", whole.text(books.scale)])
  lay_out(["Split of {name}", "Shares", "Part"], rows, number_columns: [1, 2])
}

// Numbers are lined up on their decimal points.
fn lay_out(headings: List<Text>, take rows: List<List<Text>>, number_columns: [Int]) -> Text {
  var alignments = List.filled(headings.size, Align.left)
  for column in number_columns {
    alignments[column] = :right
    widest = rows.map(row => fraction_width(row[column])).max() else 0
    for edit row in rows {
      row[column] += " ".repeat(widest - fraction_width(row[column]))
    }
  }

  rows.insert(0, headings)
  var text = ""
  for line in unicode.format_table(rows, alignments).lines() { text.add("{line.trim_end()}\n") }
  text
}

// Counts the point too.
fn fraction_width(number: Str) -> Int { number.size - number.find_or_end('.') }
