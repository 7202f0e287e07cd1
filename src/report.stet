// Lays a ledger's figures out for the bookkeeper.
import printf
import unicode { Align }
import ./figures { Figures }
import ./form { Form }
import ./ledger { Ledger, Side }
import ./quick
import ./roster

// A shorter ledger has too few entries of each shape to repay learning them.
const min_quick_size = 16 * 1024

// Reads a ledger and works out its figures. `keeps_entries` leaves all the arithmetic to
// `figures.of`, so that it can be done again.
pub fn work_out<F: Form>(text: Str, keeps_entries: Bool = false) -> (Ledger<F>, Figures<F>) {
  if text.size >= min_quick_size {
    {
      books = quick.parse<F>(text, keeps_entries)
      found = figures.of(books)
      return (books, found)
    } catch _ {}  // Only the plain way can tell if there's really a problem, and which is first.
  }

  books = ledger.parse<F>(text)
  found = figures.of(books)
  (books, found)
}

// Does the whole job in one form, from a ledger's text to its report.
pub fn of<F: Form>(ledger_text: Str) -> List<u8> {
  (books, found) = work_out<F>(ledger_text)
  var tables = List<Text>()
  for side in Side.all {
    if books.accounts.any(account => account.side == side) {
      tables.push(accounts_table(books, found, side))
    }
  }

  tables.push(totals_table(books, found))
  var out = tables.join("\n").into_bytes()
  if books.members.is_empty() { return out }

  members = roster.of(books.members)
  for at, allocation in [found.net] + found.splits {
    name = if at == 0 { "net" } else { books.splits[at - 1].name[..] }
    whole = allocation.whole.shortest(books.scale) catch _ { panic("it was split at this scale") }
    out.push('\n')
    members.add_table(edit out, name, whole, allocation.parts)
  }

  out
}

pub fn heading(file_name: Str) -> Text { "== {printf.replace_control_chars(file_name)} ==\n" }

fn accounts_table<F: Form>(books: Ledger<F>, found: Figures<F>, side: Side) -> Text {
  var rows = List<List<Text>>()
  for at, account in books.accounts {
    if account.side != side { continue }

    sums = found.accounts[at]
    rows.push([
      account.item,
      if account.unit is none { "" } else { sums.quantity.text(0) },
      account.unit else "",
      sums.total.text(books.scale),
      sums.unit_price?.text(books.scale) else "",
    ])
  }

  title = match side {
    :sale => "Sales"
    :bill => "Bills"
  }

  lay_out([title, "Quantity", "Unit", "Total", "Per unit"], rows, number_columns: [1, 3, 4])
}

fn totals_table<F: Form>(books: Ledger<F>, found: Figures<F>) -> Text {
  rows: List<List<Text>> = [
    ["Sales", found.sales.text(books.scale)],
    ["Bills", found.bills.text(books.scale)],
    ["Net", found.net.whole.text(books.scale)],
  ]

  lay_out(["Totals", "Amount"], rows, number_columns: [1])
}

// Numbers are lined up on their decimal points.
fn lay_out(headings: List<Text>, take rows: List<List<Text>>, number_columns: [Int]) -> Text {
  var alignments = List.filled(headings.size, Align.left)
  for column in number_columns {
    alignments[column] = :right
    widest = rows.map(row => fraction_width(row[column])).max() else 0
    for edit row in rows {
      row[column] += " ".repeat(widest - fraction_width(row[column]))
    }
  }

  rows.insert(0, headings)
  var text = ""
  for line in unicode.format_table(rows, alignments).lines() { text.add("{line.trim_end()}\n") }
  text
}

// Counts the point too.
fn fraction_width(number: Str) -> Int { number.size - number.find_or_end('.') }
