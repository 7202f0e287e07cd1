// Lays out a table whose cells are already text.
import unicode { Align }

// Numbers are lined up on their decimal points.
pub fn lay_out(headings: List<Text>, take rows: List<List<Text>>, number_columns: [Int]) -> Text {
  var alignments = List.filled(headings.size, Align.left)
  for column in number_columns {
    alignments[column] = :right
    widest = rows.map(row => fraction_width(row[column])).max() else 0
    for edit row in rows {
      row[column] += " ".repeat(widest - fraction_width(row[column]))
    }
  }

  rows.insert(0, headings)
  var text = ""
  for line in unicode.format_table(rows, alignments).lines() { text.add("{line.trim_end()}\n") }
  text
}

// Counts the point too.
fn fraction_width(number: Str) -> Int { number.size - number.find_or_end('.') }
