// Lays out the table of a split. The members' names and shares are the same in every such table of
// a ledger, so they're laid out once.
import unicode
import ./amount { Amount }
import ./digits
import ./form { Form }
import ./ledger { Member }

const gap = 2
const shares_heading = "Shares"
const part_heading = "Part"
const total_label = "Total"

// `names` and `shares` hold a cell for each member, padded to its column's width.
pub type Roster {
  names: List<u8>,
  name_width: Size,
  extra_bytes: List<Int>,  // how much larger each name is than it's wide, or empty if none is
  shares: List<u8>,
  shares_width: Size,
}

pub fn of<F: Form>(members: [Member<F>]) -> Roster {
  var whole_width: Size = 0, fraction_width: Size = 0
  for member in members {
    whole_width = max(whole_width, digits.whole_size(member.shares))
    fraction_width = max(fraction_width, digits.fraction_size(member.shares))
  }

  // The cells are filled from the last, since each may overshoot into the one before it.
  shares_width = max(whole_width + fraction_width, shares_heading.size)
  var shares = List.filled(digits.overshoot + members.size * shares_width, u8(' '))
  for at, member in reverse members {
    point = digits.overshoot + (at + 1) * shares_width - fraction_width
    digits.put(edit shares, point + digits.fraction_size(member.shares), member.shares)
  }

  shares.remove_range(0, digits.overshoot)
  if members.all(member => is_plain(member.name)) {
    name_width = members.map(member => member.name.size).max() else 0
    var names = List.filled(members.size * name_width, u8(' '))
    for at, member in members {
      names.chunk(at, name_width)[..member.name.size].copy_from(member.name)
    }

    return Roster { names, name_width, extra_bytes: [], shares, shares_width }
  }

  cells = members.map(member => cell_of(member.name))
  name_width = cells.map(cell => cell.width).max() else 0
  var names = List<u8>()
  for cell in cells {
    names.extend(cell.text)
    names.grow_by(name_width - cell.width, ' ')
  }

  extra_bytes = cells.map(cell => cell.text.size - cell.width)
  Roster { names, name_width, extra_bytes, shares, shares_width }
}

// Text that's safe to show, and the columns that it takes in a terminal.
pub data Cell { text: Text, width: Size }

pub fn cell_of(text: Str) -> Cell {
  if is_plain(text) { return Cell { text, width: text.size } }

  shown = unicode.format_table([[text]], []).trim_suffix("\n")
  Cell { text: shown, width: unicode.display_width(shown) }
}

const printable = ascii_set_where(byte => byte is ' '..='~')

fn is_plain(text: Str) -> Bool { text.skip(0, printable) == text.size }

// Roughly how many bytes a table has.
pub fn Roster.table_size(self) -> Int { 2 * (@names.size + @shares.size) }

// `parts` has one for each member. They have the places of `whole`, and none is larger.
pub fn Roster.add_table<F: Form>(
  self,
  edit out: List<u8>,
  name: Str,
  whole: Amount<F>,
  parts: [Amount<F>],
) {
  title = cell_of("Split of {name}")
  shares_start = max(title.width, @name_width) + gap
  shares_end = shares_start + @shares_width
  part_width = max(digits.whole_size(whole) + digits.fraction_size(whole), part_heading.size)
  width = shares_end + gap + part_width

  var at = out.size
  extra = title.text.size - title.width
  out.grow_by((parts.size + 2) * (width + 1) + extra + @extra_bytes.sum(), ' ')
  put_text(edit out, at, title.text)
  at += extra
  put_text(edit out, at + shares_end - shares_heading.size, shares_heading)
  put_text(edit out, at + width - part_heading.size, "{part_heading}\n")
  at += width + 1

  var name_start = 0
  for index, part in parts {
    surplus = if @extra_bytes.is_empty() { 0 } else { @extra_bytes[index] }
    end = at + surplus + width
    digits.put(edit out, end, part)
    out[end] = '\n'
    put_text(edit out, at + surplus + shares_start, @shares.chunk(index, @shares_width))
    put_text(edit out, at, @names[name_start..name_start + @name_width + surplus])
    name_start += @name_width + surplus
    at = end + 1
  }

  put_text(edit out, at, total_label)
  digits.put(edit out, at + width, whole)
  out[at + width] = '\n'
}

inline fn put_text(edit out: [u8], at: Int, text: [u8]) { out[at..at + text.size].copy_from(text) }
