// Lays out the table of a split. The members' names and shares are the same in every such table of
// a ledger, so they're laid out once.
import unicode
import ./amount { Amount }
import ./digits
import ./form { Form }
import ./ledger { Member }
import ./shares { Parts }

const gap = 2
const shares_heading = "Shares"
const part_heading = "Part"
const total_label = "Total"

// `names` and `shares` hold a cell for each member, padded to its column's width.
pub type Roster {
  names: List<u8>,
  name_width: Size,
  extra_bytes: List<Int>,  // how much larger each name is than it's wide, or empty if none is
  shares: List<u8>,
  shares_width: Size,
}

pub fn of<F: Form>(members: [Member<F>]) -> Roster {
  var whole_width: Size = 0, fraction_width: Size = 0
  for member in members {
    whole_width = max(whole_width, digits.whole_size(member.shares))
    fraction_width = max(fraction_width, digits.fraction_size(member.shares))
  }

  // The cells are filled from the last, since each may overshoot into the one before it.
  shares_width = max(whole_width + fraction_width, shares_heading.size)
  var shares = List.filled(digits.overshoot + members.size * shares_width, u8(' '))
  for at, member in reverse members {
    point = digits.overshoot + (at + 1) * shares_width - fraction_width
    digits.put(edit shares, point + digits.fraction_size(member.shares), member.shares)
  }

  shares.remove_range(0, digits.overshoot)
  if members.all(member => is_plain(member.name)) {
    name_width = members.map(member => member.name.size).max() else 0
    var names = List.filled(members.size * name_width, u8(' '))
    for at, member in members {
      names.chunk(at, name_width)[..member.name.size].copy_from(member.name)
    }

    return Roster { names, name_width, extra_bytes: [], shares, shares_width }
  }

  cells = members.map(member => cell_of(member.name))
  name_width = cells.map(cell => cell.width).max() else 0
  var names = List<u8>()
  for cell in cells {
    names.extend(cell.text)
    names.grow_by(name_width - cell.width, ' ')
  }

  extra_bytes = cells.map(cell => cell.text.size - cell.width)
  Roster { names, name_width, extra_bytes, shares, shares_width }
}

// Text that's safe to show, and the columns that it takes in a terminal.
pub data Cell { text: Text, width: Size }

pub fn cell_of(text: Str) -> Cell {
  if is_plain(text) { return Cell { text, width: text.size } }

  shown = unicode.format_table([[text]], []).trim_suffix("\n")
  Cell { text: shown, width: unicode.display_width(shown) }
}

const printable = ascii_set_where(byte => byte is ' '..='~')

fn is_plain(text: Str) -> Bool { text.skip(0, printable) == text.size }

// How many bytes `add_table` adds. That's only an estimate if the name isn't ASCII.
pub fn Roster.table_size<F: Form>(self, name: Str, whole: Amount<F>) -> Int {
  width = max(title_of(name).size, @name_width) + gap + @shares_width + gap + part_width(whole)
  (@shares.size / @shares_width + 2) * (width + 1) + @extra_bytes.sum()
}

fn title_of(name: Str) -> Text { "Split of {name}" }

fn part_width<F: Form>(whole: Amount<F>) -> Size {
  max(digits.whole_size(whole) + digits.fraction_size(whole), part_heading.size)
}

// `parts` has one for each member. They have the places of `whole`, and none is larger.
pub fn Roster.add_table<F: Form>(
  self,
  edit out: List<u8>,
  name: Str,
  whole: Amount<F>,
  parts: Parts<F>,
) {
  title = cell_of(title_of(name))
  shares_start = max(title.width, @name_width) + gap
  shares_end = shares_start + @shares_width
  width = shares_end + gap + part_width(whole)

  var at = out.size
  extra = title.text.size - title.width
  out.grow_by((parts.units.size + 2) * (width + 1) + extra + @extra_bytes.sum(), ' ')
  put_text(edit out, at, title.text)
  at += extra
  put_text(edit out, at + shares_end - shares_heading.size, shares_heading)
  put_text(edit out, at + width - part_heading.size, "{part_heading}\n")
  at += width + 1

  // The parts come first, since they may overshoot into the shares.
  if @extra_bytes.is_empty() {
    end = at + parts.units.size * (width + 1)
    edit rows = out[at..end]
    put_parts(edit rows, width + 1, parts)
    put_column(edit rows, width + 1, shares_start, @shares, @shares_width)
    put_column(edit rows, width + 1, 0, @names, @name_width)
    at = end
  } else {
    var name_start = 0
    for index, surplus in @extra_bytes {
      edit row = out[at..=at + width + surplus]
      cell = @names[name_start..name_start + @name_width + surplus]
      end_row(edit row, parts.get(index))
      put_text(edit row, shares_start + surplus, @shares.chunk(index, @shares_width))
      put_text(edit row, 0, cell)
      (at, name_start) = (at + row.size, name_start + cell.size)
    }
  }

  end_row(edit out[at..], whole)
  put_text(edit out, at, total_label)
}

simd fn put_parts<F: Form>(edit rows: [u8], row_size: Size, parts: Parts<F>) {
  var at: Size = 0
  for index in 0..parts.units.size {
    end_row(edit rows[at..at + row_size], parts.get(index))
    at += row_size
  }
}

inline fn end_row<F: Form>(edit row: [u8], part: Amount<F>) {
  row[row.size - 1] = '\n'
  digits.put(edit row, row.size - 1, part)
}

// Puts a cell of `size` bytes in each row. Most cells take only two moves, which may overlap.
fn put_column(edit rows: [u8], row_size: Size, start: Size, cells: [u8], size: Size) {
  if 8 <= size <= 16 {
    each_cell(edit rows, row_size, start, cells, size, (edit to, from) => {
      to.store_le64(0, from.load_le64(0))
      to.store_le64(size - 8, from.load_le64(size - 8))
    })
  } else if 4 <= size < 8 {
    each_cell(edit rows, row_size, start, cells, size, (edit to, from) => {
      to.store_le32(0, from.load_le32(0))
      to.store_le32(size - 4, from.load_le32(size - 4))
    })
  } else {
    each_cell(edit rows, row_size, start, cells, size, (edit to, from) => to.copy_from(from))
  }
}

inline fn each_cell(
  edit rows: [u8],
  row_size: Size,
  start: Size,
  cells: [u8],
  size: Size,
  put: fn(edit [u8], [u8]),
) {
  var to = start, from: Size = 0
  while from < cells.size {
    put(edit rows[to..to + size], cells[from..from + size])
    (to, from) = (to + row_size, from + size)
  }
}

fn put_text(edit out: [u8], at: Int, text: [u8]) { out[at..at + text.size].copy_from(text) }
