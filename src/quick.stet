// Reads a large ledger quickly. The first entry of each shape, and any other line, is read in the
// plain way. The rest of the entries are only matched against their shapes.
//
// Entries lose their order and their line numbers, so a problem is only a sign that the ledger has
// to be read again in the plain way.
import parallel
import ./breaks
import ./form { Form }
import ./ledger { Ledger, Problem }
import ./outline { Outlines, block_size, padded_size, slot_bits, window }
import ./plain
import ./shape { Shape }

// Beyond these, entries of new shapes are read in the plain way.
const max_shapes = 4096
const max_shapes_in_slot = 8

// Each part has to learn the shapes for itself.
const min_part_size = 256 * 1024
const max_parts = 4

const no_shape: u16 = 0xffff

pub type Reader<F: Form> {
  plain: plain.Reader<F>,
  keeps_entries: Bool,
  outlines: Outlines = Outlines {},
  first_in_slot: List<u16>,
  shapes: List<Shape<F>> = [],
  links: List<Link> = [],  // one for each shape
}

type Link { account: Int, next_in_slot: u16 = no_shape }

// With `keeps_entries` it does no arithmetic, and otherwise it adds entries up as they come.
pub fn reader<F: Form>(keeps_entries: Bool) -> Reader<F> {
  first_in_slot = List.filled(1 << slot_bits, no_shape)
  Reader { plain: plain.reader(), keeps_entries, first_in_slot }
}

// A long text is cut into parts, which are read on several cores.
pub fn parse<F: Form>(text: Str, keeps_entries: Bool) -> Ledger<F> {
  parts = (text.size / min_part_size).clamp(1, max_parts)
  parse_in_parts(text.trim_prefix(plain.byte_order_mark), parts, keeps_entries)
}

fn parse_in_parts<F: Form>(text: [u8], parts: Int, keeps_entries: Bool) -> Ledger<F> {
  require 1 <= parts <= max_parts

  var readers = parallel.filled_by(parts, part => {
    var quick = reader<F>(keeps_entries)
    quick.read(text[part_start(text, part, parts)..part_start(text, part + 1, parts)])
    quick.into_plain()
  })

  var whole = readers.remove(0)
  for later in take readers { whole.append(later) }
  whole.finish()
}

fn part_start(text: [u8], part: Int, parts: Int) -> Int {
  if part == 0 { return 0 }

  from = text.size * part / parts
  min(from + text[from..].find_or_end('\n') + 1, text.size)
}

// `text` has whole lines. It's checked for UTF-8 here, while each block is in the cache.
pub fn Reader.read(edit self, text: [u8]) {
  var at: Size = 0
  while at + padded_size <= text.size { at += @read_block(text[at..], text[at..at + padded_size]) }

  var padded = [u8(0); padded_size]
  while at < text.size {
    rest = text[at..]
    padded[..rest.size].copy_from(rest)
    padded[rest.size..].fill(0)
    at += @read_block(rest, padded)
  }
}

// Reads some lines from the start of `text`, which `block` begins as, and returns their size.
fn Reader.read_block(edit self, text: [u8], block: [u8]) -> Size {
  require block.size == padded_size

  @outlines.read(block)
  if @outlines.count == 0 {
    line = text.cut('\n').0
    _ = @plain.read_line(as_text(line))
    return min(line.size + 1, text.size)
  }

  size = Int(@outlines.starts[@outlines.count])
  if not @outlines.is_plain { @check_comments(as_text(text[..size])) }

  var at = 0
  loop {
    at = accept_lines(edit @shapes, @first_in_slot, @outlines, block, at)
    if at == @outlines.count { return size }

    if @outlines.inks[at] != 0 { @read_other(block, at) }
    at += 1
  }
}

// A shape doesn't look at its line's comment, so that's done here.
fn Reader.check_comments(self, lines: Str) {
  if breaks.find_stray(lines) is none { return }

  for line in lines.split('\n') {
    if line.cut('#').1 is some(comment) { @plain.check_comment(comment) }
  }
}

fn as_text(bytes: [u8]) -> Str {
  bytes.utf8() else fail Problem { line_number: none, message: "the ledger isn't UTF-8" }
}

// Returns the first line from `from` on that doesn't have the first shape in its slot.
simd fn accept_lines<F: Form>(
  edit shapes: [Shape<F>],
  first_in_slot: [u16],
  outlines: Outlines,
  block: [u8],
  from: Size,
) -> Size {
  require first_in_slot.size == 1 << slot_bits, block.size == padded_size
  proved require outlines.are_of(block)

  for at in from..outlines.count {
    start = Int(outlines.starts[at])
    id = first_in_slot[outlines.slots[at]]
    if id >= shapes.size { return at }
    if not shapes[id].accept(block[start..start + window], outlines.inks[at]) { return at }
  }

  outlines.count
}

simd fn Reader.read_other(edit self, block: [u8], at: Size) {
  proved require at < @outlines.count and @outlines.are_of(block)

  start = Int(@outlines.starts[at])
  ink = @outlines.inks[at]
  slot = @outlines.slots[at]
  var id = @first_in_slot[slot], last = no_shape, tried = 0
  while id != no_shape {
    if @shapes[id].accept(block[start..start + window], ink) { return }

    (last, id) = (id, @links[id].next_in_slot)
    tried += 1
  }

  line = as_text(block[start..@outlines.starts[at + 1] - 1])
  account = @plain.read_line(line) else return
  if @shapes.size == max_shapes or tried == max_shapes_in_slot { return }

  proof shape.ink_ends_content(block[start..start + window], line, ink)
  var learned = shape.of<F>(line, ink, @keeps_entries) else return
  if learned.accept(block[start..start + window], ink) { @plain.take_back(account) }
  @shapes.push(learned)
  edit link = if last == no_shape { @first_in_slot[slot] } else { @links[last].next_in_slot }
  link = u16(@links.size)
  @links.push(Link { account })
}

// Hands each shape's batch to the plain reader, which then holds all that was read.
pub fn Reader.into_plain(take self) -> plain.Reader<F> {
  var whole = take @plain
  for id, known in take @shapes { whole.add_batch(@links[id].account, known.into_batch()) }
  whole
}
