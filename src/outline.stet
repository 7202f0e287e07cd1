// Finds a ledger's lines and sums up what each looks like, 64 bytes at a time.
//
// Finding the lines is a loop of its own, so that work on one line needn't wait for the end of the
// line before it.
part proofs/outline

import masks
import ./breaks

// A line is looked at through a window of this many bytes from its start.
pub const window = 64

// The lines that end within this many bytes are outlined together.
pub const block_size = 8192
pub const padded_size = block_size + 1 + window

const max_lines = 448

pub const slot_bits = 14
pub type Slot = u16 where it < 1 << slot_bits
pub type Offset = u16 where it <= block_size + 1

// - `is_plain` is true only if all the lines are ASCII, and have no stray line break.
// - `starts` has one more item than there are lines.
// - `inks` has a bit for each byte before a line's comment or end that isn't a space or a tab. The
//   top bit is set if the window doesn't reach that far.
// - `slots` has a hash, which is the same for entries that differ only in their numbers' digits.
pub data Outlines {
  is_plain: Bool = true,
  count: Int where 0 <= it <= max_lines = 0,
  starts: [Offset; max_lines + 1] = [0; max_lines + 1],
  inks: [u64; max_lines] = [0; max_lines],
  slots: [Slot; max_lines] = [0; max_lines],
}

pub spec fn has_no_end(text: [u8], from: Int, to: Int) -> Bool {
  0 <= from and to <= text.size and every at in from..to { text[at] != '\n' }
}

// Whether the starts are those of the block's first lines, with none left out or run together.
pub spec fn are_lines(block: [u8], starts: [Offset], count: Int) -> Bool {
  0 <= count < starts.size and starts[0] == 0 and every line in 0..count {
    starts[line] < starts[line + 1] <= block.size
      and has_no_end(block, starts[line], starts[line + 1] - 1)
      and block[starts[line + 1] - 1] == '\n'
  }
}

spec fn is_plain_at(block: [u8], at: Int) -> Bool {
  0 <= at < block.size and block[at] < 0x80 and not breaks.is_stray_at(block, at)
}

// How much of a window comes before its line's comment or end.
pub spec fn content_size(line: [u8]) -> Int {
  line.find_where(byte => byte == '\n' or byte == '#') else line.size
}

// Whether the line's comment, if it has one, is first on it or follows what separates words.
pub spec fn is_comment_apart(line: [u8]) -> Bool {
  size = content_size(line)
  size == 0 or line.get(size) != some('#') or line[size - 1] is ' ' | '\t' | '\r' | 0x0c
}

pub spec fn is_ink(line: [u8], ink: u64) -> Bool {
  opaque

  line.size == window and every k in 0..window {
    has_bit(ink, k)
      == (k < content_size(line) and (k == window - 1 or (line[k] != ' ' and line[k] != '\t')))
  }
}

pub spec fn Outlines.are_of(self, block: [u8]) -> Bool {
  are_lines(block, @starts, @count) and are_inks(block, @starts, @inks, @count)
}

pub spec fn are_inks(block: [u8], starts: [Offset], inks: [u64], count: Int) -> Bool {
  block.size == padded_size
    and count <= starts.size
    and count <= inks.size
    and every at in 0..count { is_ink(block[starts[at]..starts[at] + window], inks[at]) }
}

// Outlines the first lines of the block. There are none if the first line doesn't end in it.
pub fn Outlines.read(edit self, block: [u8]) {
  require block.size == padded_size
  claim @are_of(block)
  claim if @is_plain {
    every at in 0..@starts[@count] { is_plain_at(block, at) }
  }

  @find_lines(block)
  describe_lines(block, @starts[..@count], edit @inks[..@count], edit @slots[..@count])
}

simd fn Outlines.find_lines(edit self, block: [u8]) {
  require block.size == padded_size
  claim are_lines(block, @starts, @count)
  claim if @is_plain {
    every at in 0..@starts[@count] { is_plain_at(block, at) }
  }

  @starts[0] = 0
  var count: Size = 0, not_plain: u64 = 0
  spec var searched = 0
  for at in 0..block_size by window {
    invariant searched == at and are_lines(block, @starts, count) and @starts[count] <= searched
    invariant has_no_end(block, @starts[count], searched)
    invariant if not_plain == 0 {
      every i in 0..searched { is_plain_at(block, i) }
    }

    if count > max_lines - window { break }

    // Three are always stored, so that the usual cases take no branch that's hard to predict. Any
    // that are spare are overwritten, or are past the count.
    var ends = masks.bitmask_x64(k => block[at + k] == '\n')
    found = ends.count_ones()
    for k in 1..4 {
      invariant has_found(block, @starts, count + min(k - 1, found), at, ends)
      invariant ends.count_ones() == max(found - (k - 1), 0)

      spec before = @starts
      @starts[count + k] = Offset(at + ends.trailing_zeros() + 1)
      proof none_is_set(ends)
      proof stores_next(block, before, @starts, count + min(k - 1, found), count + k, at, ends)
      ends = masks.clear_first_set_bit(ends)
    }

    for k in 4..found + 1 {
      invariant has_found(block, @starts, count + min(k - 1, found), at, ends)
      invariant ends.count_ones() == max(found - (k - 1), 0)

      spec before = @starts
      @starts[count + k] = Offset(at + ends.trailing_zeros() + 1)
      proof none_is_set(ends)
      proof stores_next(block, before, @starts, count + k - 1, count + k, at, ends)
      ends = masks.clear_first_set_bit(ends)
    }

    proof none_is_set(ends)
    proof window_is_done(block, @starts, count + found, at, ends)
    count += found
    not_plain |= masks.bitmask_x64(
      k => (block[at + k] >= 0x80) | breaks.is_ascii_stray(block[at + k], block[at + k + 1])
    )
    spec searched += window
  }

  @count = count
  @is_plain = not_plain == 0
}

// This takes slices, since a loop over a record's fields gets no version for AVX-512.
simd fn describe_lines(block: [u8], starts: [Offset], edit inks: [u64], edit slots: [Slot]) {
  require block.size == padded_size, inks.size == starts.size, slots.size == starts.size
  claim are_inks(block, starts, inks, starts.size)

  for at in 0..starts.size {
    start = Int(starts[at])
    line = block[start..start + window]
    stops = masks.bitmask_x64(k => (line[k] == '\n') | (line[k] == '#'))
    content = (stops -% 1) & ~stops
    ink = (masks.bitmask_x64(k => (line[k] != ' ') & (line[k] != '\t')) | (1 << 63)) & content
    proof content_is_masked(line, stops)
    inks[at] = ink
    slots[at] = slot_of(line, ink, masks.bitmask_x64(k => line[k] >= '0') & content)
  }
}

// Hashes the first two words, which in an entry are its side and item, and where the rest of the
// line has letters or digits.
inline fn slot_of(line: [u8], ink: u64, letters: u64) -> Slot {
  require line.size == window

  word_ends = ~ink & (ink <<% 1)
  last = max(masks.clear_first_set_bit(word_ends).trailing_zeros(), 8) - 8
  head = (line.load_le64(0) +% letters) *% 0x9e37_79b9_7f4a_7c15
  tail = line.load_le64(last) +% line.load_le64(last >> 1).rotate_left(29)
  Slot(((head +% tail) *% 0xd6e8_feb8_6659_fd93) >> (64 - slot_bits))
}
