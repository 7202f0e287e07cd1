// Finds a ledger's lines and sums up what each looks like, 64 bytes at a time.
//
// Finding the lines is a loop of its own, so that work on one line needn't wait for the end of the
// line before it.
import masks

// A line is looked at through a window of this many bytes from its start.
pub const window = 64

// The lines that end within this many bytes are outlined together.
pub const block_size = 8192
pub const padded_size = block_size + 1 + window

const max_lines = 448

pub const slot_bits = 14
pub type Slot = u16 where it < 1 << slot_bits
pub type Offset = u16 where it <= block_size + 1

// - `is_ascii` is true only if all the lines are.
// - `starts` has one more item than there are lines.
// - `inks` has a bit for each byte before a line's comment or end that isn't a space or a tab. The
//   top bit is set if the window doesn't reach that far.
// - `slots` has a hash, which is the same for entries that differ only in their numbers' digits.
pub data Outlines {
  is_ascii: Bool = true,
  count: Int where 0 <= it <= max_lines = 0,
  starts: [Offset; max_lines + 1] = [0; max_lines + 1],
  inks: [u64; max_lines] = [0; max_lines],
  slots: [Slot; max_lines] = [0; max_lines],
}

// Outlines the first lines of the block. There are none if the first line doesn't end in it.
pub fn Outlines.read(edit self, block: [u8]) {
  require block.size == padded_size

  @find_lines(block)
  describe_lines(block, @starts[..@count], edit @inks[..@count], edit @slots[..@count])
}

simd fn Outlines.find_lines(edit self, block: [u8]) {
  require block.size == padded_size

  var count: Size = 0, not_ascii: u64 = 0
  for at in 0..block_size by window {
    if count > max_lines - window { break }

    // Three are always stored, so that the usual cases take no branch that's hard to predict. Any
    // that are spare are overwritten, or are past the count.
    var ends = masks.bitmask_x64(k => block[at + k] == '\n')
    found = ends.count_ones()
    for k in 1..=3 {
      @starts[count + k] = Offset(at + ends.trailing_zeros() + 1)
      ends = masks.clear_first_set_bit(ends)
    }

    for k in 4..=found {
      @starts[count + k] = Offset(at + ends.trailing_zeros() + 1)
      ends = masks.clear_first_set_bit(ends)
    }

    count += found
    not_ascii |= masks.bitmask_x64(k => block[at + k] >= 0x80)
  }

  @count = count
  @is_ascii = not_ascii == 0
}

// This takes slices, since a loop over a record's fields gets no version for AVX-512.
simd fn describe_lines(block: [u8], starts: [Offset], edit inks: [u64], edit slots: [Slot]) {
  require block.size == padded_size, inks.size == starts.size, slots.size == starts.size

  for at in 0..starts.size {
    start = Int(starts[at])
    line = block[start..start + window]
    stops = masks.bitmask_x64(k => (line[k] == '\n') | (line[k] == '#'))
    content = (stops -% 1) & ~stops
    ink = (masks.bitmask_x64(k => (line[k] != ' ') & (line[k] != '\t')) | (1 << 63)) & content
    inks[at] = ink
    slots[at] = slot_of(line, ink, masks.bitmask_x64(k => line[k] >= '0') & content)
  }
}

// Hashes the first two words, which in an entry are its side and item, and where the rest of the
// line has letters or digits.
inline fn slot_of(line: [u8], ink: u64, letters: u64) -> Slot {
  require line.size == window

  word_ends = ~ink & (ink <<% 1)
  last = max(masks.clear_first_set_bit(word_ends).trailing_zeros(), 8) - 8
  head = (line.load_le64(0) +% letters) *% 0x9e37_79b9_7f4a_7c15
  tail = line.load_le64(last) +% line.load_le64(last >> 1).rotate_left(29)
  Slot(((head +% tail) *% 0xd6e8_feb8_6659_fd93) >> (64 - slot_bits))
}
