// Lemmas about the masks of a window's bytes.
part of outline

// Whether `count` lines have been found, and `ends` has the line ends that are left in the window.
spec fn has_found(block: [u8], starts: [Offset], count: Int, at: Int, ends: u64) -> Bool {
  opaque

  are_lines(block, starts, count)
    and 0 <= at < block_size
    and block.size == padded_size
    and starts[count] <= at + window
    and has_no_end(block, starts[count], at)
    and every k in 0..window {
      has_bit(ends, k) == (block[at + k] == '\n' and at + k >= starts[count])
    }
}

// Storing the window's next line end finds one more line. If there's none, the store is spare.
proof fn stores_next(
  block: [u8],
  before: [Offset],
  after: [Offset],
  count: Int,
  index: Int,
  at: Int,
  ends: u64,
) {
  require has_found(block, before, count, at, ends)
  require count < index < before.size, ends == 0 or index == count + 1
  require after.size == before.size, after[index] == at + ends.trailing_zeros() + 1
  require every i in 0..index { after[i] == before[i] }

  spec rest = masks.clear_first_set_bit(ends)
  claim has_found(block, after, count + Int(ends != 0), at, rest)
  claim rest.count_ones() == ends.count_ones() - Int(ends != 0)

  clears_one(ends)
  if ends != 0 {
    spec first = ends.trailing_zeros()
    prove block[at + first] == '\n' and at + first >= before[count]
    prove every i in before[count]..at + first { block[i] != '\n' } by {
      prove i < at or not has_bit(ends, i - at)
    }

    prove are_lines(block, after, count + 1)
  }
}

proof fn clears_one(mask: u64) {
  spec first = mask.trailing_zeros()
  spec rest = masks.clear_first_set_bit(mask)
  claim mask == 0 or has_bit(mask, first) by bits
  claim every k in 0..64 { k >= first or not has_bit(mask, k) } by bits
  claim every k in 0..64 { has_bit(rest, k) == (has_bit(mask, k) and k != first) } by bits
  claim rest.count_ones() == mask.count_ones() - Int(mask != 0)
}

proof fn window_is_done(block: [u8], starts: [Offset], count: Int, at: Int, ends: u64) {
  require has_found(block, starts, count, at, ends), ends == 0
  claim are_lines(block, starts, count) and starts[count] <= at + window
  claim has_no_end(block, starts[count], at + window)
}

proof fn none_is_set(mask: u64) { claim (mask.count_ones() == 0) == (mask == 0) }

// The bits below the first stop are those of the line's content.
proof fn content_is_masked(line: [u8], stops: u64) {
  require line.size == window
  require every k in 0..window { has_bit(stops, k) == (line[k] == '\n' or line[k] == '#') }
  claim every k in 0..window {
    has_bit((stops -% 1) & ~stops, k) == (k < content_size(line))
  }

  prove content_size(line) == stops.trailing_zeros()
  prove every k in 0..64 {
    has_bit((stops -% 1) & ~stops, k) == (k < stops.trailing_zeros())
  } by bits
}
