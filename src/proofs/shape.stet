// Lemmas about reading a number's digits from a word of eight bytes.
part of shape

// The value of the first `count` bytes, each of which is a digit.
spec fn joined_bytes(digits: u64, count: Int) -> Int {
  decreases count
  claim 0 <= result and 9 * result <= 15 * (10.power(count) - 1)

  if count <= 0 or count > 8 { return 0 }

  10 * joined_bytes(digits, count - 1) + (byte_of(digits, count - 1) & 0xf)
}

spec fn are_bytes_digits(digits: u64) -> Bool {
  every k in 0..8 { byte_of(digits, k) <= 9 }
}

spec fn Field.closed_up(self, word: u64) -> u64 {
  ((word & @before_point) <<% 8) | (word & @last_digits)
}

spec fn Field.digits_in(self, word: u64) -> Short {
  opaque
  Short(joined_bytes(@closed_up(word), 8))
}

spec fn Field.all_digits_in(self, words: [u64]) -> [Short] { words.map(word => @digits_in(word)) }

spec fn Field.can_convert(self, word: u64) -> Bool {
  opaque
  are_bytes_digits(@closed_up(word))
}

spec fn four_joined(digits: u32) -> Int {
  1000 * byte_of(digits, 0)
    + 100 * byte_of(digits, 1)
    + 10 * byte_of(digits, 2)
    + byte_of(digits, 3)
}

spec fn are_four_digits(digits: u32) -> Bool {
  every k in 0..4 { byte_of(digits, k) <= 9 }
}

proof fn joins_halves(field: Field, word: u64) {
  spec digits = field.closed_up(word)
  spec first = u32.wrap(digits)
  spec last = u32(digits >> 32)
  claim if field.can_convert(word) {
    are_four_digits(first)
      and are_four_digits(last)
      and field.digits_in(word) == four_joined(first) * 10_000 + four_joined(last)
  }
}

// Closing up moves the bytes before the point over it, and clears those before the number.
proof fn closes_up(word: u64, size: Int, places: Int, before_point: u64, last_digits: u64) {
  require 0 <= size <= 8, 0 <= places <= 6, places == 0 or places + 2 <= size
  require are_masks(size, places, before_point, last_digits)
  claim every k in 0..8 {
    byte_of(((word & before_point) <<% 8) | (word & last_digits), k)
      == if k < 8 - size + Int(places > 0) {
        0
      } else if places == 0 or k >= 8 - places {
        byte_of(word, k) & 0xf
      } else {
        byte_of(word, k - 1) & 0xf
      }
  }

  bytes_are_masked(word, before_point)
  bytes_are_masked(word, last_digits)
  bytes_are_moved(word & before_point, word & last_digits)
}

proof fn bytes_are_masked(word: u64, mask: u64) {
  claim every k in 0..8 {
    byte_of(word & mask, k) == byte_of(word, k) & byte_of(mask, k)
  } by bits
}

proof fn bytes_are_moved(moved: u64, kept: u64) {
  claim every k in 0..8 {
    byte_of((moved <<% 8) | kept, k)
      == (if k == 0 { 0 } else { byte_of(moved, k - 1) }) | byte_of(kept, k)
  } by bits
}

// A field's word has the digits of the number that's written there.
proof fn reads_number(field: Field, line: [u8]) {
  require field.is_in(line), line.size == window

  spec word = line.load_le64(field.start)
  spec text = field.text(line)
  claim field.can_convert(word)
  claim numeral.fraction(text).size == field.notation.places
  claim numeral.units_at(text, field.notation.places)
    == if field.notation.is_negative { -field.digits_in(word) } else { field.digits_in(word) }
  claim field.size == 0 or numeral.is_number(text)

  spec places = field.notation.places
  spec end = field.end()
  spec before = line[end - field.size..end - places - Int(places > 0)]
  spec after = line[end - places..end]
  spec all = before + after
  spec digits = field.closed_up(word)
  spec blanks = 8 - all.size
  loaded_word_has_bytes(line, field.start)
  closes_up(word, field.size, places, field.before_point, field.last_digits)
  prove every k in 0..8 {
    byte_of(digits, k) == if k < blanks { 0 } else { all[k - blanks] - '0' }
  }

  prove every count in 0..=8 {
    joined_bytes(digits, count) == numeral.value_of(all[..max(count - blanks, 0)])
  }

  prove field.digits_in(word) == numeral.value_of(all)
  if field.size > 0 {
    prove text == numeral.joined(field.notation.is_negative, before, after)
    numeral.joined_comes_apart(field.notation.is_negative, before, after)
  }
}

// One more entry in the queue adds its numbers.
proof fn queues_entry<F: Form>(later: Queue<F>, earlier: Queue<F>, count: Int, line: [u8]) {
  require 0 <= count < queue_size, later.is_like(earlier), identical(later.batch, earlier.batch)
  require line.size == window,
    later.quantity.is_in(line),
    later.cost.is_in(line),
    earlier.can_convert(count)
  require later.quantities[count] == line.load_le64(later.quantity.start)
  require later.costs[count] == line.load_le64(later.cost.start)
  require every at in 0..count {
    later.quantities[at] == earlier.quantities[at] and later.costs[at] == earlier.costs[at]
  }

  claim later.can_convert(count + 1)
  claim later.all_quantities(count + 1)
    == earlier.all_quantities(count) + [earlier.quantity_in(line)]
  claim later.all_costs(count + 1) == earlier.all_costs(count) + [earlier.cost_in(line)]

  reads_number(later.quantity, line)
  reads_number(later.cost, line)
  prove later.all_costs(count + 1)[count + 1] == earlier.cost_in(line)
  prove every at in 0..=count {
    later.all_costs(count + 1)[at] == earlier.all_costs(count)[at]
  }
}

// A line's numbers have its shape's signs, so a return either takes money back or has a 0.
proof fn takes_money_back<F: Form>(shape: Shape<F>, line: [u8]) {
  require is_within(line, shape.model, shape.slack)
  claim not exact.return_adds_money(shape.queue.quantity_in(line), shape.queue.cost_in(line))

  reads_number(shape.queue.quantity, line)
  reads_number(shape.queue.cost, line)
  reads_zero(shape.queue.quantity, line, shape.model, shape.slack)
  reads_zero(shape.queue.cost, line, shape.model, shape.slack)
}

proof fn reads_zero(field: Field, line: [u8], model: [u8; window], slack: [u8; window]) {
  require field.is_fixed_by(model, slack), is_within(line, model, slack)

  spec word = line.load_le64(field.start)
  claim if field.stays_zero(slack) { field.digits_in(word) == 0 }

  if field.stays_zero(slack) {
    loaded_word_has_bytes(line, field.start)
    closes_up(word, field.size, field.notation.places, field.before_point, field.last_digits)
    prove every k in 0..8 { byte_of(field.closed_up(word), k) == 0 }
  }
}

proof fn masks_pick_digits(size: Int, places: Int, before_point: u64, last_digits: u64) {
  require 1 <= size <= 8, 0 <= places <= 6, places == 0 or places + 2 <= size
  require before_point == if places == 0 { 0 } else { last_bytes(size) & ~last_bytes(places + 1) }
  require last_digits == last_bytes(if places == 0 { size } else { places })
  claim are_masks(size, places, before_point, last_digits) by bits
}

// Where the first word after `from` is, and which words follow it.
proof fn next_word(content: [u8], from: Int) {
  require 0 <= from <= content.size, content[from..].word_list().size > 0

  spec start = content.word_start(from)
  spec end = content.word_end(start)
  claim content[from..].word_list() == [content[start..end]] + content[end..].word_list()
}

proof fn width_ends_bits(mask: u64) {
  claim mask == 0 or has_bit(mask, mask.bit_width() - 1) by bits
  claim every k in 0..64 { k < mask.bit_width() or not has_bit(mask, k) } by bits
}

// What a window's ink says holds of its line too.
pub proof fn ink_ends_content(view: [u8], line: [u8], ink: u64) {
  require outline.is_ink(view, ink), line.size >= window or view[line.size] == '\n'
  require every at in 0..min(line.size, window) { line[at] == view[at] }
  claim ink >> 63 != 0 or ends_content(line, ink.bit_width())

  width_ends_bits(ink)
}
