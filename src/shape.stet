// The shape of an entry is its line, apart from its comment and the digits of its numbers. A line
// with the shape of an accepted entry is an entry of the same account, so only its digits are read.
part terms/shape, proofs/shape

import masks
import ./amount
import ./batch { Batch, Notation }
import ./exact { Figure, are_alike }
import ./form { Form, Short }
import ./numeral
import ./outline { window }

const queue_size = 32
const whitespace = ascii_set(" \t\n\r\u{c}")

// An entry is `sale ITEM AMOUNT` or `sale ITEM QUANTITY UNIT at PRICE`, with `bill` or `for` in
// some. These say which word is which, counting from 1.
const first_number_word = 3
const at_or_for_word = 5
const second_number_word = 6

// Each byte of a line may be above the model's by at most its slack. That's 9 for a number's digit,
// unless the number has to stay 0. It's anything after the last word but a `#` that touches it, and
// otherwise 0. Equal ink shows that no more words follow.
pub type Shape<F: Form> {
  model: [u8; window],
  slack: [u8; window],
  ink: u64,
  quantity_at: WordStart,
  cost_at: WordStart,
  queued: QueuePlace = 0,
  queue: Box<Queue<F>>,
}
  claim @quantity_at == @queue.quantity.start and @cost_at == @queue.cost.start
  claim @queue.can_convert(@queued)
  claim @queue.quantity.is_fixed_by(@model, @slack) and @queue.cost.is_fixed_by(@model, @slack)
  claim if @queue.batch.needs_a_zero() {
    @queue.quantity.stays_zero(@slack) or @queue.cost.stays_zero(@slack)
  }

// What the entries that have been accepted add to their account.
pub spec fn Shape.quantities(self) -> [Figure] { @queue.all_quantities(@queued) }
pub spec fn Shape.costs(self) -> [Figure] { @queue.all_costs(@queued) }

type QueuePlace = Int where 0 <= it < queue_size

// A number is read as the eight bytes that end with it.
type WordStart = u8 where it <= window - 8

// The numbers wait here until there are enough to convert in vector lanes.
type Queue<F: Form> {
  quantities: [u64; queue_size] = [0; queue_size],
  costs: [u64; queue_size] = [0; queue_size],
  quantity: Field,
  cost: Field,
  keeps_entries: Bool,
  batch: Batch<F>,
}
  claim @batch.quantity == @quantity.notation and @batch.cost == @cost.notation

// Where a number is in a line. The masks pick its digits out of the eight bytes.
type Field {
  start: WordStart = 0,
  notation: Notation = Notation {},
  before_point: u64 = 0,
  last_digits: u64 = 0,
  size: Int = 0,  // without the sign, and 0 if there's no number
}
  claim 0 <= @size <= 8 and (@notation.places == 0 or @notation.places + 2 <= @size)
  claim not @notation.is_negative or (@size > 0 and @start + 8 > @size)
  claim are_masks(@size, @notation.places, @before_point, @last_digits)

// `line` is an entry that has been accepted. It has no shape if its words don't end within a
// window, or a number is longer than eight bytes, without its sign.
pub fn of<F: Form>(line: Str, ink: u64, keeps_entries: Bool) -> Shape<F>? {
  proved require ink >> 63 != 0 or ends_content(line, ink.bit_width())
  claim if result is not none { ends_content(line, ink.bit_width()) }

  claim if result is some(found) {
    found.ink == ink and ink.bit_width() <= line.size and found.is_of(line.bytes[..ink.bit_width()])
  }

  claim if result is some(found) {
    exact.turnover(found.quantities()) == 0 and exact.turnover(found.costs()) == 0
  }

  if ink >> 63 != 0 { return none }

  size = ink.bit_width()
  var model = [u8(0); window], slack = [u8(255); window]
  model[..size].copy_from(line.bytes[..size])
  slack[..size].fill(0)

  // Bytes wrap around, so this allows all of them but `#`.
  if not line[size - 1].is_space() { (model[size], slack[size]) = ('#' + 1, 254) }

  content = line[..size]
  spec words = content.bytes.word_list()
  var quantity = Field {}, cost = Field {}, is_per_unit = false, end: Size = 0, count = 0
  for word in content.words() {
    invariant 0 <= count <= words.size and end == end_of_words(content, count)
    invariant _rest.remaining() == content.bytes[end..].word_list()
    invariant _rest.remaining() == words[count..]
    invariant is_per_unit == (count >= at_or_for_word and words[at_or_for_word - 1] == "at")
    invariant are_numbers(quantity, cost, content, count) and (cost.size == 0 or cost.end() <= end)
    invariant is_pattern(model, slack, content, quantity, cost)

    proof next_word(content, end)
    prove content.skip(end, whitespace) == content.bytes.word_start(end)
    end = content.skip(end, whitespace) + word.size
    count += 1
    prove end == end_of_words(content, count) and word == content.bytes[end - word.size..end]
    if count == at_or_for_word { is_per_unit = word == "at" }

    // The last number is the cost. So if there's a second, the first was really the quantity.
    if count == second_number_word { quantity = cost }
    if count == first_number_word or count == second_number_word {
      cost = try field_of<F>(content, end - word.size, end)
      free_digits(edit model, edit slack, end - word.size, end)
    }
  }

  batch = batch.new<F>(quantity.notation, cost.notation, is_per_unit)
  if batch.needs_a_zero() {
    zero = if cost.is_zero_in(content) { cost } else { quantity }
    slack[zero.digits_start()..zero.end()].fill(0)
  }

  queue = Box.of(Queue { quantity, cost, keeps_entries, batch })
  Shape { model, slack, ink, quantity_at: quantity.start, cost_at: cost.start, queue }
}

// Lets each digit from `first` to `end` be any digit.
fn free_digits(edit model: [u8; window], edit slack: [u8; window], first: Size, end: Size) {
  spec before = old model
  claim every at in 0..window {
    if first <= at < end and '0' <= before[at] <= '9' {
      model[at] == '0' and slack[at] == 9
    } else {
      model[at] == before[at] and slack[at] == (old slack)[at]
    }
  }

  for at in first..end {
    if model[at].is_digit() { (model[at], slack[at]) = ('0', 9) }
  }
}

// The word is parsed again, so that what's claimed of a field doesn't rest on the caller's line.
fn field_of<F: Form>(content: Str, first: Size, end: Size) -> Field? {
  claim if result is some(field) {
    field.first() == first and field.end() == end and field.size > 0 and field.is_in(content)
  }

  number = content[first..end]
  _ = amount.parse<F>(number) catch _ { return none }
  size = number.size - Int(number[0] == '-')
  if size > 8 { return none }

  places = (number.cut('.').1 else "").size
  before_point = if places == 0 { 0 } else { last_bytes(size) & ~last_bytes(places + 1) }
  last_digits = last_bytes(if places == 0 { size } else { places })
  proof masks_pick_digits(size, places, before_point, last_digits)
  Field {
    start: WordStart(end - 8),
    notation: Notation { is_negative: size < number.size, places },
    before_point,
    last_digits,
    size,
  }
}

fn Field.end(self) -> Int { Int(@start) + 8 }
fn Field.digits_start(self) -> Int { @end() - @size }

fn Field.is_zero_in(self, line: [u8]) -> Bool {
  line[@digits_start()..@end()].all(byte => byte is '0' | '.')
}

// A mask for the values of the digits in the last `count` of eight bytes.
fn last_bytes(count: Int) -> u64 { u64(0x0f0f_0f0f_0f0f_0f0f) <<% (64 - 8 * count) }

// Whether only spaces and tabs come between the line's first `size` bytes and its comment or end.
pub spec fn ends_content(line: [u8], size: Int) -> Bool {
  0 <= size <= outline.content_size(line)
    and every at in size..outline.content_size(line) { line[at] is ' ' | '\t' }
}

// Takes the line as an entry, if it has this shape.
pub inline fn Shape.accept(edit self, line: [u8], ink: u64) -> Bool {
  require line.size == window
  proved require outline.is_ink(line, ink)
  spec before = old self
  claim result == before.matches(line, ink)
  claim if not result { identical(self, before) }
  claim @model == before.model and @slack == before.slack and @ink == before.ink
  claim @queue.is_like(before.queue)
  claim if result {
    are_alike(@quantities(), before.quantities() + [before.queue.quantity_in(line)])
      and are_alike(@costs(), before.costs() + [before.queue.cost_in(line)])
  }

  claim if result {
    not exact.return_adds_money(before.queue.quantity_in(line), before.queue.cost_in(line))
  }

  if ink != @ink or masks.bitmask_x64(k => line[k] -% @model[k] > @slack[k]) != 0 { return false }

  proof takes_money_back(self, line)
  queued = @queued
  @queue.quantities[queued] = line.load_le64(@quantity_at)
  @queue.costs[queued] = line.load_le64(@cost_at)
  proof queues_entry(@queue, before.queue, queued, line)
  if queued + 1 < queue_size {
    @queued = queued + 1
  } else {
    @queued = 0
    @queue.flush(queue_size)
  }

  true
}

// No line is mistaken for an entry. One that matches is the same as the entry, but for the digits
// of its numbers, and has only spaces and tabs from there to its comment or its end. Its comment
// never touches a word.
pub proof fn matches_only_its_like<F: Form>(shape: Shape<F>, entry: [u8], line: [u8], ink: u64) {
  require shape.is_of(entry), outline.is_ink(line, ink), shape.matches(line, ink)
  claim outline.content_size(line) < window and ends_content(line, entry.size)
  claim outline.is_comment_apart(line)
  claim every at, byte in entry {
    line[at] == byte or ('0' <= byte <= '9' and '0' <= line[at] <= '9' and shape.has_number_at(at))
  }

  width_ends_bits(ink)
}

// Returns the entries that were accepted.
pub fn Shape.into_batch(take self) -> Batch<F> {
  claim are_alike([result.total_quantity()], (old self).quantities())
  claim are_alike([result.total_cost()], (old self).costs())

  @queue.flush(@queued)
  @queue.batch
}

simd fn Queue.flush(edit self, count: Int) {
  require 0 <= count <= queue_size
  proved require @can_convert(count)
  claim @is_like(old self)
  claim are_alike(@all_quantities(0), (old self).all_quantities(count))
  claim are_alike(@all_costs(0), (old self).all_costs(count))

  var quantities = [Short(0); queue_size], costs = [Short(0); queue_size]
  @quantity.convert(@quantities, edit quantities)
  @cost.convert(@costs, edit costs)
  prove quantities[..count] == @quantity.all_digits_in(@quantities[..count])
  prove costs[..count] == @cost.all_digits_in(@costs[..count])

  if @keeps_entries {
    @batch.keep(quantities[..count], costs[..count])
  } else {
    @batch.add(quantities[..count], costs[..count])
  }
}

// Closes up each word's point, and then joins its digits.
inline fn Field.convert(self, words: [u64], edit numbers: [Short]) {
  require words.size == queue_size, numbers.size == queue_size
  claim every at in 0..queue_size {
    not @can_convert(words[at]) or numbers[at] == @digits_in(words[at])
  }

  spec var done = 0
  for at in 0..queue_size by 16 {
    invariant done == at and every i in 0..done {
      not @can_convert(words[i]) or numbers[i] == @digits_in(words[i])
    }

    var firsts = [u32(0); 16], lasts = [u32(0); 16]
    for k in 0..16 {
      digits = ((words[at + k] & @before_point) <<% 8) | (words[at + k] & @last_digits)
      firsts[k] = u32.wrap(digits)
      lasts[k] = u32(digits >> 32)
    }

    for k in 0..16 {
      invariant every i in 0..at + k {
        not @can_convert(words[i]) or numbers[i] == @digits_in(words[i])
      }

      proof joins_halves(self, words[at + k])
      numbers[at + k] = join_four(firsts[k]) * 10_000 + join_four(lasts[k])
    }

    spec done += 16
  }
}

// Each product joins neighbors, and leaves the answer in a field of 7 bits, and then of 14.
inline fn join_four(digits: u32) -> u32 {
  claim if are_four_digits(digits) { result == four_joined(digits) } by bits

  twos = ((digits *% (10 * 256 + 1)) >> 8) & 0x007f_007f
  ((twos *% (100 * 65_536 + 1)) >> 16) & 0x3fff
}
