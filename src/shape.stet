// The shape of an entry is its line, apart from its comment and the digits of its numbers. A line
// with the shape of an accepted entry is an entry of the same account, so only its digits are read.
import masks
import ./batch { Batch, Notation }
import ./form { Form, Short }
import ./outline { window }

const queue_size = 32
const whitespace = ascii_set(" \t\n\r\u{c}")

// Each byte of a line may be above the model's by at most its slack. That's 9 for a number's digit,
// anything after the last word, and otherwise 0. Equal ink shows that no more words follow.
pub type Shape<F: Form> {
  model: [u8; window],
  slack: [u8; window],
  ink: u64,
  quantity_at: WordStart,
  cost_at: WordStart,
  queued: QueuePlace = 0,
  queue: Box<Queue<F>>,
}

type QueuePlace = Int where 0 <= it < queue_size

// A number is read as the eight bytes that end with it.
type WordStart = u8 where it <= window - 8

// The numbers wait here until there are enough to convert in vector lanes.
type Queue<F: Form> {
  quantities: [u64; queue_size] = [0; queue_size],
  costs: [u64; queue_size] = [0; queue_size],
  quantity: Field,
  cost: Field,
  keeps_entries: Bool,
  batch: Batch<F>,
}

// Where a number is in a line. The masks pick its digits out of the eight bytes.
type Field {
  start: WordStart = 0,
  notation: Notation = Notation {},
  before_point: u64 = 0,
  last_digits: u64 = 0,
}

// `line` is an entry that has been accepted. It has no shape if its words don't end within a
// window, or a number is longer than eight bytes, without its sign.
pub fn of<F: Form>(line: Str, ink: u64, keeps_entries: Bool) -> Shape<F>? {
  if ink >> 63 != 0 { return none }

  size = ink.bit_width()
  var model = [u8(0); window], slack = [u8(255); window]
  model[..size].copy_from(line.bytes[..size])
  slack[..size].fill(0)

  var quantity = Field {}, cost = Field {}, is_per_unit = false, end: Size = 0, count = 0
  for word in line[..size].words() {
    end = line.skip(end, whitespace) + word.size
    count += 1
    if count == 5 { is_per_unit = word == "at" }
    if count == 3 or count == 6 {
      quantity = cost
      cost = try field_of(word, end)
      for at in end - word.size..end {
        if model[at].is_digit() { (model[at], slack[at]) = ('0', 9) }
      }
    }
  }

  batch = batch.new<F>(quantity.notation, cost.notation, is_per_unit)
  queue = Box.of(Queue { quantity, cost, keeps_entries, batch })
  Shape { model, slack, ink, quantity_at: quantity.start, cost_at: cost.start, queue }
}

fn field_of(number: Str, end: Size) -> Field? {
  size = number.size - Int(number[0] == '-')
  if size > 8 { return none }

  places = (number.cut('.').1 else "").size
  Field {
    start: WordStart(end - 8),
    notation: Notation { is_negative: size < number.size, places },
    before_point: if places == 0 { 0 } else { last_bytes(size) & ~last_bytes(places + 1) },
    last_digits: last_bytes(if places == 0 { size } else { places }),
  }
}

// A mask for the values of the digits in the last `count` of eight bytes.
fn last_bytes(count: Int) -> u64 { u64(0x0f0f_0f0f_0f0f_0f0f) <<% (64 - 8 * count) }

// Takes the line as an entry, if it has this shape.
pub inline fn Shape.accept(edit self, line: [u8], ink: u64) -> Bool {
  require line.size == window

  if ink != @ink or masks.bitmask_x64(k => line[k] -% @model[k] > @slack[k]) != 0 { return false }

  queued = @queued
  @queue.quantities[queued] = line.load_le64(@quantity_at)
  @queue.costs[queued] = line.load_le64(@cost_at)
  if queued + 1 < queue_size {
    @queued = queued + 1
  } else {
    @queued = 0
    @queue.flush(queue_size)
  }

  true
}

// Returns the entries that were accepted.
pub fn Shape.into_batch(take self) -> Batch<F> {
  @queue.flush(@queued)
  @queue.batch
}

simd fn Queue.flush(edit self, count: Int) {
  require 0 <= count <= queue_size

  var quantities = [Short(0); queue_size], costs = [Short(0); queue_size]
  @quantity.convert(@quantities, edit quantities)
  @cost.convert(@costs, edit costs)

  if @keeps_entries {
    @batch.keep(quantities[..count], costs[..count])
  } else {
    @batch.add(quantities[..count], costs[..count])
  }
}

// Closes up each word's point, and then joins its digits.
inline fn Field.convert(self, words: [u64], edit numbers: [Short]) {
  require words.size == queue_size, numbers.size == queue_size

  for at in 0..queue_size by 16 {
    var firsts = [u32(0); 16], lasts = [u32(0); 16]
    for k in 0..16 {
      digits = ((words[at + k] & @before_point) <<% 8) | (words[at + k] & @last_digits)
      firsts[k] = u32.wrap(digits)
      lasts[k] = u32(digits >> 32)
    }

    for k in 0..16 {
      numbers[at + k] = join_four(firsts[k]) * 10_000 + join_four(lasts[k])
    }
  }
}

// Each product joins neighbors, and leaves the answer in a field of 7 bits, and then of 14.
inline fn join_four(digits: u32) -> u32 {
  twos = ((digits *% (10 * 256 + 1)) >> 8) & 0x007f_007f
  ((twos *% (100 * 65_536 + 1)) >> 16) & 0x3fff
}
