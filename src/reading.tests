import random
import system { FakeDisk }
import ./figures
import ./ledger_checks { check_as_plain, lengthened, printed }
import ./made_up
import ./wide { Wide }

with Fs, Disk, FileInfo, FileControl = FakeDisk.new()

fn sales_in_chunks(text: Str) -> Text {
  io.save("ledger", text)
  file = io.open("ledger")
  figures.of(read_in_chunks<Wide>(file)).sales.text(0) catch _ { "refused" }
}

// A comment that leaves `room` bytes of the first chunk.
fn filler(room: Int) -> Text { "#{"-".repeat(chunk_size - room - 2)}\n" }

test "a line is read once and whole, wherever a chunk ends" {
  set_time_limit(120s)
  entries = "sale corn 12\nsale corn 34{each("", "\n", " # é")}"
  for room in 0..=entries.size + 1 { expect sales_in_chunks(filler(room) + entries) == "46" }
}

test "a byte-order mark is passed over only at the start of the file" {
  marked = "{plain.byte_order_mark}sale corn 12\n"
  expect sales_in_chunks(marked + filler(0)) == "12"
  expect sales_in_chunks(filler(each(0, 1, 3, 20)) + marked) == "refused"
}

test "a long ledger has the plain report" (seed: u64) {
  var rng = random.new(seed)
  check_as_plain(lengthened(made_up.ledger(edit rng, max_copies: 80)))
}

test "a long ledger that's damaged has the plain report or problem" (seed: u64, new_byte: u8) {
  var rng = random.new(seed)
  var bytes = lengthened(made_up.ledger(edit rng, max_copies: 20)).into_bytes()
  bytes[min_quick_size + rng.below(bytes.size - min_quick_size)] = new_byte
  check_as_plain(bytes.utf8_lossy())
}

test "the order of a long ledger decides whether its running total fits" {
  huge = "9".repeat(35)
  halves = "sale corn 0.5\n".repeat(3)
  check_as_plain(lengthened("sale corn {huge}\n{halves}sale corn -{huge}"))
  check_as_plain(lengthened("sale corn {huge}\nsale corn -{huge}\n{halves}"))
}

test "zeros at the end of a number take up no room in a long ledger" {
  text = lengthened("{"sale corn 1.000\n".repeat(3)}sale corn 1{"0".repeat(34)}")
  expect printed<Wide>(text).contains("1{"0".repeat(33)}3.00")
}

test "a long ledger names the line that has no member" {
  text = lengthened("member Ana 1\n{"sale corn 5\ndelivery Ana 5\n".repeat(9)}advance Anna 5")
  expect printed<Wide>(text) fails Problem { line_number: 21, .. }
}
