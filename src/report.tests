import random
import ./limbs { Limbs }
import ./made_up
import ./plain_report
import ./wide { Wide }

fn check_as_plain(text: Str) {
  wanted = plain_report.of<Wide>(text) catch problem { "{problem}" }
  expect (printed<Wide>(text).flatten().utf8_lossy() catch problem { "{problem}" }) == wanted
  expect (printed<Limbs>(text).flatten().utf8_lossy() catch problem { "{problem}" }) == wanted
}

test "a made-up ledger has the plain report" (seed: u64) {
  var rng = random.new(seed)
  for _ in 0..5 { check_as_plain(made_up.ledger(edit rng)) }
}

// A comment makes any ledger long enough to be read quickly.
fn lengthened(text: Str) -> Text { "#{"-".repeat(min_quick_size)}\n{text}" }

test "a long ledger has the plain report" (seed: u64) {
  var rng = random.new(seed)
  check_as_plain(lengthened(made_up.ledger(edit rng, max_copies: 80)))
}

test "a long ledger that's damaged has the plain report or problem" (seed: u64, new_byte: u8) {
  var rng = random.new(seed)
  var bytes = lengthened(made_up.ledger(edit rng, max_copies: 20)).into_bytes()
  bytes[min_quick_size + rng.below(bytes.size - min_quick_size)] = new_byte
  check_as_plain(bytes.utf8_lossy())
}

test "the order of a long ledger decides whether its running total fits" {
  huge = "9".repeat(35)
  halves = "sale corn 0.5\n".repeat(3)
  check_as_plain(lengthened("sale corn {huge}\n{halves}sale corn -{huge}"))
  check_as_plain(lengthened("sale corn {huge}\nsale corn -{huge}\n{halves}"))
}

test "zeros at the end of a number take up no room in a long ledger" {
  text = lengthened("{"sale corn 1.000\n".repeat(3)}sale corn 1{"0".repeat(34)}")
  expect printed<Wide>(text).flatten().contains("1{"0".repeat(33)}3.00")
}
