import random
import ./limbs { Limbs }
import ./made_up
import ./plain_report
import ./wide { Wide }

fn check_as_plain(text: Str) {
  wanted = plain_report.of<Wide>(text) catch problem { "{problem}" }
  expect (of<Wide>(text).utf8_lossy() catch problem { "{problem}" }) == wanted
  expect (of<Limbs>(text).utf8_lossy() catch problem { "{problem}" }) == wanted
}

test "a made-up ledger has the plain report" (seed: u64) {
  var rng = random.new(seed)
  for _ in 0..5 { check_as_plain(made_up.ledger(edit rng)) }
}
