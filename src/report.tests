import random
import ./ledger_checks { check_as_plain, check_with_model, lengthened, printed, words_printed }
import ./made_up
import ./wide { Wide }

test "a made-up ledger has the plain report" (seed: u64) {
  var rng = random.new(seed)
  for _ in 0..5 { check_as_plain(made_up.ledger(edit rng)) }
}

test "deliveries, advances and a reserve change nothing in the report, however large" {
  huge = "9".repeat(36)
  text = "member Ana 1\nsale corn 5\n"
  more = "delivery Ana {huge} bu at {huge}\nadvance Ana {huge}\nadvance Ana 0.001\nreserve 50\n"
  expect printed<Wide>(each(text + more, lengthened(more + text))) == printed<Wide>(text)
}

test "a minimum changes nothing in the report, however large or fine" {
  text = "member Ana 1\nmember Ben 99\nsale corn 100\nsplit bonus 5\n"
  more = "minimum {each("10", "0.001", "9".repeat(36))}\n"
  expect printed<Wide>(each(text + more, lengthened(more + text))) == printed<Wide>(text)
}

test "a made-up ledger has the model's report, or both refuse it" (seed: u64) {
  var rng = random.new(seed)
  check_with_model(made_up.ledger(edit rng, max_copies: 6, has_odd_names: false))
}

test "entries share a row only if they're spelled the same" {
  names = ["a b", "a B", "A b", "ab c", "a bc", "b a", "a1 b", "a2 b", "a b1", "a b2"]
  var text = "sale ab 1\nsale a 2\nbill a 3 b at 4\n"
  for at, name in names { text.add("sale {name.replace(" ", " {at} ")} at 2\n") }
  check_with_model(text.repeat(3))
  expect words_printed<Wide>(text)?.lines().size == 19
}

test "a ledger near the limit is accepted or refused as the model says" (seed: u64) {
  var rng = random.new(seed)
  numbers: List<Text> = [
    "9".repeat(36),
    "9".repeat(35),
    "5{"0".repeat(33)}",
    "0.{"0".repeat(17)}1",
    "0.5",
    "1.00",
    "3",
    "0",
  ]

  var text = "scale {rng.below(3)}\n{"member Ana 1\nmember Ben 2\n".repeat(rng.below(2))}"
  for _ in 0..=rng.below(4) {
    picked = List.filled_by(2, _ => "{["", "-"][rng.below(2)]}{numbers[rng.below(numbers.size)]}")
    word = ["", "at", "for"][rng.below(3)]
    cost = if word == "" { picked[1] } else { made_up.priced(picked[0], "bu", word, picked[1]) }
    text.add("{["sale", "bill"][rng.below(2)]} item{rng.below(2)} {cost}\n")
  }

  check_with_model(text)
}
