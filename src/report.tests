import random
import ./ledger_checks { check_as_plain, check_with_model, lengthened, printed, words_printed }
import ./made_up
import ./model_ledger
import ./wide { Wide }

test "a made-up ledger has the plain report" (seed: u64) {
  var rng = random.new(seed)
  for _ in 0..5 { check_as_plain(made_up.ledger(edit rng)) }
}

test "deliveries, advances and a reserve change nothing in the report, however large" {
  huge = "9".repeat(36)
  text = "member Ana 1\nsale corn 5\n"
  more = "delivery Ana {huge} bu at {huge}\nadvance Ana {huge}\nadvance Ana 0.001\nreserve 50\n"
  expect printed<Wide>(each(text + more, lengthened(more + text))) == printed<Wide>(text)
}

test "a minimum changes nothing in the report, however large or fine" {
  text = "member Ana 1\nmember Ben 99\nsale corn 100\nsplit bonus 5\n"
  more = "minimum {each("10", "0.001", "9".repeat(36))}\n"
  expect printed<Wide>(each(text + more, lengthened(more + text))) == printed<Wide>(text)
}

// Unicode's mandatory breaks, each of which some editor shows as the end of a line.
const line_breaks: List<Text> = [
  "\n",
  "\r\n",
  "\r",
  "\u{b}",
  "\u{c}",
  "\u{85}",
  "\u{2028}",
  "\u{2029}",
]

test "however a line ends, the next one is read or the ledger is refused" (seed: u64) {
  var rng = random.new(seed)
  lines = made_up.ledger(edit rng, max_copies: 6, has_odd_names: false).split('\n').list()
  at = rng.below(lines.size)
  before = "{lines[..=at].join("\n")}{["", "#", " #", " # payé"][rng.below(4)]}"
  after = "{lines[rng.below(lines.size)]}\n{lines[at + 1..].join("\n")}"
  wanted = words_printed<Wide>("{before}\n{after}")
  for ending in line_breaks {
    text = "{before}{ending}{after}"
    found = words_printed<Wide>(text)
    expect found == wanted or (found is none and not ending.ends_with("\n"))
    expect words_printed<Wide>(lengthened(text)) == found
  }
}

test "a made-up ledger has the model's report, or both refuse it" (seed: u64) {
  var rng = random.new(seed)
  check_with_model(made_up.ledger(edit rng, max_copies: 6, has_odd_names: false))
}

// The line comes after the whole one, so that an entry's shape is known.
test "wherever a # is put, it starts a comment or the ledger is refused" (seed: u64) {
  var rng = random.new(seed)
  text = made_up.ledger(edit rng, max_copies: 2, has_odd_names: false)
  lines = text.split('\n').list()
  line = lines[rng.below(lines.size)].cut('#').0
  for at in 0..=line.size { check_with_model("{text}\n{line[..at]}#{line[at..]}\n") }
}

test "a # may follow only what separates words, on any kind of line" {
  set_time_limit(120s)
  line = each("", "scale 2", "member Ben 1", "split bonus 5", "sale corn 5", "bill hay 2 t at 5")
  known = "member Ana 1\nsale corn 5\nsale corn 5\r\nsale corn 5\u{c}\nbill hay 2 t at 5\n"
  check_with_model("{known}{line}#\n")
  for byte in 0..128 { check_with_model("{known}{line}{Char(u8(byte))}# at 2\n") }
  for blank in "\u{85}\u{a0}\u{2003}\u{200b}\u{feff}".chars {
    check_with_model("{known}{line}{blank}# at 2\n")
  }
}

// The second line may have the shape of the first, with a 0 in either that isn't in the other.
test "any two mixes of signs are read or refused as the model says" {
  set_time_limit(120s)
  (side, word) = (each("sale", "bill", "delivery"), each("at", "for"))
  numbers = ["-0.5", "-0.0", "0.0", "2.0"]
  lines = numbers.flat_map(count => numbers.map(cost => "{side} corn {count} bu {word} {cost}\n"))
  for first in lines {
    for second in lines { check_with_model("{first}{second}member corn 1") }
  }
}

test "no digit of a return that has a 0 can be changed so that it adds money" (seed: u64) {
  var rng = random.new(seed)
  var numbers = List.filled_by(2, _ => made_up.number(edit rng, 4))
  edit zero = numbers[rng.below(2)]
  for digit in ["1", "4", "5", "7", "9"] { zero = zero.replace(digit, "0") }

  line = "sale corn -{numbers[0]} bu {["for ", "at -"][rng.below(2)]}{numbers[1]}\n"
  for at, byte in line.bytes {
    if byte.is_digit() {
      check_with_model("{line}{line[..at]}{rng.below(10)}{line[at + 1..]}")
    }
  }
}

// The line comes after one with a real unit of the same length, so that a like shape is known.
test "any short word is taken for a unit or refused as the model says" {
  set_time_limit(120s)
  (side, word) = (each("sale", "bill", "delivery"), each("at", "for"))
  var units: List<Text> = [""]
  for size in 1..=3 {
    units = units.flat_map(unit => "09.,-+/:x".chars.map(next => "{unit}{next}"))
    known = "member corn 1\n{side} corn 5 {"m".repeat(size)} {word} 4\n"
    for unit in units { check_with_model("{known}{side} corn 7 {unit} {word} 4") }
  }
}

// This doesn't use the model's rule.
test "a stray space in a quantity never gets an entry accepted" (seed: u64) {
  var rng = random.new(seed)
  quantity = "{rng.below(10.pow(rng.below(13))).with_commas()}.{rng.below(1000)}"
  for written in [quantity, quantity.replace(",", "")] {
    for at in 1..written.size {
      for side in ["sale", "bill", "delivery"] {
        text = "member corn 1\n{side} corn {written[..at]} {written[at..]} at 4"
        expect words_printed<Wide>(text) is none
      }
    }
  }
}

// The headings are counted in what's printed, and not by the model's rule.
test "only one table is the net's, whatever a split is named" {
  set_time_limit(120s)
  name = "{each("n", "N", "an")}{each("e", "E", "é")}{each("t", "T", "", "ts")}"
  text = "member Ana 1\nsale corn 100\nsplit {name} 30"
  check_with_model(text)
  if words_printed<Wide>(text) is some(found) {
    expect found.lower_ascii().count("split of net shares") == 1
  }
}

test "entries share a row only if they're spelled the same" {
  names = ["a b", "a B", "A b", "ab c", "a bc", "b a", "a1 b", "a2 b", "a b1", "a b2"]
  var text = "sale ab 1\nsale a 2\nbill a 3 b at 4\n"
  for at, name in names { text.add("sale {name.replace(" ", " {at} ")} at 2\n") }
  check_with_model(text.repeat(3))
  expect words_printed<Wide>(text)?.lines().size == 19
}

// "at" and "for" also serve as names, and as words that aren't numbers.
test "a line of any few words is read or refused as the model says" {
  set_time_limit(120s)
  first = each(
    "scale",
    "member",
    "split",
    "sale",
    "bill",
    "Sale",
    "reserve",
    "delivery",
    "advance",
    "minimum",
  )
  var lines: List<Text> = [first]
  for _ in 0..=7 {
    for line in lines {
      text = "member Ana 1\nmember at 1\n{line}"
      expect words_printed<Wide>(text) == model_ledger.report(text)
    }

    lines = lines.flat_map(line => ["2", "at", "for"].map(word => "{line} {word}"))
  }
}

test "a ledger near the limit is accepted or refused as the model says" (seed: u64) {
  var rng = random.new(seed)
  numbers: List<Text> = [
    "9".repeat(36),
    "9".repeat(35),
    "5{"0".repeat(33)}",
    "0.{"0".repeat(17)}1",
    "0.5",
    "1.00",
    "3",
    "0",
  ]

  var text = "scale {rng.below(3)}\n{"member Ana 1\nmember Ben 2\n".repeat(rng.below(2))}"
  for _ in 0..=rng.below(4) {
    picked = List.filled_by(2, _ => "{["", "-"][rng.below(2)]}{numbers[rng.below(numbers.size)]}")
    word = ["", "at", "for"][rng.below(3)]
    cost = if word == "" { picked[1] } else { made_up.priced(picked[0], "bu", word, picked[1]) }
    text.add("{["sale", "bill"][rng.below(2)]} item{rng.below(2)} {cost}\n")
  }

  check_with_model(text)
}
