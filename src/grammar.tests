import random
import ./ledger_checks { check_with_model, lengthened, problem_in, words_printed }
import ./made_up
import ./model_ledger
import ./wide { Wide }

test "every kind of line is read" {
  ledger = parse<Wide>("""
    # Harvest
    member Ana 2.5
    sale corn 1200.5 bu at 4.3275  # to the mill

    bill feed 412.80
    split dividend 500
    scale 4
    """)

  expect ledger.scale == 4
  expect ledger.members == [Member { name: "Ana", shares: amount.parse<Wide>("2.5") }]
  expect ledger.splits == [Split.new(6, "dividend", amount.parse<Wide>("500"))]
  expect ledger.accounts[0].entries[0].quantity.text(0) == "1200.5"
  expect ledger.accounts[0].entries[0].cost == :per_unit(amount.parse<Wide>("4.3275"))
  expect ledger.accounts[1].entries[0].cost == :in_all(amount.parse<Wide>("412.8"))
}

test "the reserve is 0 unless it's set, and may be anything from 0 to 100" {
  expect parse<Wide>("").reserve.amount.is_zero()

  word = each("0", "-0", "12.5", "100", "100.000", "99.{"9".repeat(34)}", "0.{"0".repeat(34)}1")
  expect parse<Wide>("reserve {word}").reserve.amount == amount.parse<Wide>(word)
}

test "a reserve that breaks the rules is named" {
  word = each("-0.01", "100.01", "101", "100.{"0".repeat(32)}1", "9".repeat(36))
  expect problem_in("\nreserve {word}") == "2: the reserve must be from 0 to 100"
  expect problem_in("reserve 10%") == "1: 10% isn't a number such as 1200.5 or -4.3275"
  expect problem_in(each("reserve", "reserve 10 %")) == "1: expected `reserve PERCENT`"
  expect problem_in("reserve 0\nreserve 0") == "2: the reserve is already set"
}

test "there's no minimum unless it's set, and it may be anything from 0 up" {
  expect parse<Wide>("").minimum is none

  word = each("0", "-0", "10", "10.005", "9".repeat(36))
  expect parse<Wide>("\nminimum {word}").minimum is some(found)
    and (found.line_number, found.amount) == (2, amount.parse<Wide>(word))
}

test "a minimum that breaks the rules is named" {
  expect problem_in("\nminimum {each("-10", "-0.001")}") == "2: the minimum must be 0 or more"
  expect problem_in("minimum $10") == "1: $10 isn't a number such as 1200.5 or -4.3275"
  expect problem_in(each("minimum", "minimum Ana 10")) == "1: expected `minimum AMOUNT`"
  expect problem_in("minimum 0\nminimum 0") == "2: the minimum is already set"
}

test "a delivery or an advance that breaks the rules is named" {
  expect problem_in(each("delivery", "delivery Ana", "delivery Ana 5 bu by 2"))
    .starts_with("1: expected `delivery MEMBER` and then")
  expect problem_in("delivery Ana -1 bu {each("for 4", "at -4")}")
    .starts_with("1: a quantity below 0 can't add money")
  expect problem_in(each("advance Ana", "advance Ana 5 bu at 2"))
    == "1: expected `advance MEMBER AMOUNT`"
  expect problem_in("advance Ana 1,200") == "1: 1,200 isn't a number such as 1200.5 or -4.3275"
}

test "a file from Windows is read" {
  expect problem_in("\u{feff}scale 2\r\nsale\tcorn\t5\r\n") == "none"
}

test "a line that can't be read is named" {
  expect problem_in("\n\nsold corn 5")
    == "3: expected scale, member, sale, bill, split, delivery, advance, reserve or minimum"
  expect problem_in("sale corn 1,200") == "1: 1,200 isn't a number such as 1200.5 or -4.3275"
  expect problem_in("bill feed {"1".repeat(37)}") == "1: {"1".repeat(37)} needs more than 36 digits"
  expect problem_in("sale corn 1 200").starts_with("1: expected `sale ITEM` and then")
  expect problem_in("bill fuel 5 L by 2").starts_with("1: expected `bill ITEM` and then")
  expect problem_in("scale") == "1: expected `scale PLACES`"
  expect problem_in("scale 36") == "1: the scale must be a whole number from 0 to 35"
  expect problem_in("scale 2\nscale {each("2", "36", "x")}") == "2: the scale is already set"
  expect problem_in("member Ana Ruiz 1") == "1: expected `member NAME SHARES`"
  expect problem_in("member Ana {each("0", "-1")}") == "1: shares must be more than 0"
  expect problem_in("member Ana 1\nmember ANA 2") == "2: ANA is already a member"
  expect problem_in("split 500") == "1: expected `split NAME AMOUNT`"
  expect problem_in("sale corn 5\nsplit bonus 5") == "2: there are no members to split among"
}

// Unicode's mandatory breaks, each of which some editor shows as the end of a line.
const line_breaks: List<Text> = [
  "\n",
  "\r\n",
  "\r",
  "\u{b}",
  "\u{c}",
  "\u{85}",
  "\u{2028}",
  "\u{2029}",
]

test "however a line ends, the next one is read or the ledger is refused" (seed: u64) {
  var rng = random.new(seed)
  lines = made_up.ledger(edit rng, max_copies: 6, has_odd_names: false).split('\n').list()
  at = rng.below(lines.size)
  before = "{lines[..=at].join("\n")}{["", "#", " #", " # payé"][rng.below(4)]}"
  after = "{lines[rng.below(lines.size)]}\n{lines[at + 1..].join("\n")}"
  wanted = words_printed<Wide>("{before}\n{after}")
  for ending in line_breaks {
    text = "{before}{ending}{after}"
    found = words_printed<Wide>(text)
    expect found == wanted or (found is none and not ending.ends_with("\n"))
    expect words_printed<Wide>(lengthened(text)) == found
  }
}

// The line comes after the whole one, so that an entry's shape is known.
test "wherever a # is put, it starts a comment or the ledger is refused" (seed: u64) {
  var rng = random.new(seed)
  text = made_up.ledger(edit rng, max_copies: 2, has_odd_names: false)
  lines = text.split('\n').list()
  line = lines[rng.below(lines.size)].cut('#').0
  for at in 0..=line.size { check_with_model("{text}\n{line[..at]}#{line[at..]}\n") }
}

test "a # may follow only what separates words, on any kind of line" {
  set_time_limit(120s)
  line = each("", "scale 2", "member Ben 1", "split bonus 5", "sale corn 5", "bill hay 2 t at 5")
  known = "member Ana 1\nsale corn 5\nsale corn 5\r\nsale corn 5\u{c}\nbill hay 2 t at 5\n"
  check_with_model("{known}{line}#\n")
  for byte in 0..128 { check_with_model("{known}{line}{Char(u8(byte))}# at 2\n") }
  for blank in "\u{85}\u{a0}\u{2003}\u{200b}\u{feff}".chars {
    check_with_model("{known}{line}{blank}# at 2\n")
  }
}

// The second line may have the shape of the first, with a 0 in either that isn't in the other.
test "any two mixes of signs are read or refused as the model says" {
  set_time_limit(120s)
  (side, word) = (each("sale", "bill", "delivery"), each("at", "for"))
  numbers = ["-0.5", "-0.0", "0.0", "2.0"]
  lines = numbers.flat_map(count => numbers.map(cost => "{side} corn {count} bu {word} {cost}\n"))
  for first in lines {
    for second in lines { check_with_model("{first}{second}member corn 1") }
  }
}

test "no digit of a return that has a 0 can be changed so that it adds money" (seed: u64) {
  var rng = random.new(seed)
  var numbers = List.filled_by(2, _ => made_up.number(edit rng, 4))
  edit zero = numbers[rng.below(2)]
  for digit in ["1", "4", "5", "7", "9"] { zero = zero.replace(digit, "0") }

  line = "sale corn -{numbers[0]} bu {["for ", "at -"][rng.below(2)]}{numbers[1]}\n"
  for at, byte in line.bytes {
    if byte.is_digit() {
      check_with_model("{line}{line[..at]}{rng.below(10)}{line[at + 1..]}")
    }
  }
}

// The line comes after one with a real unit of the same length, so that a like shape is known.
test "any short word is taken for a unit or refused as the model says" {
  set_time_limit(120s)
  (side, word) = (each("sale", "bill", "delivery"), each("at", "for"))
  var units: List<Text> = [""]
  for size in 1..=3 {
    units = units.flat_map(unit => "09.,-+/:x".chars.map(next => "{unit}{next}"))
    known = "member corn 1\n{side} corn 5 {"m".repeat(size)} {word} 4\n"
    for unit in units { check_with_model("{known}{side} corn 7 {unit} {word} 4") }
  }
}

// This doesn't use the model's rule.
test "a stray space in a quantity never gets an entry accepted" (seed: u64) {
  var rng = random.new(seed)
  quantity = "{rng.below(10.pow(rng.below(13))).with_commas()}.{rng.below(1000)}"
  for written in [quantity, quantity.replace(",", "")] {
    for at in 1..written.size {
      for side in ["sale", "bill", "delivery"] {
        text = "member corn 1\n{side} corn {written[..at]} {written[at..]} at 4"
        expect words_printed<Wide>(text) is none
      }
    }
  }
}

// The headings are counted in what's printed, and not by the model's rule.
test "only one table is the net's, whatever a split is named" {
  set_time_limit(120s)
  name = "{each("n", "N", "an")}{each("e", "E", "é")}{each("t", "T", "", "ts")}"
  text = "member Ana 1\nsale corn 100\nsplit {name} 30"
  check_with_model(text)
  if words_printed<Wide>(text) is some(found) {
    expect found.lower_ascii().count("split of net shares") == 1
  }
}

// "at" and "for" also serve as names, and as words that aren't numbers.
test "a line of any few words is read or refused as the model says" {
  set_time_limit(120s)
  first = each(
    "scale",
    "member",
    "split",
    "sale",
    "bill",
    "Sale",
    "reserve",
    "delivery",
    "advance",
    "minimum",
  )
  var lines: List<Text> = [first]
  for _ in 0..=7 {
    for line in lines {
      text = "member Ana 1\nmember at 1\n{line}"
      expect words_printed<Wide>(text) == model_ledger.report(text)
    }

    lines = lines.flat_map(line => ["2", "at", "for"].map(word => "{line} {word}"))
  }
}
