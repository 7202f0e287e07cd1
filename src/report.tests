import random
import ./ledger_checks { check_as_plain, check_with_model, lengthened, printed, words_printed }
import ./made_up
import ./model
import ./model_ledger
import ./reading { min_quick_size }
import ./wide { Wide }

test "a made-up ledger has the plain report" (seed: u64) {
  var rng = random.new(seed)
  for _ in 0..5 { check_as_plain(made_up.ledger(edit rng)) }
}

test "a long ledger has the plain report" (seed: u64) {
  var rng = random.new(seed)
  check_as_plain(lengthened(made_up.ledger(edit rng, max_copies: 80)))
}

test "a long ledger that's damaged has the plain report or problem" (seed: u64, new_byte: u8) {
  var rng = random.new(seed)
  var bytes = lengthened(made_up.ledger(edit rng, max_copies: 20)).into_bytes()
  bytes[min_quick_size + rng.below(bytes.size - min_quick_size)] = new_byte
  check_as_plain(bytes.utf8_lossy())
}

test "the order of a long ledger decides whether its running total fits" {
  huge = "9".repeat(35)
  halves = "sale corn 0.5\n".repeat(3)
  check_as_plain(lengthened("sale corn {huge}\n{halves}sale corn -{huge}"))
  check_as_plain(lengthened("sale corn {huge}\nsale corn -{huge}\n{halves}"))
}

test "zeros at the end of a number take up no room in a long ledger" {
  text = lengthened("{"sale corn 1.000\n".repeat(3)}sale corn 1{"0".repeat(34)}")
  expect printed<Wide>(text).contains("1{"0".repeat(33)}3.00")
}

test "deliveries, advances and a reserve change nothing in the report, however large" {
  huge = "9".repeat(36)
  text = "member Ana 1\nsale corn 5\n"
  more = "delivery Ana {huge} bu at {huge}\nadvance Ana {huge}\nadvance Ana 0.001\nreserve 50\n"
  expect printed<Wide>(each(text + more, lengthened(more + text))) == printed<Wide>(text)
}

test "a minimum changes nothing in the report, however large or fine" {
  text = "member Ana 1\nmember Ben 99\nsale corn 100\nsplit bonus 5\n"
  more = "minimum {each("10", "0.001", "9".repeat(36))}\n"
  expect printed<Wide>(each(text + more, lengthened(more + text))) == printed<Wide>(text)
}

test "a long ledger names the line that has no member" {
  text = lengthened("member Ana 1\n{"sale corn 5\ndelivery Ana 5\n".repeat(9)}advance Anna 5")
  expect printed<Wide>(text) fails ledger.Problem { line_number: 21, .. }
}

// Unicode's mandatory breaks, each of which some editor shows as the end of a line.
const line_breaks: List<Text> = [
  "\n",
  "\r\n",
  "\r",
  "\u{b}",
  "\u{c}",
  "\u{85}",
  "\u{2028}",
  "\u{2029}",
]

test "however a line ends, the next one is read or the ledger is refused" (seed: u64) {
  var rng = random.new(seed)
  lines = made_up.ledger(edit rng, max_copies: 6, has_odd_names: false).split('\n').list()
  at = rng.below(lines.size)
  before = "{lines[..=at].join("\n")}{["", "#", " #", " # payé"][rng.below(4)]}"
  after = "{lines[rng.below(lines.size)]}\n{lines[at + 1..].join("\n")}"
  wanted = words_printed<Wide>("{before}\n{after}")
  for ending in line_breaks {
    text = "{before}{ending}{after}"
    found = words_printed<Wide>(text)
    expect found == wanted or (found is none and not ending.ends_with("\n"))
    expect words_printed<Wide>(lengthened(text)) == found
  }
}

test "a made-up ledger has the model's report, or both refuse it" (seed: u64) {
  var rng = random.new(seed)
  check_with_model(made_up.ledger(edit rng, max_copies: 6, has_odd_names: false))
}

// The line comes after the whole one, so that an entry's shape is known.
test "wherever a # is put, it starts a comment or the ledger is refused" (seed: u64) {
  var rng = random.new(seed)
  text = made_up.ledger(edit rng, max_copies: 2, has_odd_names: false)
  lines = text.split('\n').list()
  line = lines[rng.below(lines.size)].cut('#').0
  for at in 0..=line.size { check_with_model("{text}\n{line[..at]}#{line[at..]}\n") }
}

test "a # may follow only what separates words, on any kind of line" {
  set_time_limit(120s)
  line = each("", "scale 2", "member Ben 1", "split bonus 5", "sale corn 5", "bill hay 2 t at 5")
  known = "member Ana 1\nsale corn 5\nsale corn 5\r\nsale corn 5\u{c}\nbill hay 2 t at 5\n"
  check_with_model("{known}{line}#\n")
  for byte in 0..128 { check_with_model("{known}{line}{Char(u8(byte))}# at 2\n") }
  for blank in "\u{85}\u{a0}\u{2003}\u{200b}\u{feff}".chars {
    check_with_model("{known}{line}{blank}# at 2\n")
  }
}

// The second line may have the shape of the first, with a 0 in either that isn't in the other.
test "any two mixes of signs are read or refused as the model says" {
  set_time_limit(120s)
  (side, word) = (each("sale", "bill", "delivery"), each("at", "for"))
  numbers = ["-0.5", "-0.0", "0.0", "2.0"]
  lines = numbers.flat_map(count => numbers.map(cost => "{side} corn {count} bu {word} {cost}\n"))
  for first in lines {
    for second in lines { check_with_model("{first}{second}member corn 1") }
  }
}

test "no digit of a return that has a 0 can be changed so that it adds money" (seed: u64) {
  var rng = random.new(seed)
  var numbers = List.filled_by(2, _ => made_up.number(edit rng, 4))
  edit zero = numbers[rng.below(2)]
  for digit in ["1", "4", "5", "7", "9"] { zero = zero.replace(digit, "0") }

  line = "sale corn -{numbers[0]} bu {["for ", "at -"][rng.below(2)]}{numbers[1]}\n"
  for at, byte in line.bytes {
    if byte.is_digit() {
      check_with_model("{line}{line[..at]}{rng.below(10)}{line[at + 1..]}")
    }
  }
}

// The line comes after one with a real unit of the same length, so that a like shape is known.
test "any short word is taken for a unit or refused as the model says" {
  set_time_limit(120s)
  (side, word) = (each("sale", "bill", "delivery"), each("at", "for"))
  var units: List<Text> = [""]
  for size in 1..=3 {
    units = units.flat_map(unit => "09.,-+/:x".chars.map(next => "{unit}{next}"))
    known = "member corn 1\n{side} corn 5 {"m".repeat(size)} {word} 4\n"
    for unit in units { check_with_model("{known}{side} corn 7 {unit} {word} 4") }
  }
}

// This doesn't use the model's rule.
test "a stray space in a quantity never gets an entry accepted" (seed: u64) {
  var rng = random.new(seed)
  quantity = "{rng.below(10.pow(rng.below(13))).with_commas()}.{rng.below(1000)}"
  for written in [quantity, quantity.replace(",", "")] {
    for at in 1..written.size {
      for side in ["sale", "bill", "delivery"] {
        text = "member corn 1\n{side} corn {written[..at]} {written[at..]} at 4"
        expect words_printed<Wide>(text) is none
      }
    }
  }
}

// The headings are counted in what's printed, and not by the model's rule.
test "only one table is the net's, whatever a split is named" {
  set_time_limit(120s)
  name = "{each("n", "N", "an")}{each("e", "E", "é")}{each("t", "T", "", "ts")}"
  text = "member Ana 1\nsale corn 100\nsplit {name} 30"
  check_with_model(text)
  if words_printed<Wide>(text) is some(found) {
    expect found.lower_ascii().count("split of net shares") == 1
  }
}

test "entries share a row only if they're spelled the same" {
  names = ["a b", "a B", "A b", "ab c", "a bc", "b a", "a1 b", "a2 b", "a b1", "a b2"]
  var text = "sale ab 1\nsale a 2\nbill a 3 b at 4\n"
  for at, name in names { text.add("sale {name.replace(" ", " {at} ")} at 2\n") }
  check_with_model(text.repeat(3))
  expect words_printed<Wide>(text)?.lines().size == 19
}

// "at" and "for" also serve as names, and as words that aren't numbers.
test "a line of any few words is read or refused as the model says" {
  set_time_limit(120s)
  first = each(
    "scale",
    "member",
    "split",
    "sale",
    "bill",
    "Sale",
    "reserve",
    "delivery",
    "advance",
    "minimum",
  )
  var lines: List<Text> = [first]
  for _ in 0..=7 {
    for line in lines {
      text = "member Ana 1\nmember at 1\n{line}"
      expect words_printed<Wide>(text) == model_ledger.report(text)
    }

    lines = lines.flat_map(line => ["2", "at", "for"].map(word => "{line} {word}"))
  }
}

test "a ledger near the limit is accepted or refused as the model says" (seed: u64) {
  var rng = random.new(seed)
  numbers: List<Text> = [
    "9".repeat(36),
    "9".repeat(35),
    "5{"0".repeat(33)}",
    "0.{"0".repeat(17)}1",
    "0.5",
    "1.00",
    "3",
    "0",
  ]

  var text = "scale {rng.below(3)}\n{"member Ana 1\nmember Ben 2\n".repeat(rng.below(2))}"
  for _ in 0..=rng.below(4) {
    picked = List.filled_by(2, _ => "{["", "-"][rng.below(2)]}{numbers[rng.below(numbers.size)]}")
    word = ["", "at", "for"][rng.below(3)]
    cost = if word == "" { picked[1] } else { made_up.priced(picked[0], "bu", word, picked[1]) }
    text.add("{["sale", "bill"][rng.below(2)]} item{rng.below(2)} {cost}\n")
  }

  check_with_model(text)
}

test "a made-up ledger has the model's payout, or both refuse it" (seed: u64) {
  var rng = random.new(seed)
  for _ in 0..3 { check_with_model(made_up.year(edit rng), :payout) }
  check_with_model(made_up.ledger(edit rng, max_copies: 6, has_odd_names: false), :payout)
}

test "a made-up ledger with a minimum has the model's payout, or both refuse it" (seed: u64) {
  var rng = random.new(seed)
  for _ in 0..3 {
    check_with_model(made_up.year_with_minimum(edit rng), :payout)
  }

  check_with_model("minimum {made_up.number(edit rng, 2)}\n{made_up.year(edit rng)}", :payout)
  check_with_model("{made_up.year(edit rng)}\nminimum {rng.below(10.pow(rng.below(9)))}", :payout)
}

test "a made-up minimum often leaves some members out, and not all" {
  var rng = random.new(1)
  years = List.filled_by(100, _ => made_up.year_with_minimum(edit rng))
  changed = years.filter(text => {
    words_printed<Wide>(text, :payout) is some(found)
      and found != words_printed<Wide>(text.replace("minimum", "#"), :payout)
  })

  expect changed.size > 30
}

test "most made-up years can be paid out" {
  var rng = random.new(1)
  years = List.filled_by(100, _ => made_up.year(edit rng))
  expect years.count(text => words_printed<Wide>(text, :payout) is not none) > 60
}

test "a payout near the limit is accepted or refused as the model says" (seed: u64) {
  var rng = random.new(seed)
  starts = [
    "sale corn", "split bonus", "advance Ana", "advance Ben", "delivery Ana", "delivery Ben",
  ]
  for _ in 0..10 {
    scale = [0, 1, 2, 34, 35][rng.below(5)]
    largest = "9".repeat(36 - scale)
    numbers: List<Text> = [largest, "4{largest[1..]}", "9".repeat(36), "0.5", "3", "0"]
    reserve = ["0", "1", "2", "0.5", "100"][rng.below(5)]
    var text = "scale {scale}\nreserve {reserve}\nmember Ana 1\nmember Ben 2\n"
    for _ in 0..=rng.below(5) {
      number = "{["", "", "-"][rng.below(3)]}{numbers[rng.below(numbers.size)]}"
      text.add("{starts[rng.below(starts.size)]} {number}\n")
    }

    check_with_model(text, :payout)
    check_with_model("{text}minimum {numbers[rng.below(numbers.size)]}", :payout)
  }
}

// The words in each row of a payout's two tables, without their headings or the members' Total.
type Printed { totals: List<List<Text>>, members: List<List<Text>> }

// Returns none if the payout is refused.
fn read_back(text: Str) -> Printed? {
  words = try words_printed<Wide>(text, :payout)
  rows: List<List<Text>> = words.lines().map(line => line.words().map(word => "{word}"))
  heading = rows.find_where(row => row[0] == "Member") else panic("a payout has members")
  Printed { totals: rows[1..heading], members: rows[heading + 1..rows.size - 1] }
}

fn Printed.total(self, label: Str) -> model.Number {
  row = @totals.first_where(it => it[0] == label) else panic("a payout has that row")
  model.read(row[1])
}

// This reads the printed figures back, and doesn't use the model's rules.
test "a printed payout neither makes nor loses money, and its checks can be written" (seed: u64) {
  var rng = random.new(seed)
  text = made_up.year(edit rng)
  lines = text.lines().map(line => line.words().list())
  paid = read_back(text) else return
  scale = lines.first_where(words => words[0] == "scale")?.last()?.to_int() else panic("it's set")

  var left = paid.total("Net").minus(paid.total("Fraction")).minus(paid.total("Reserve"))
  for words in lines {
    if words[0] == "split" { left = left.plus(model.read(words[2])) }
    if words[0] == "advance" { left = left.minus(model.read(words[2])) }
  }

  for row in paid.members {
    (pay, owes) = (model.read(row[5]), model.read(row[6]))
    expect pay.places == scale and owes.places == scale
    expect not pay.units.negative and not owes.units.negative
    left = left.minus(pay).plus(owes)
  }

  expect left.units.is_zero()
}

// This reads the printed figures back. Whoever has as much as someone who remains, remains too.
test "no printed Part is under the minimum, and equal members fare alike" (seed: u64) {
  var rng = random.new(seed)
  text = made_up.year_with_minimum(edit rng)
  line = text.lines().first_where(it => it.starts_with("minimum ")) else panic("it's set")
  least = model.read(line.trim_prefix("minimum "))
  rows = read_back(text)?.members else return
  before = read_back(text.replace(line, ""))?.members else panic("only the minimum differs")
  for at, row in rows {
    expect row[..2] == before[at][..2]
    part = model.read(row[2])
    if part.units.is_zero() { continue }

    expect not part.minus(least).units.negative
    for other in rows {
      if not model.read(other[1]).minus(model.read(row[1])).units.negative {
        expect not model.read(other[2]).units.is_zero()
      }
    }
  }
}
