// Makes up ledgers, with the odd things that real ones seldom have.
import random { Rng }

// These are wide, combining, joined, invisible, unsafe to show, or hard to tell apart.
const odd_names: List<Text> = [
  "Zoë",
  "Zoe\u{308}",
  "ZOË",
  "山田",
  "👩\u{200d}🌾",
  "\u{301}a",
  "\u{200e}",
  "\u{202e}x",
  "\u{1b}[2J",
  "a\u{b}",
  "a",
  "A",
  "\u{212a}",
  "k",
  "\u{feff}",
  "x\u{a0}",
  "\u{7f}",
  "1.5",
  "at",
  "a-name-that-is-longer-than-any-title-of-a-table",
]

fn one_of(edit rng: Rng, choices: [Text]) -> Text { choices[rng.below(choices.size)] }

fn digits(edit rng: Rng, count: Int) -> Text {
  List.filled_by(count, _ => one_of(edit rng, ["0", "0", "1", "4", "5", "7", "9", "9"])).join("")
}

// A number with no sign, and up to `max_digits` on each side of its point.
pub fn number(edit rng: Rng, max_digits: Int) -> Text {
  whole = digits(edit rng, 1 + rng.below(max_digits))
  if rng.below(4) == 0 { whole } else { "{whole}.{digits(edit rng, 1 + rng.below(max_digits))}" }
}

fn signed(edit rng: Rng, max_digits: Int) -> Text {
  "{one_of(edit rng, ["", "", "", "-"])}{number(edit rng, max_digits)}"
}

fn name(edit rng: Rng, plain: Str, is_odd: Bool) -> Text {
  if is_odd and rng.below(3) == 0 { one_of(edit rng, odd_names) } else { plain }
}

fn entry(edit rng: Rng, max_digits: Int, is_odd: Bool) -> Text {
  side = one_of(edit rng, ["sale", "bill"])
  item = name(edit rng, one_of(edit rng, ["corn-grade1", "corn-grade2", "feed-7", "x"]), is_odd)
  "{side} {item} {value(edit rng, max_digits, is_odd)}"
}

// What follows the name in a sale, a bill or a delivery.
fn value(edit rng: Rng, max_digits: Int, is_odd: Bool) -> Text {
  cost = signed(edit rng, max_digits)
  if rng.below(4) == 0 { return cost }

  unit = name(edit rng, one_of(edit rng, ["bu", "m2", "m3"]), is_odd)
  quantity = signed(edit rng, max_digits)
  priced(quantity, unit, one_of(edit rng, ["at", "for"]), cost)
}

// A few of a member's deliveries or advances.
fn dealings(edit rng: Rng, member: Str, max_digits: Int) -> List<Text> {
  List.filled_by(rng.below(4), _ => {
    spelled = one_of(edit rng, [member, member.upper_ascii()])
    if rng.below(3) == 0 { return "advance {spelled} {signed(edit rng, max_digits)}" }

    "delivery {spelled} {value(edit rng, max_digits, false)}"
  })
}

// The end of an entry. A return's cost gets the sign that takes money away.
pub fn priced(quantity: Str, unit: Str, word: Str, cost: Str) -> Text {
  if not quantity.starts_with("-") { return "{quantity} {unit} {word} {cost}" }

  "{quantity} {unit} {word} {if word == "for" { "-" } else { "" }}{cost.trim_prefix("-")}"
}

// The same line with other digits, sometimes even in its names.
fn variation(edit rng: Rng, line: Str) -> Text {
  from = if rng.below(8) == 0 { 0 } else { 5 + line[5..].find_or_end(' ') }
  var bytes = copy line.bytes
  for edit byte in bytes[from..] {
    if byte.is_digit() { byte = '0' + u8(rng.below(10)) }
  }

  bytes.utf8_lossy()
}

const spacings: List<Text> = [" ", " ", " ", "\t", "   ", "\u{c}", " ".repeat(12)]

const endings: List<Text> = [
  "\r",
  " ",
  " #",
  "\r#",
  " # 1# at 2",
  "\t# café\r",
  "\n",
  " #{"-".repeat(70)}",
]

// Most of these are accepted. Each entry is followed by up to `max_copies` like it.
pub fn ledger(edit rng: Rng, max_copies: Int = 0, has_odd_names: Bool = true) -> Text {
  max_digits = [2, 3, 4, 4, 6, 9, 18][rng.below(7)]
  is_odd = rng.below(2) == 0 and has_odd_names
  var lines = List<Text>()
  if rng.below(2) == 0 { lines.push("scale {rng.below(1 + rng.below(24))}") }
  if rng.below(2) == 0 { lines.push("reserve {rng.below(100)}.{digits(edit rng, 2)}") }
  for at in 0..rng.below(6) {
    member = name(edit rng, "m{at}", is_odd)
    lines.push("member {member} 1{number(edit rng, max_digits)}")
    lines.append(dealings(edit rng, member, max_digits))
    if rng.below(3) == 0 {
      lines.push("split {name(edit rng, "bonus", is_odd)} {signed(edit rng, max_digits)}")
    }
  }

  for _ in 0..rng.below(8) {
    line = entry(edit rng, max_digits, is_odd)
    indent = one_of(edit rng, ["", "", "", "  "])
    spacing = one_of(edit rng, spacings)
    for _ in 0..=rng.below(max_copies + 1) {
      ending = if rng.below(4) == 0 { one_of(edit rng, endings) } else { "" }
      lines.push("{indent}{variation(edit rng, line).replace(" ", spacing)}{ending}")
    }
  }

  rng.shuffle(edit lines)
  lines.join("\n")
}

// Most of these can be paid out. They have ties, losses, debts and members who delivered nothing.
pub fn year(edit rng: Rng) -> Text {
  scale = rng.below(5)
  max_digits = [1, 2, 4, 6, 9][rng.below(5)]
  has_deliveries = rng.below(4) > 0
  var lines: List<Text> = ["scale {scale}"]
  if rng.below(4) > 0 {
    lines.push("reserve {one_of(edit rng, ["0", "100", "50", "12.5", number(edit rng, 2)])}")
  }

  for at in 0..=rng.below(6) {
    lines.push("member m{at} {one_of(edit rng, ["1", "1{number(edit rng, max_digits)}"])}")
    for _ in 0..rng.below(if has_deliveries { 4 } else { 1 }) {
      quantity = "{if rng.below(16) == 0 { "-" } else { "" }}{number(edit rng, max_digits)}"
      worth = priced(quantity, "bu", one_of(edit rng, ["at", "for"]), number(edit rng, max_digits))
      lines.push("delivery {one_of(edit rng, ["m", "M"])}{at} {one_of(edit rng, ["5", worth])}")
    }

    for _ in 0..rng.below(3) {
      lines.push("advance m{at} {payable(edit rng, max_digits, scale)}")
    }
  }

  for _ in 0..rng.below(4) {
    lines.push("split bonus {payable(edit rng, max_digits, scale)}")
  }

  for _ in 0..rng.below(5) { lines.push(entry(edit rng, max_digits, false)) }
  rng.shuffle(edit lines)
  lines.join("\n")
}

// A gain among a few members, whose proportions are often equal, at the minimum or just beside it.
pub fn year_with_minimum(edit rng: Rng) -> Text {
  scale = rng.below(4)
  least = 1 + rng.below(12)
  has_deliveries = rng.below(2) == 0
  var lines: List<Text> = [
    "scale {scale}",
    "minimum {least}{one_of(edit rng, ["", "", ".0", ".1"])}",
  ]
  var total = 0
  for at in 0..=rng.below(8) {
    held = 1 + rng.below(4)
    total += held
    written = "{held}{one_of(edit rng, ["", "", "", "", ".00", ".0001"])}"
    lines.push("member m{at} {if has_deliveries { "1" } else { written }}")
    if has_deliveries {
      lines.push("delivery m{at} {one_of(edit rng, [written, "0.5 bu at {2 * held}"])}")
    }
  }

  // Whoever holds `bar` comes to about the minimum.
  bar = 1 + rng.below(4)
  lines.push("sale corn {(least * total).ceil_div(bar)}")
  lines.push("bill feed {one_of(edit rng, ["0", "0", "0.001", "0.01", "1"])}")
  rng.shuffle(edit lines)
  lines.join("\n")
}

// A whole number of the scale's last place, with a zero after that.
fn payable(edit rng: Rng, max_digits: Int, scale: Int) -> Text {
  "{signed(edit rng, max_digits).cut('.').0}.{digits(edit rng, scale)}0"
}
