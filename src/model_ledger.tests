// A ledger's report and payout, worked out from README.md and NOTES.md with none of the program's
// code. They have the right words, but not the layout.
import unicode
import ./model { Number }

type Refused {}
type Row { side: Text, item: Text, unit: Text, quantity: Number, total: Number }

fn held(number: Number) -> Number {
  if number.is_held() { number } else { fail Refused {} }
}

fn is_digits(text: Str) -> Bool { text.size > 0 and text.bytes.all(byte => '0' <= byte <= '9') }

fn number(word: Str) -> Number {
  parts = (word.strip_prefix("-") else word).split('.').list()
  if parts.size > 2 or not parts.all(part => is_digits(part)) { fail Refused {} }

  held(model.read(word).shortest())
}

fn zero() -> Number { model.read("0") }

fn row_of(words: [Str]) -> Row {
  (unit, quantity, total) = match words[1..] {
    [_, total] => ("", zero(), number(total))
    [_, quantity, unit, "for", total] => (unit, number(quantity), number(total))
    [_, quantity, unit, "at", price] =>
      (unit, number(quantity), number(quantity).times(number(price)))
    else => fail Refused {}
  }

  if is_digits((unit.strip_prefix("-") else unit).replace(".", "").replace(",", "")) {
    fail Refused {}
  }

  if quantity.units.sign() < 0 and total.units.sign() > 0 { fail Refused {} }

  Row { side: words[0], item: words[1], unit, quantity, total }
}

type Books {
  scale: Int? = none,
  reserve: Number? = none,
  minimum: Number? = none,
  rows: List<Row> = [],
  members: List<(Text, Number)> = [],
  splits: List<(Text, Number)> = [],
  deliveries: List<(Text, Number)> = [],
  advances: List<(Text, Number)> = [],
}

fn Books.add_row(edit self, new: Row) {
  _ = held(new.total)
  edit row = @rows.first_where(it => (it.side, it.item, it.unit) == (new.side, new.item, new.unit))
    else return @rows.push(new)
  row.quantity = held(row.quantity.plus(new.quantity))
  row.total = held(row.total.plus(new.total))
}

pub const apostrophes = "'‘’"

pub const spaces = " \u{a0}\u{1680}\u{2000}\u{2001}\u{2002}\u{2003}\u{2004}\u{2005}\u{2006}"
  + "\u{2007}\u{2008}\u{2009}\u{200a}\u{202f}\u{205f}\u{3000}"

pub fn is_control(character: Char) -> Bool { Int(character) is 0..=0x1f | 0x7f..=0x9f }

// Two names are one member's if they come to the same here.
pub fn matched_as(name: Str) -> Text {
  var plain = ""
  for character in name.chars {
    if apostrophes.contains("{character}") {
      plain.add("'")
    } else if spaces.contains("{character}") {
      plain.add(" ")
    } else if not is_control(character) and not unicode.is_default_ignorable(character) {
      plain.push_char(character)
    }
  }

  unicode.name_key(plain)
}

fn are_one(name: Str, other: Str) -> Bool { matched_as(name) == matched_as(other) }

fn Books.add_line(edit self, words: [Str]) {
  match words {
    [] => {}
    ["sale" | "bill", ..] => @add_row(row_of(words))
    ["split", name, whole] if name.lower_ascii() != "net" => @splits.push((name, number(whole)))
    ["delivery", name, ..] => @deliveries.push((name, row_of(words).total))
    ["advance", name, paid] => @advances.push((name, number(paid)))
    ["scale", places] if @scale is none and is_digits(places) => {
      scale = places.to_int() else fail Refused {}
      if scale > 35 { fail Refused {} }
      @scale = scale
    }
    ["reserve", word] if @reserve is none => {
      percent = number(word)
      if percent.units.sign() < 0 or percent.minus(model.read("100")).units.sign() > 0 {
        fail Refused {}
      }

      @reserve = percent
    }
    ["minimum", word] if @minimum is none and number(word).units.sign() >= 0 => {
      @minimum = number(word)
    }
    ["member", name, shares] if number(shares).units.sign() > 0 => {
      if @members.any(member => are_one(member.0, name)) { fail Refused {} }
      @members.push((name, number(shares)))
    }
    else => fail Refused {}
  }
}

fn shown(figure: Number, scale: Int) -> Text { figure.shortest(scale).full_text() }

// Returns the side's total.
fn add_side(edit lines: List<Text>, title: Str, rows: [Row], scale: Int) -> Number {
  if not rows.is_empty() { lines.push("{title} Quantity Unit Total Per unit") }

  var total = zero()
  for row in rows {
    quantity = if row.unit == "" { "" } else { "{shown(row.quantity, 0)} {row.unit}" }
    price = if row.total.divided_by(row.quantity, scale) is some(it) {
      held(it).full_text()
    } else {
      ""
    }

    lines.push("{row.item} {quantity} {shown(row.total, scale)} {price}")
    total = held(total.plus(row.total))
  }

  total
}

fn Books.lines(self) -> List<Text> {
  scale = @scale else 2
  var lines = List<Text>()
  sales = add_side(edit lines, "Sales", @rows.filter(row => row.side == "sale"), scale)
  bills = add_side(edit lines, "Bills", @rows.filter(row => row.side == "bill"), scale)
  net = held(sales.minus(bills))
  lines.push("Totals Amount")
  lines.push("Sales {shown(sales, scale)}")
  lines.push("Bills {shown(bills, scale)}")
  lines.push("Net {shown(net, scale)}")
  if @members.is_empty() and @splits.is_empty() { return lines }
  if @members.is_empty() { fail Refused {} }

  shares = @members.map(member => member.1)
  _ = held(model.sum(shares))
  var wholes: List<(Text, Number)> = [("net", net)]
  wholes.extend(@splits)
  for (name, whole) in wholes {
    lines.push("Split of {name} Shares Part")
    for at, part in model.split(whole, shares, scale) {
      lines.push("{@members[at].0} {shown(shares[at], 0)} {part.full_text()}")
    }

    lines.push("Total {held(whole.shortest(scale)).full_text()}")
  }

  lines
}

fn running_total(numbers: [Number]) -> Number {
  var total = zero()
  for next in numbers { total = held(total.plus(held(next))) }
  total
}

// What each member's lines of one kind add up to.
fn Books.totals_of(self, lines: [(Text, Number)]) -> List<Number> {
  @members.map(member => {
    running_total(lines.filter(line => are_one(line.0, member.0)).map(line => line.1))
  })
}

// The number with just the scale's places, and no digits after those.
fn cut_at(figure: Number, scale: Int) -> Number {
  padded = figure.shortest(scale)
  text = padded.full_text()
  model.read(text[..text.size - (padded.places - scale)].trim_suffix("."))
}

fn not_below_zero(figure: Number) -> Number {
  if figure.units.sign() < 0 { zero() } else { figure }
}

// The column, with 0 for each member whose proportion of a gain is less than the minimum.
fn without_small(column: [Number], shared: Number, least: Number) -> List<Number> {
  needed = least.times(model.sum(column))
  column.map(held => {
    if shared.units.sign() > 0 and shared.times(held).minus(needed).units.sign() < 0 {
      zero()
    } else {
      held
    }
  })
}

fn Books.payout_lines(self) -> List<Text> {
  scale = @scale else 2
  report_lines = @lines()
  if @members.is_empty() { fail Refused {} }

  least = @minimum else zero()
  for paid in (@advances + @splits).map(line => line.1) + [least] {
    if not paid.minus(cut_at(paid, scale)).units.is_zero() { fail Refused {} }
  }

  net_line = report_lines.first_where(line => line.starts_with("Net ")) else panic("there's a net")
  net = model.read(net_line.trim_prefix("Net "))
  cut = cut_at(net, scale)
  reserve = if net.units.sign() < 0 {
    zero()
  } else {
    held(cut.times(@reserve else zero())).divided_by(model.read("100"), scale)
      else panic("100 isn't 0")
  }

  shares = @members.map(member => member.1)
  basis = if @deliveries.is_empty() { shares } else { @totals_of(@deliveries) }
  if basis.any(it => it.units.sign() < 0) or basis.all(it => it.units.is_zero()) { fail Refused {} }

  remaining = without_small(basis, cut.minus(reserve), least)
  if remaining.all(it => it.units.is_zero()) { fail Refused {} }

  parts = model.split(cut.minus(reserve), remaining, scale)
  dealt = @splits.map(split => model.split(split.1, shares, scale))
  splits = List.filled_by(shares.size, at => running_total(dealt.map(it => it[at])))
  advances = @totals_of(@advances)
  due = List.filled_by(shares.size, at => {
    running_total([parts[at], splits[at], zero().minus(advances[at])])
  })

  pay = due.map(it => not_below_zero(it))
  owes = due.map(it => not_below_zero(zero().minus(it)))
  var rows = @members.map(member => member.0)
  rows.push("Total")
  for index, column in [basis, parts, splits, advances, pay, owes] {
    places = if index == 0 and @deliveries.is_empty() { 0 } else { scale }
    for at, cell in column + [running_total(column)] { rows[at].add(" {shown(cell, places)}") }
  }

  top: List<Text> = [
    "Payout Amount",
    net_line,
    "Fraction {shown(net.minus(cut), scale)}",
    "Reserve {shown(reserve, scale)}",
    "Shared {shown(cut.minus(reserve), scale)}",
    "Member {if @deliveries.is_empty() { "Shares" } else { "Delivered" }}"
      + " Part Splits Advances Pay Owes",
  ]

  top + rows
}

// Leaves out blank lines, and has one space between words.
pub fn squeezed(text: Str) -> Text {
  text.lines()
    .filter(line => not line.is_blank())
    .map(line => line.words().list().join(" "))
    .join("\n")
}

fn words_of(line: Str) -> List<Str> {
  (content, comment) = line.cut('#')
  words = content.words().list()
  if comment is not none and words.last() is some(last) and content.ends_with(last) {
    fail Refused {}
  }

  remark = (comment else "").trim_end()
  if "\r\u{b}\u{c}\u{85}\u{2028}\u{2029}".chars.any(stray => remark.contains("{stray}")) {
    fail Refused {}
  }

  words
}

fn books_of(text: Str) -> Books {
  var books = Books {}
  for line in text.split('\n') { books.add_line(words_of(line)) }
  for (name, _) in books.deliveries + books.advances {
    if not books.members.any(member => are_one(member.0, name)) { fail Refused {} }
  }

  books
}

// Returns none if the ledger should be refused.
pub fn report(text: Str) -> Text? {
  some(squeezed(books_of(text).lines().join("\n"))) catch Refused {} { none }
}

// Returns none if the payout should be refused.
pub fn payout(text: Str) -> Text? {
  some(books_of(text).payout_lines().join("\n")) catch Refused {} { none }
}
