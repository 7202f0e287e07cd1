import random
import ./ledger_checks { check_with_model, listed_by_both, words_printed }
import ./made_up
import ./model
import ./wide { Wide }

// The first table, and then each member's row.
fn all_rows<F: Form>(books: Ledger<F>) -> Text {
  found = of(books)
  columns = [found.basis, found.parts, found.splits, found.advances, found.pay, found.owes]
  rows = List.filled_by(found.pay.cells.size, at => columns.map(it => it.cells[at]))
  top: List<List<Amount<F>>> = [[found.net, found.fraction, found.reserve, found.shared]]
  (top + rows).map(row => row.map(figure => figure.text(0)).join(" ")).join(" | ")
}

fn listed(text: Str) -> Text {
  listed_by_both(text, in_limbs => all_rows(in_limbs), in_wide => all_rows(in_wide))
}

const pair = "member Ana 1\nmember Ben 3\n"

test "a payout goes by shares until there's a delivery, and a split always does" {
  text = "{pair}sale corn 100.019\nreserve 20\nsplit bonus 8\n"
  expect listed(text) == "100.019 0.009 20 80.01 | 1 20 2 0 22 0 | 3 60.01 6 0 66.01 0"
  expect listed("{text}delivery Ana 2 t at 0.5")
    == "100.019 0.009 20 80.01 | 1 80.01 2 0 82.01 0 | 0 0 6 0 6 0"
}

test "a tie goes to the member who is listed first, whoever delivered first" {
  expect listed("{pair}delivery Ben 7\ndelivery Ana 7\nsale corn 0.01")
    == "0.01 0 0 0.01 | 7 0.01 0 0 0.01 0 | 7 0 0 0 0 0"
}

test "a loss of less than a cent is all fraction" {
  expect listed("{pair}bill feed 0.009\nreserve 50")
    == "-0.009 -0.009 0 0 | 1 0 0 0 0 0 | 3 0 0 0 0 0"
}

test "a member who was advanced too much owes the rest" {
  expect listed("{pair}sale corn 4\nadvance Ana 1.01\nadvance Ben 5.250\nadvance Ben -2.25")
    == "4 0 0 4 | 1 1 0 1.01 0 0.01 | 3 3 0 3 0 0"
}

test "a ledger with no member has no payout" {
  expect listed(each("", "sale corn 5\nreserve 5")) == "0: there are no members to pay"
}

test "the first advance or split with a part of a cent is named, even if another cancels it" {
  kinds = ["advance Ana", "advance Ben", "split bonus"]
  expect listed("{pair}{each(kinds)} 0.125\n{each(kinds)} -0.125")
    == "3: the amount has more places than the scale of 2, so it can't be paid out"
}

test "deliveries may dip below 0, but not end there" {
  text = "{pair}delivery Ana 1\ndelivery Ben -2 t at 3\n"
  expect listed("{text}delivery Ben 6") == "0 0 0 0 | 1 0 0 0 0 0 | 0 0 0 0 0 0"
  expect listed("{text}delivery Ben 5.999") == "0: Ben's deliveries add up to less than 0"
}

test "deliveries that come to nothing don't fall back on shares" {
  expect listed(pair + each("delivery Ana 0", "delivery Ben 5\ndelivery Ben -5"))
    == "0: every member's deliveries add up to 0"
}

test "someone who's left out keeps their splits and advances" {
  expect listed("{pair}sale corn 20\nminimum 10\nsplit bonus 8\nadvance Ana 3")
    == "20 0 0 20 | 1 0 2 3 0 1 | 3 20 6 0 26 0"
}

test "the minimum goes by what's shared, and not by the net" {
  text = "{pair}sale corn 40.009\nminimum 10\n"
  expect listed(text) == "40.009 0.009 0 40 | 1 10 0 0 10 0 | 3 30 0 0 30 0"
  expect listed("{text}reserve 1") == "40.009 0.009 0.4 39.6 | 1 0 0 0 0 0 | 3 39.6 0 0 39.6 0"
}

test "a spare cent keeps nobody in, and goes to nobody who's left out" {
  expect listed(
    "member Ana 1\nmember Ben 1\nmember Chidi 2\nmember Dee 2\nsale corn 59.99\nminimum 10"
  ) == "59.99 0 0 59.99 | 1 0 0 0 0 0 | 1 0 0 0 0 0 | 2 30 0 0 30 0 | 2 29.99 0 0 29.99 0"
}

test "a minimum that leaves everyone out is refused by its line" {
  ledger_text =
    each("{pair}minimum 10\nsale corn 13.33", "{pair}minimum {"9".repeat(36)}\nsale corn 5")
  expect listed(ledger_text + each("", "\ndelivery Ana 5\ndelivery Ben 5"))
    == "3: the minimum leaves every member out, so nobody would take what's shared"
  expect listed("{pair}minimum 10\nsale corn 13.34")
    == "13.34 0 0 13.34 | 1 0 0 0 0 0 | 3 13.34 0 0 13.34 0"
}

test "a minimum doesn't hide that the deliveries come to nothing" {
  expect listed("{pair}minimum 10\nsale corn 5\ndelivery Ana 0")
    == "0: every member's deliveries add up to 0"
}

test "a minimum with a part of a cent is named in its turn, even for a loss" {
  lines =
    each("minimum 0.125\nadvance Ana 0.125", "split bonus 0.125\nminimum 0.125", "minimum 0.125")
  expect listed("{pair}{lines}\n{each("sale", "bill")} corn 5")
    == "3: the amount has more places than the scale of 2, so it can't be paid out"
}

test "each figure that's too large is named" {
  huge = "9".repeat(36)
  half = "5{"0".repeat(35)}"
  refusals: List<(Text, Text)> = [
    ("sale corn {huge}\nsale corn 1", "5: the total for corn"),
    ("sale corn {half}\nreserve 2", "0: the net times the reserve's percent"),
    ("delivery Ana {huge} bu at 2", "4: the quantity times the price"),
    (
      "delivery Ana {huge}\ndelivery ana 1 t at 1\ndelivery Ana -1",
      "5: the total that Ana delivered",
    ),
    ("delivery Ana {huge}\ndelivery Ben 0.5", "0: the total of the deliveries"),
    ("split a {huge}\nsplit b {huge}\nsplit c -{huge}", "0: the total of Ben's splits"),
    ("split a {half}\nsplit b {half}", "0: the total of the splits"),
    ("advance Ben {huge}\nadvance Ben 1\nadvance Ben -1", "5: the total advanced to Ben"),
    ("advance Ana {half}\nadvance Ben {half}", "0: the total of the advances"),
    ("sale corn 4\nadvance Ana -{huge}", "0: Ana's pay"),
    ("sale corn {half}\nadvance Ana -{half}", "0: the total of the pay"),
    ("bill feed {half}\nadvance Ana {half}", "0: the total of what's owed"),
  ]

  for (text, what) in refusals {
    expect listed("scale 0\n{pair}{text}") == "{what} needs more than 36 digits"
  }
}

test "quantities that couldn't be added up are no problem" {
  text = "delivery Ana {"9".repeat(36)} bu for 1\n".repeat(2)
  expect listed(pair + text) == "0 0 0 0 | 2 0 0 0 0 0 | 0 0 0 0 0 0"
}

test "a made-up ledger has the model's payout, or both refuse it" (seed: u64) {
  var rng = random.new(seed)
  for _ in 0..3 { check_with_model(made_up.year(edit rng), :payout) }
  check_with_model(made_up.ledger(edit rng, max_copies: 6, has_odd_names: false), :payout)
}

test "a made-up ledger with a minimum has the model's payout, or both refuse it" (seed: u64) {
  var rng = random.new(seed)
  for _ in 0..3 {
    check_with_model(made_up.year_with_minimum(edit rng), :payout)
  }

  check_with_model("minimum {made_up.number(edit rng, 2)}\n{made_up.year(edit rng)}", :payout)
  check_with_model("{made_up.year(edit rng)}\nminimum {rng.below(10.pow(rng.below(9)))}", :payout)
}

test "a made-up minimum often leaves some members out, and not all" {
  var rng = random.new(1)
  years = List.filled_by(100, _ => made_up.year_with_minimum(edit rng))
  changed = years.filter(text => {
    words_printed<Wide>(text, :payout) is some(found)
      and found != words_printed<Wide>(text.replace("minimum", "#"), :payout)
  })

  expect changed.size > 30
}

test "most made-up years can be paid out" {
  var rng = random.new(1)
  years = List.filled_by(100, _ => made_up.year(edit rng))
  expect years.count(text => words_printed<Wide>(text, :payout) is not none) > 60
}

test "a payout near the limit is accepted or refused as the model says" (seed: u64) {
  var rng = random.new(seed)
  starts = [
    "sale corn", "split bonus", "advance Ana", "advance Ben", "delivery Ana", "delivery Ben",
  ]
  for _ in 0..10 {
    scale = [0, 1, 2, 34, 35][rng.below(5)]
    largest = "9".repeat(36 - scale)
    numbers: List<Text> = [largest, "4{largest[1..]}", "9".repeat(36), "0.5", "3", "0"]
    reserve = ["0", "1", "2", "0.5", "100"][rng.below(5)]
    var text = "scale {scale}\nreserve {reserve}\nmember Ana 1\nmember Ben 2\n"
    for _ in 0..=rng.below(5) {
      number = "{["", "", "-"][rng.below(3)]}{numbers[rng.below(numbers.size)]}"
      text.add("{starts[rng.below(starts.size)]} {number}\n")
    }

    check_with_model(text, :payout)
    check_with_model("{text}minimum {numbers[rng.below(numbers.size)]}", :payout)
  }
}

// The words in each row of a payout's two tables, without their headings or the members' Total.
type Printed { totals: List<List<Text>>, members: List<List<Text>> }

// Returns none if the payout is refused.
fn read_back(text: Str) -> Printed? {
  words = try words_printed<Wide>(text, :payout)
  rows: List<List<Text>> = words.lines().map(line => line.words().map(word => "{word}"))
  heading = rows.find_where(row => row[0] == "Member") else panic("a payout has members")
  Printed { totals: rows[1..heading], members: rows[heading + 1..rows.size - 1] }
}

fn Printed.total(self, label: Str) -> model.Number {
  row = @totals.first_where(it => it[0] == label) else panic("a payout has that row")
  model.read(row[1])
}

// This reads the printed figures back, and doesn't use the model's rules.
test "a printed payout neither makes nor loses money, and its checks can be written" (seed: u64) {
  var rng = random.new(seed)
  text = made_up.year(edit rng)
  lines = text.lines().map(line => line.words().list())
  paid = read_back(text) else return
  scale = lines.first_where(words => words[0] == "scale")?.last()?.to_int() else panic("it's set")

  var left = paid.total("Net").minus(paid.total("Fraction")).minus(paid.total("Reserve"))
  for words in lines {
    if words[0] == "split" { left = left.plus(model.read(words[2])) }
    if words[0] == "advance" { left = left.minus(model.read(words[2])) }
  }

  for row in paid.members {
    (pay, owes) = (model.read(row[5]), model.read(row[6]))
    expect pay.places == scale and owes.places == scale
    expect not pay.units.negative and not owes.units.negative
    left = left.minus(pay).plus(owes)
  }

  expect left.units.is_zero()
}

// This reads the printed figures back. Whoever has as much as someone who remains, remains too.
test "no printed Part is under the minimum, and equal members fare alike" (seed: u64) {
  var rng = random.new(seed)
  text = made_up.year_with_minimum(edit rng)
  line = text.lines().first_where(it => it.starts_with("minimum ")) else panic("it's set")
  least = model.read(line.trim_prefix("minimum "))
  rows = read_back(text)?.members else return
  before = read_back(text.replace(line, ""))?.members else panic("only the minimum differs")
  for at, row in rows {
    expect row[..2] == before[at][..2]
    part = model.read(row[2])
    if part.units.is_zero() { continue }

    expect not part.minus(least).units.negative
    for other in rows {
      if not model.read(other[1]).minus(model.read(row[1])).units.negative {
        expect not model.read(other[2]).units.is_zero()
      }
    }
  }
}
