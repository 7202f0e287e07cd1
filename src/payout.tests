import ./limbs { Limbs }
import ./wide { Wide }

fn listed_in<F: Form>(text: Str) -> List<Text> {
  found = of(ledger.parse<F>(text)) catch problem {
    return ["{problem.line_number else 0}: {problem.message}"]
  }

  columns = [found.basis, found.parts, found.splits, found.advances, found.pay, found.owes]
  rows = List.filled_by(found.pay.cells.size, at => columns.map(it => it.cells[at]))
  top: List<List<Amount<F>>> = [[found.net, found.fraction, found.reserve, found.shared]]
  (top + rows).map(row => row.map(figure => figure.text(0)).join(" "))
}

// Returns the first table and then each member's row, as both forms give them, or their problem.
fn listed(text: Str) -> Text {
  found = listed_in<Wide>(text)
  expect listed_in<Limbs>(text) == found
  found.join(" | ")
}

const pair = "member Ana 1\nmember Ben 3\n"

test "a payout goes by shares until there's a delivery, and a split always does" {
  text = "{pair}sale corn 100.019\nreserve 20\nsplit bonus 8\n"
  expect listed(text) == "100.019 0.009 20 80.01 | 1 20 2 0 22 0 | 3 60.01 6 0 66.01 0"
  expect listed("{text}delivery Ana 2 t at 0.5")
    == "100.019 0.009 20 80.01 | 1 80.01 2 0 82.01 0 | 0 0 6 0 6 0"
}

test "a tie goes to the member who is listed first, whoever delivered first" {
  expect listed("{pair}delivery Ben 7\ndelivery Ana 7\nsale corn 0.01")
    == "0.01 0 0 0.01 | 7 0.01 0 0 0.01 0 | 7 0 0 0 0 0"
}

test "a loss of less than a cent is all fraction" {
  expect listed("{pair}bill feed 0.009\nreserve 50")
    == "-0.009 -0.009 0 0 | 1 0 0 0 0 0 | 3 0 0 0 0 0"
}

test "a member who was advanced too much owes the rest" {
  expect listed("{pair}sale corn 4\nadvance Ana 1.01\nadvance Ben 5.250\nadvance Ben -2.25")
    == "4 0 0 4 | 1 1 0 1.01 0 0.01 | 3 3 0 3 0 0"
}

test "a ledger with no member has no payout" {
  expect listed(each("", "sale corn 5\nreserve 5")) == "0: there are no members to pay"
}

test "the first advance or split with a part of a cent is named, even if another cancels it" {
  kinds = ["advance Ana", "advance Ben", "split bonus"]
  expect listed("{pair}{each(kinds)} 0.125\n{each(kinds)} -0.125")
    == "3: the amount has more places than the scale of 2, so it can't be paid out"
}

test "deliveries may dip below 0, but not end there" {
  text = "{pair}delivery Ana 1\ndelivery Ben -2 t at 3\n"
  expect listed("{text}delivery Ben 6") == "0 0 0 0 | 1 0 0 0 0 0 | 0 0 0 0 0 0"
  expect listed("{text}delivery Ben 5.999") == "0: Ben's deliveries add up to less than 0"
}

test "deliveries that come to nothing don't fall back on shares" {
  expect listed(pair + each("delivery Ana 0", "delivery Ben 5\ndelivery Ben -5"))
    == "0: every member's deliveries add up to 0"
}

test "each figure that's too large is named" {
  huge = "9".repeat(36)
  half = "5{"0".repeat(35)}"
  refusals: List<(Text, Text)> = [
    ("sale corn {huge}\nsale corn 1", "5: the total for corn"),
    ("sale corn {half}\nreserve 2", "0: the net times the reserve's percent"),
    ("delivery Ana {huge} bu at 2", "4: the quantity times the price"),
    (
      "delivery Ana {huge}\ndelivery ana 1 t at 1\ndelivery Ana -1",
      "5: the total that Ana delivered",
    ),
    ("delivery Ana {huge}\ndelivery Ben 0.5", "0: the total of the deliveries"),
    ("split a {huge}\nsplit b {huge}\nsplit c -{huge}", "0: the total of Ben's splits"),
    ("split a {half}\nsplit b {half}", "0: the total of the splits"),
    ("advance Ben {huge}\nadvance Ben 1\nadvance Ben -1", "5: the total advanced to Ben"),
    ("advance Ana {half}\nadvance Ben {half}", "0: the total of the advances"),
    ("sale corn 4\nadvance Ana -{huge}", "0: Ana's pay"),
    ("sale corn {half}\nadvance Ana -{half}", "0: the total of the pay"),
    ("bill feed {half}\nadvance Ana {half}", "0: the total of what's owed"),
  ]

  for (text, what) in refusals {
    expect listed("scale 0\n{pair}{text}") == "{what} needs more than 36 digits"
  }
}

test "quantities that couldn't be added up are no problem" {
  text = "delivery Ana {"9".repeat(36)} bu for 1\n".repeat(2)
  expect listed(pair + text) == "0 0 0 0 | 2 0 0 0 0 0 | 0 0 0 0 0 0"
}
