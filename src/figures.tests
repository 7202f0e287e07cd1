import random
import ./batch { Notation }
import ./form_checks { whole }
import ./ledger_checks { listed_by_both }
import ./model { Number }
import ./plain
import ./wide { Wide }

// Every figure, in order.
fn all_figures<F: Form>(books: Ledger<F>) -> Text {
  found = of(books)
  var amounts = List<Amount<F>>()
  for account in found.accounts {
    amounts.extend([account.quantity, account.total])
    if account.unit_price is some(price) { amounts.push(price) }
  }

  amounts.extend([found.sales, found.bills, found.net])
  for parts in found.all_parts() {
    amounts.append(List.filled_by(parts.units.size, at => parts.get(at)))
  }

  amounts.map(figure => figure.text(0)).join(" ")
}

fn listed(text: Str) -> Text {
  listed_by_both(text, in_limbs => all_figures(in_limbs), in_wide => all_figures(in_wide))
}

test "a unit's price is rounded half to even at the ledger's scale" {
  expect listed("sale eggs 8 each for 1") == "8 1 0.12 1 0 1"
  expect listed("sale eggs 200 each for 27") == "200 27 0.14 27 0 27"
  expect listed("scale 3\nsale eggs 8 each for 1") == "8 1 0.125 1 0 1"
}

test "a sale that's reversed leaves no price" {
  expect listed("sale corn 5 bu at 4\nsale corn -5 bu at 4") == "0 0 0 0 0"
}

test "each figure that's too large is named" {
  huge = "9".repeat(36)
  refusals: List<(Text, Text)> = [
    ("sale corn {huge} bu at 2", "1: the quantity times the price"),
    ("sale corn {huge}\nsale corn 1", "2: the total for corn"),
    ("sale corn {huge} bu for 1\nsale corn 1 bu for 1", "2: the quantity of corn"),
    ("sale corn 1 bu for {huge}", "0: the unit price of corn"),
    ("bill feed {huge}\nbill fuel 1", "0: the total of the bills"),
    ("sale corn {huge}\nbill feed -1", "0: the net"),
    ("member Ana {huge}\nmember Ben 1", "0: the total of the shares"),
    ("member Ana 1\nsale corn {huge}", "0: the net at the ledger's scale"),
    ("member Ana 1\nsplit bonus {huge}", "2: the amount at the ledger's scale"),
  ]

  for (text, what) in refusals { expect listed(text) == "{what} needs more than 36 digits" }
}

// Adds a batch that has one sale of 0.5 to the first account.
fn sales_with_batch(text: Str) -> Text {
  var books = plain.parse<Wide>(text)
  var half = batch.new<Wide>(Notation {}, Notation { places: 1 }, false)
  half.add([0], [5])
  books.accounts[0].batches.push(half)
  of(books).sales.text(0) catch _ { "refused" }
}

test "a batch is added only if the order can't matter" {
  expect sales_with_batch("sale corn 7\nsale corn -2.25") == "5.25"

  // These fit with the batch last, but not with it first.
  huge = "9".repeat(36)
  expect sales_with_batch("sale corn {huge}\nsale corn -{huge}") == "refused"
  expect sales_with_batch("sale corn -{huge}\nsale corn {huge}") == "refused"
}

// A number of up to ten digits, which is sometimes negative.
fn ledger_number(edit rng: random.Rng) -> Number {
  digits = 1 + rng.below(10)
  Number { units: whole(rng.below(10.pow(digits)) - 3), places: rng.below(7) }.shortest()
}

test "a whole ledger agrees with the model" (seed: u64) {
  var rng = random.new(seed)
  scale = rng.below(7)
  var lines: List<Text> = ["scale {scale}"], wanted = List<Number>(), totals = List<Number>()
  for side in ["sale", "bill"] {
    var costs_of_side = List<Number>()
    for item in 0..rng.below(3) {
      var quantities = List<Number>(), costs = List<Number>()
      for _ in 0..=rng.below(4) {
        quantity = ledger_number(edit rng)
        var number = ledger_number(edit rng)
        word = ["at", "for"][rng.below(2)]

        // A return has to take money away.
        if quantity.units.sign() < 0 and (number.units.sign() < 0) == (word == "at") {
          number.units = number.units.neg()
        }

        lines.push("{side} item{item} {quantity.full_text()} bu {word} {number.full_text()}")
        quantities.push(quantity)
        costs.push(if word == "at" { quantity.times(number) } else { number })
      }

      wanted.extend([model.sum(quantities), model.sum(costs)])
      if model.sum(costs).divided_by(model.sum(quantities), scale) is some(price) {
        wanted.push(price)
      }

      costs_of_side.extend(costs)
    }

    totals.push(model.sum(costs_of_side))
  }

  holdings = List.filled_by(1 + rng.below(4), _ => {
    Number { units: whole(1 + rng.below(500)), places: rng.below(3) }
  })

  for at, holding in holdings { lines.push("member m{at} {holding.full_text()}") }
  bonus = ledger_number(edit rng)
  lines.push("split bonus {bonus.full_text()}")

  net = totals[0].minus(totals[1])
  wanted.extend(totals + [net])
  wanted.extend(model.split(net, holdings, scale) + model.split(bonus, holdings, scale))
  expect listed(lines.join("\n")) == wanted.map(number => number.shortest().full_text()).join(" ")
}
