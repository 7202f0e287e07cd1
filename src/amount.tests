import random
import ./limbs { Limbs }
import ./model { random_amount }
import ./wide { Wide }

fn reprinted_in<F: Form>(text: Str, min_places: Places) -> Text {
  parse<F>(text).text(min_places) catch refusal { refusal.name }
}

// Returns what both forms print, or the name of their refusal.
fn reprinted(text: Str, min_places: Places = 0) -> Text {
  printed = reprinted_in<Wide>(text, min_places)
  expect reprinted_in<Limbs>(text, min_places) == printed
  printed
}

test "an amount is printed with every digit that matters" {
  expect reprinted("4.3275", 2) == "4.3275"
  expect reprinted("-0.05") == "-0.05"
  expect reprinted("1200", 2) == "1200.00"
  expect reprinted("007.500") == "7.5"
  expect reprinted("-0.00", 2) == "0.00"
  expect reprinted("1000000000000000000.01") == "1000000000000000000.01"
}

test "only plain decimals are read" {
  text = each("", "-", ".", "1.", ".5", "+1", "--1", "1,200", "1e3", "1.2.3", "$4", "1-", "٣")
  expect reprinted(text) == "not_a_number"
}

test "36 digits are read, and 37 are refused" {
  nines = "9".repeat(35)
  expect reprinted("9{nines}") == "9{nines}"
  expect reprinted("-0.{nines}") == "-0.{nines}"
  expect reprinted("0009.{nines}000") == "9.{nines}"
  expect reprinted("10{nines}") == "too_large"
  expect reprinted("0.0{nines}") == "too_large"
  expect reprinted("10.{nines}") == "too_large"
}

test "any amount reads back the same" (seed: u64, min_places: Places) {
  var rng = random.new(seed)
  number = random_amount(edit rng)
  expect reprinted(number.full_text(), min_places) == number.shortest(min_places).full_text()
}

test "any text is read or refused, in the same way by both forms" (text: Text) {
  _ = reprinted(text)
}
