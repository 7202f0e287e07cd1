import random
import ./form_checks { whole }
import ./limbs { Limbs }
import ./model { Number, random_amount }
import ./wide { Wide }

fn reprinted_in<F: Form>(text: Str, min_places: Places) -> Text {
  parse<F>(text).text(min_places) catch refusal { refusal.name }
}

// Returns what both forms print, or the name of their refusal.
fn reprinted(text: Str, min_places: Places = 0) -> Text {
  printed = reprinted_in<Wide>(text, min_places)
  expect reprinted_in<Limbs>(text, min_places) == printed
  printed
}

test "an amount is printed with every digit that matters" {
  expect reprinted("4.3275", 2) == "4.3275"
  expect reprinted("-0.05") == "-0.05"
  expect reprinted("1200", 2) == "1200.00"
  expect reprinted("007.500") == "7.5"
  expect reprinted("-0.00", 2) == "0.00"
  expect reprinted("1000000000000000000.01") == "1000000000000000000.01"
}

test "only plain decimals are read" {
  text = each("", "-", ".", "1.", ".5", "+1", "--1", "1,200", "1e3", "1.2.3", "$4", "1-", "٣")
  expect reprinted(text) == "not_a_number"
}

test "36 digits are read, and 37 are refused" {
  nines = "9".repeat(35)
  expect reprinted("9{nines}") == "9{nines}"
  expect reprinted("-0.{nines}") == "-0.{nines}"
  expect reprinted("0009.{nines}000") == "9.{nines}"
  expect reprinted("10{nines}") == "too_large"
  expect reprinted("0.0{nines}") == "too_large"
  expect reprinted("10.{nines}") == "too_large"
}

test "any amount reads back the same" (seed: u64, min_places: Places) {
  var rng = random.new(seed)
  number = random_amount(edit rng)
  expect reprinted(number.full_text(), min_places) == number.shortest(min_places).full_text()
}

test "any text is read or refused, in the same way by both forms" (text: Text) {
  _ = reprinted(text)
}

type Operation = plus | minus | times | over(Places)

fn answer_in<F: Form>(left: Str, operation: Operation, right: Str) -> Text {
  a = parse<F>(left)
  b = parse<F>(right)
  found = match operation {
    :plus => a.plus(b)
    :minus => a.minus(b)
    :times => a.times(b)
    :over(scale) => a.divided_by(b, scale)
  } catch refusal {
    return refusal.name
  }

  found.text(found.places)
}

// Returns the answer that both forms give, with all its places, or the name of their refusal.
fn answer(left: Str, operation: Operation, right: Str) -> Text {
  printed = answer_in<Wide>(left, operation, right)
  expect answer_in<Limbs>(left, operation, right) == printed
  printed
}

fn model_answer(a: Number, operation: Operation, b: Number) -> Text {
  wanted = match operation {
    :plus => a.plus(b)
    :minus => a.minus(b)
    :times => a.times(b)
    :over(scale) => a.divided_by(b, scale) else return "zero_divisor"
  }

  if wanted.is_held() { wanted.full_text() } else { "too_large" }
}

test "sums, differences and products are exact" {
  expect answer("0.1", :plus, "0.2") == "0.3"
  expect answer("999999999.999", :plus, "0.001") == "1000000000.000"
  expect answer("1.05", :minus, "3") == "-1.95"
  expect answer("-2.5", :plus, "2.5") == "0.0"
  expect answer("1200.5", :times, "4.3275") == "5195.16375"
  expect answer("-1.5", :times, "-3") == "4.5"
  expect answer("-1.5", :times, "0") == "0.0"
}

test "a result that's too large is refused" {
  largest = "9".repeat(36)
  expect answer(largest, :plus, "0") == largest
  expect answer(largest, :plus, "1") == "too_large"
  expect answer("-{largest}", :minus, "1") == "too_large"
  expect answer(largest, :minus, "0.1") == "too_large"
  expect answer("1000000000000000000", :times, "1000000000000000000") == "too_large"
  expect answer("0.000000000000000001", :times, "0.000000000000000001") == "too_large"

  // This is 2^128, which would wrap to 0.
  expect answer("18446744073709551616", :times, "18446744073709551616") == "too_large"
}

test "a sum that fits is given, even if one side doesn't fit at its places" {
  power = "1{"0".repeat(35)}"
  expect answer(power, :minus, "0.5") == "{"9".repeat(35)}.5"
  expect answer("0.5", :minus, power) == "-{"9".repeat(35)}.5"
  expect answer(power, :plus, "0.5") == "too_large"
}

test "both forms agree with the model" (seed: u64, operation: Operation) {
  var rng = random.new(seed)
  for _ in 0..20 {
    a = random_amount(edit rng)
    b = random_amount(edit rng)
    expect answer(a.full_text(), operation, b.full_text()) == model_answer(a, operation, b)
  }
}

test "division rounds half to even" {
  expect answer("0.125", :over(2), "1") == "0.12"
  expect answer("0.135", :over(2), "1") == "0.14"
  expect answer("1", :over(2), "8") == "0.12"
  expect answer("27", :over(2), "200") == "0.14"
  expect answer("-0.125", :over(2), "1") == "-0.12"
  expect answer("0.135", :over(2), "-1") == "-0.14"
  expect answer("-0.005", :over(2), "1") == "0.00"
  expect answer("2", :over(0), "3") == "1"
}

test "a quotient is rounded only once" {
  expect answer("0.376", :over(2), "3") == "0.13"
  expect answer("0.404", :over(2), "3") == "0.13"
}

test "only the quotient has to fit" {
  largest = "9".repeat(36)
  expect answer(largest, :over(35), largest) == "1.{"0".repeat(35)}"
  expect answer("1", :over(35), "0.{"9".repeat(35)}") == "1.{"0".repeat(34)}1"
  expect answer("9.{"9".repeat(35)}", :over(0), largest) == "0"
  expect answer(largest, :over(1), "1") == "too_large"
  expect answer("1", :over(2), "0.00") == "zero_divisor"
}

test "a quotient just under the limit is given, and one at it is refused" {
  expect answer("1.{"9".repeat(35)}", :over(35), "0.2") == "9.{"9".repeat(34)}5"
  expect answer("2", :over(35), "0.2") == "too_large"
}

test "every small division agrees with the model" {
  dividend_places = each(0..=3)
  for units in -60..=60 {
    for divisor in [-8, 1, 2, 3, 4, 20] {
      a = Number { units: whole(units), places: dividend_places }
      b = Number { units: whole(divisor), places: 0 }
      expect answer(a.full_text(), :over(1), b.full_text()) == model_answer(a, :over(1), b)
    }
  }
}

// Random amounts almost never divide to a tie, so this builds a dividend that does.
test "ties of every length go to the even neighbor" (seed: u64) {
  var rng = random.new(seed)
  for _ in 0..20 {
    below = random_amount(edit rng)
    divisor = random_amount(edit rng)
    tie = Number { units: below.units.mul_int(10).add_int(5), places: below.places + 1 }
    dividend = tie.times(divisor).shortest()
    if not dividend.is_held() { continue }

    operation = Operation.over(below.places)
    expect answer(dividend.full_text(), operation, divisor.full_text())
      == model_answer(dividend, operation, divisor)
  }
}

fn truncated<F: Form>(text: Str, places: Places) -> Text {
  parse<F>(text).truncated(places).text(0)
}

test "an amount is cut toward zero" {
  expect truncated<Wide>("10275.83975", 2) == "10275.83"
  expect truncated<Wide>("-100.0352", 2) == "-100.03"
  expect truncated<Wide>("-0.009", 2) == "0"
  expect truncated<Wide>("12.5", 2) == "12.5"
}

test "cutting any amount drops the end of its text" (seed: u64, places: Places) {
  var rng = random.new(seed)
  number = random_amount(edit rng)
  text = number.full_text()
  wanted = model.read(text[..text.size - max(number.places - places, 0)]).shortest().full_text()
  expect truncated<Wide>(text, places) == wanted and truncated<Limbs>(text, places) == wanted
}
