import ./limbs { Limbs }
import ./wide { Wide }

fn kept_in<F: Form>(rate: Str, whole: Str, scale: amount.Places) -> Text {
  reserve = of(amount.parse<F>(rate)) else return "out_of_range"
  reserve.kept_of(amount.parse<F>(whole).shortest(scale)).text(0) catch refusal { refusal.name }
}

// Returns what both forms keep, or the name of their refusal.
fn kept(rate: Str, whole: Str, scale: amount.Places = 2) -> Text {
  found = kept_in<Wide>(rate, whole, scale)
  expect kept_in<Limbs>(rate, whole, scale) == found
  found
}

test "a reserve is rounded half to even" {
  expect kept("12.5", "10275.83") == "1284.48"
  expect kept("12.5", "1") == "0.12"
  expect kept("13.5", "1") == "0.14"
  expect kept("12.5{"0".repeat(29)}1", "1") == "0.13"
  expect kept("10", "125", scale: 0) == "12"
}

test "a reserve may be nothing or everything" {
  expect kept("0", "9".repeat(34)) == "0"
  expect kept("100", "100.03") == "100.03"
  expect kept("100.01", "1") == "out_of_range"
}

test "nothing is kept of a loss, however large" {
  expect kept("12.5", "-{each("0.01", "9".repeat(34))}") == "0"
}

test "a reserve is refused if its product needs more than 36 digits" {
  expect kept("10", "9".repeat(33)) == "{"9".repeat(32)}.9"
  expect kept("10", "1{"0".repeat(33)}") == "too_large"
  expect kept("0.5", "1", scale: 35) == "too_large"
}
