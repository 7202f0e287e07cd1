import ./limbs { Limbs }
import ./wide { Wide }

fn is_left_out_in<F: Form>(least: Str, held: Str, total: Str, shared: Str) -> Bool {
  rule = of(1, amount.parse<F>(least)) else panic("it's 0 or more")
  (own, all) = (amount.parse<F>(held), amount.parse<F>(total))
  rule.leaves_out(own, all.shortest(own.places), amount.parse<F>(shared).shortest(2))
}

// Returns what both forms say, at a scale of 2.
fn is_left_out(least: Str, held: Str, total: Str, shared: Str) -> Bool {
  found = is_left_out_in<Wide>(least, held, total, shared)
  expect is_left_out_in<Limbs>(least, held, total, shared) == found
  found
}

test "a proportion is compared before any rounding, and exactly the minimum is enough" {
  expect is_left_out(
    "10",
    held: each("0", "9.996", "9.{"9".repeat(33)}"),
    total: "100",
    shared: "100",
  )
  expect not is_left_out("10", held: each("10", "10.001", "100"), total: "100", shared: "100")
  expect not is_left_out("10", held: "1", total: "3", shared: "30")
  expect is_left_out("10", held: "1", total: "3", shared: "29.99")
}

test "nobody is left out of a loss or of nothing, or by a minimum of 0" {
  held = each("0", "1")
  expect not is_left_out(each("10", "9".repeat(36)), held, total: "20", shared: each("0", "-100"))
  expect not is_left_out("0", held, total: "20", shared: "0.01")
}

test "no figure is too large to compare" {
  (most, huge) = ("{"9".repeat(34)}.99", "9".repeat(36))
  expect not is_left_out(most, held: huge, total: huge, shared: most)
  expect is_left_out(most, held: "{"9".repeat(35)}8", total: huge, shared: most)
  expect is_left_out(each("1{"0".repeat(34)}", huge), held: huge, total: huge, shared: most)
}
