import random
import ./form
import ./limbs { Limbs }
import ./model { Number, random_amount }
import ./wide { Wide }

fn parts_in<F: Form>(whole: Str, shares: Str, scale: Places) -> Text {
  holdings = shares.words().map(share => amount.parse<F>(share))
  found = of(holdings).split(amount.parse<F>(whole), scale) catch refusal { return refusal.name }
  List.filled_by(found.units.size, at => found.get(at).text(found.places)).join(" ")
}

// Returns the parts that both forms give, or the name of their refusal.
fn parts(whole: Str, shares: Str, scale: Places = 2) -> Text {
  printed = parts_in<Wide>(whole, shares, scale)
  expect parts_in<Limbs>(whole, shares, scale) == printed
  printed
}

test "spare cents go to the parts that lost most, and then to the earliest" {
  expect parts("100", "1 1 1") == "33.34 33.33 33.33"
  expect parts("100", "1 2") == "33.33 66.67"
  expect parts("0.02", "1 1 1") == "0.01 0.01 0.00"
  expect parts("10", "0.5 1.25 3") == "1.05 2.63 6.32"
  expect parts("0.01", "0 1 1") == "0.00 0.01 0.00"
  expect parts("0", "1 2") == "0.00 0.00"
}

test "a loss is split as a gain is" { expect parts("-100", "1 1 1") == "-33.34 -33.33 -33.33" }

test "the parts have more places if the amount needs them" {
  expect parts("1.001", "1 1") == "0.501 0.500"
}

test "the largest amount can be split by the largest shares" {
  largest = "9".repeat(36)
  expect parts(largest, "{"9".repeat(35)}8 1", 0) == "{"9".repeat(35)}8 1"
  expect parts(largest, "1 1", 1) == "too_large"
  expect parts("1", "{largest} 1") == "too_large"
}

test "nothing can be split among no shares" { expect parts("1", each("", "0 0")) == "zero_divisor" }

test "the parts add up, are fair, and agree with the model" (seed: u64) {
  var rng = random.new(seed)
  whole = random_amount(edit rng)
  scale = rng.below(5)
  shares = List.filled_by(1 + rng.below(5), _ => {
    share = random_amount(edit rng)
    Number { units: share.units.abs(), places: min(share.places, 2) }.shortest()
  })

  printed = parts(whole.full_text(), shares.map(share => share.full_text()).join(" "), scale)
  all_shares = model.sum(shares)
  if all_shares.units.is_zero() {
    expect printed == "zero_divisor"
    return
  }

  if not all_shares.is_held() or not whole.shortest(scale).is_held() {
    expect printed == "too_large"
    return
  }

  found = printed.words().map(part => model.read(part))
  expect found == model.split(whole, shares, scale)
  expect model.sum(found).shortest() == whole

  // The error is scaled by all the shares, so that nothing is divided.
  for at, part in found {
    error = part.times(all_shares).minus(whole.times(shares[at]))
    expect error.units_at(part.places + all_shares.places).abs().compare(all_shares.units) < 0
  }
}

// Few different weights make ties, and large ones bring the total close to a limb's limit.
test "small weights give the parts that large ones would" (seed: u64) {
  var rng = random.new(seed)
  count = 1 + rng.below(70)
  most = [2, 5, 5000, 999_999_999 / count][rng.below(4)]
  small = List.filled_by(count, _ => Small(most - rng.below(1 + rng.below(most))))
  large = small.map(weight => Wide.from_halves(form.Halves { high: 0, low: weight }))
  total = Wide.from_halves(form.Halves { high: 0, low: small.sum(weight => Int(weight)) })
  for _ in 0..5 {
    units = amount.parse<Wide>(random_amount(edit rng).full_text()).units
    expect split_by_small(units, small, total) == split_by_large(units, large, total)
  }
}

test "a split is the same on each side of the largest small total" {
  expect parts("9999999.98", "999999998 1") == "9999999.97 0.01"
  expect parts("9999999.99", "999999999 1") == "9999999.98 0.01"
}
