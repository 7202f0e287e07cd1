// Checks that any form has to pass. They compare it with big integers.
import big { Integer }
import random
import ./form { Form, Halves, Order, Short, Small, half_limit }

pub fn whole(n: Int) -> Integer { Integer.from_int(n) }
pub fn ten_to(exponent: Int) -> Integer { whole(10).pow(exponent) }
pub fn fits(n: Integer) -> Bool { n.abs().compare(ten_to(36)) < 0 }

fn exact<F: Form>(n: F) -> Integer {
  halves = n.halves()
  whole(halves.high).mul_int(half_limit).add_int(halves.low)
}

fn stored<F: Form>(n: Integer) -> F {
  parts = n.div_rem_floor(ten_to(18)) else panic("10^18 isn't 0")
  high = parts.quotient.to_int() else panic("n has at most 36 digits")
  low = parts.remainder.to_int() else panic("a remainder has at most 18 digits")
  F.from_halves(Halves { high, low })
}

fn if_held(n: Integer) -> Integer? {
  if fits(n) and not n.negative { n } else { none }
}

// The numbers at which a limb or a word carries, and their neighbors.
pub fn edges() -> List<Integer> {
  powers = [0, 9, 18, 27, 36].map(n => ten_to(n)) + [32, 63, 64, 65, 119].map(n => whole(2).pow(n))
  powers.flat_map(power => [-1, 0, 1].map(step => power.add_int(step))).filter(n => fits(n))
}

// Every length is equally likely, and runs of 0s and 9s are common, since they make long carries.
pub fn random_number(edit rng: random.Rng) -> Integer {
  var n = whole(0), digit = 0
  has_runs = rng.below(2) == 0
  for _ in 0..=rng.below(36) {
    if not has_runs {
      digit = rng.below(10)
    } else if rng.below(6) == 0 {
      digit = [0, 9, 0, 9, 1, 5][rng.below(6)]
    }

    n = n.mul_int(10).add_int(digit)
  }

  n
}

fn check_pair<F: Form>(a: Integer, b: Integer) {
  x = stored<F>(a)
  y = stored<F>(b)
  expect exact(x) == a
  expect x.is_zero() == a.is_zero()
  expect x.is_odd() == a.magnitude.is_odd()
  expect x.compare(y) == Order.all[a.compare(b) + 1]
  expect x.plus(y).map(n => exact(n)) == if_held(a.add(b))
  expect x.minus(y).map(n => exact(n)) == if_held(a.sub(b))
  expect x.times(y).map(n => exact(n)) == if_held(a.mul(b))

  if y.small() is some(factor) {
    expect whole(factor) == b
    addends: [Small; 3] = [0, factor, 999_999_999]
    for addend in addends {
      expect x.times_small_plus(factor, addend).map(n => exact(n))
        == if_held(a.mul(b).add_int(addend))
    }
  } else {
    expect b.compare(ten_to(9)) >= 0
  }
}

fn check_division<F: Form>(a: Integer, b: Integer, divisor: Integer) {
  found = stored<F>(a).times_over(stored<F>(b), stored<F>(divisor))
  if a.mul(b).div_rem_floor(divisor) is some(wanted) and fits(wanted.quotient) {
    expect found.map(it => (exact(it.quotient), exact(it.remainder)))
      == some((wanted.quotient, wanted.remainder))
  } else {
    expect found is none
  }
}

pub fn check_powers<F: Form>() {
  for exponent in 0..36 { expect exact(F.power_of_ten(exponent)) == ten_to(exponent) }
}

// The largest numbers fill a column soonest.
pub fn check_sums<F: Form>() {
  largest = form.short_limit - 1
  for count in [0, 1, 31, 256, 257, 1845, 6000] {
    left = List.filled_by(count, at => Short(largest - at))
    right = List.filled(count, Short(largest))
    sum = whole(left.sum(number => Int(number)))
    for multiplies in [false, true] {
      (first, second) = F.sums(left, right, multiplies)
      expect exact(first) == sum
      expect exact(second) == (if multiplies { sum } else { whole(count) }).mul_int(largest)
    }
  }
}

pub fn check_edges<F: Form>() {
  numbers = edges()
  for a in numbers {
    for b in numbers {
      check_pair<F>(a, b)
      for divisor in numbers { check_division<F>(a, b, divisor) }
    }
  }
}

pub fn check_random<F: Form>(seed: u64) {
  var rng = random.new(seed)
  for _ in 0..20 {
    a = random_number(edit rng)
    b = random_number(edit rng)
    check_pair<F>(a, b)
    check_division<F>(a, b, random_number(edit rng))

    // A quotient that's exact, or nearly so, is where an estimated digit goes wrong.
    for step in [-1, 0, 1] {
      if if_held(b.add_int(step)) is some(divisor) { check_division<F>(a, b, divisor) }
    }
  }
}
