// What makes a split fair. These terms are only for claims.

// How far a part is above its exact share, which is units * weight / total. It's multiplied by the
// total, so that nothing is divided.
pub spec fn excess(part: Int, units: Int, weight: Int, total: Int) -> Int {
  opaque
  part * total - units * weight
}

// Whether a part has more right to its last unit than another part would have. Without that unit it
// would have lost more than the other has, or else as much, and it comes first.
pub spec fn keeps_unit(own_excess: Int, other_excess: Int, total: Int, is_first: Bool) -> Bool {
  total - own_excess > -other_excess or (total - own_excess == -other_excess and is_first)
}

// Whether no unit of the parts has a better claim on it from another part. So each is rounded down,
// and the spare units are with those that lost most, or with the earliest of a tie.
pub spec fn is_fair(parts: [Int], units: Int, weights: [Int], total: Int) -> Bool {
  parts.size == weights.size and every i in 0..parts.size {
    every j in 0..parts.size {
      keeps_unit(
        excess(parts[i], units, weights[i], total),
        excess(parts[j], units, weights[j], total),
        total,
        i < j,
      )
    }
  }
}

// Whether each part is less than one unit from its exact share.
pub spec fn is_near(parts: [Int], units: Int, weights: [Int], total: Int) -> Bool {
  parts.size == weights.size
    and every i in 0..parts.size { -total < parts[i] * total - units * weights[i] < total }
}

pub proof fn fair_is_near(parts: [Int], weights: [Int]) {
  spec units = parts.sum()
  spec total = weights.sum()

  require total > 0, is_fair(parts, units, weights, total)

  claim is_near(parts, units, weights, total)

  spec excesses = range_list(0, parts.size).map(i => excess(parts[i], units, weights[i], total))
  prove every n in 0..=parts.size {
    excesses[..n].sum() == parts[..n].sum() * total - units * weights[..n].sum()
  }

  prove excesses.sum() == 0
  prove every i in 0..parts.size { -total < excesses[i] < total } by {
    near_zero(excesses, total, i)
  }
}

// Numbers that add up to 0, and are at most `spread` apart, are all nearer than that to 0.
proof fn near_zero(numbers: [Int], spread: Int, at: Int) {
  require 0 <= at < numbers.size, spread > 0, numbers.sum() == 0
  require every number in numbers { -spread <= number - numbers[at] <= spread }
  claim -spread < numbers[at] < spread
}

// There's only one fair split, so both forms give it, on either of their paths.
pub proof fn only_one_is_fair(first: [Int], second: [Int], weights: [Int]) {
  spec units = first.sum()
  spec total = weights.sum()

  require total > 0, second.sum() == units
  require is_fair(first, units, weights, total), is_fair(second, units, weights, total)

  claim first == second

  prove every i in 0..first.size { first[i] <= second[i] } by {
    is_no_larger(first, second, weights, i)
  }

  // The same holds the other way around.
  prove every i in 0..first.size { second[i] <= first[i] } by {
    is_no_larger(second, first, weights, i)  // with the two swapped
  }
}

proof fn is_no_larger(first: [Int], second: [Int], weights: [Int], at: Int) {
  spec units = first.sum()
  spec total = weights.sum()

  require total > 0, second.sum() == units, 0 <= at < first.size
  require is_fair(first, units, weights, total), is_fair(second, units, weights, total)

  claim first[at] <= second[at]

  // If one part were larger, fairness would let no other be smaller, and so the sums would differ.
  if first[at] > second[at] {
    prove every i in 0..first.size { first[i] >= second[i] } by {
      excess_grows(second[at], first[at], units, weights[at], total)
      excess_grows(first[i], second[i], units, weights[i], total)
    }

    prove every n in 0..=first.size { first[..n].sum() >= second[..n].sum() + Int(at < n) }
  }
}

proof fn excess_grows(less: Int, more: Int, units: Int, weight: Int, total: Int) {
  require total > 0
  claim if less < more {
    excess(less, units, weight, total) + total <= excess(more, units, weight, total)
  }
}
