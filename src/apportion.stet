// Deals out the last few units of a split, when all the shares together fit in one limb.
part proofs/apportion

import masks
import ./fairness { excess, keeps_unit }
import ./form { Small, small_limit }

const lanes = 16

// Rounds each part down, and gives the units that are left over to the parts that lost the most,
// one each. A tie goes to the earlier share.
pub simd fn split(units: Small, weights: [Small], total: Small) -> List<u32> {
  require units < total, weights.size < small_limit
  proved require weights.sum() == total
  claim never panics
  claim result.size == weights.size
  claim result.sum() == units
  claim every i in 0..weights.size {
    every j in 0..weights.size {
      keeps_unit(
        excess(result[i], units, weights[i], total),
        excess(result[j], units, weights[j], total),
        total,
        i < j,
      )
    }
  }

  ratio = u32((u64(units) << 32) / total)
  var parts = List.filled(weights.size, u32(0))
  var losses = List.filled(weights.size.round_up(lanes), i32(0))
  var given = 0
  for at, weight in weights {
    invariant 0 <= given <= at * small_limit
    invariant given == parts[..at].sum()
    invariant given * total + losses[..at].sum() == units * weights[..at].sum()
    invariant every i in 0..at { losses[i] == -excess(parts[i], units, weights[i], total) }
    invariant every i in 0..losses.size { 0 <= losses[i] < total }
    invariant every i in at..losses.size { losses[i] == 0 }
    invariant every part in parts { part < small_limit }

    (floor, loss) = rounded_down(units, weight, total, ratio)
    parts[at] = floor
    losses[at] = loss
    given += floor
  }

  spec floors = parts
  spec wanted = units - given
  prove losses.sum() == losses[..weights.size].sum() + losses[weights.size..].sum()
  prove losses[weights.size..].sum() == 0
  prove losses.sum() == wanted * total
  proof enough_have_lost(losses, wanted, total)

  cutoff = cutoff_for(losses, units - given, total)
  for at, edit part in parts {
    invariant parts.size == weights.size
    invariant parts.sum() == given + over(losses[..at], cutoff)
    invariant every i in 0..parts.size {
      parts[i] == floors[i] + Int(i < at and losses[i] > cutoff)
    }

    part += u32(losses[at] > cutoff)
  }

  prove over(losses[weights.size..], cutoff) == 0
  prove over(losses[..weights.size], cutoff) == over(losses, cutoff)

  left_over = Size.of(units - parts.sum(part => Int(part))) else panic("too much was given out")
  var from: Size = 0
  for ties in 0..left_over {
    invariant parts.size == weights.size and parts.sum() == units - left_over + ties
    invariant from <= weights.size
    invariant losses[from..].count(loss => loss == cutoff) >= left_over - ties
    invariant every i in 0..parts.size {
      parts[i] == floors[i] + Int(losses[i] > cutoff or (losses[i] == cutoff and i < from))
    }

    at = from + (losses[from..].find(cutoff) else panic("enough parts lost just the cutoff"))
    proof first_tie(losses, cutoff, from, at)
    parts[at] += 1
    from = at + 1
  }

  prove every i in 0..parts.size {
    excess(parts[i], units, weights[i], total)
      == (if losses[i] > cutoff or (losses[i] == cutoff and i < from) { total } else { 0 })
        - losses[i]
  }

  parts
}

// Returns a weight's part, rounded down, and what that lost, times the total. `ratio` is
// units / total to 32 bits, so multiplying by it gives the part or one less.
inline fn rounded_down(units: Small, weight: Small, total: Small, ratio: u32) -> (u32, i32) {
  proved require units < total and ratio == (units << 32) / total
  claim result.0 * total + result.1 == units * weight
  claim 0 <= result.1 < total and result.0 <= weight

  // The loss is below twice the total, so it can be worked out modulo 2^32.
  estimate = u32((u64(weight) * u64(ratio)) >> 32)
  proof estimate_is_close(units, weight, total, ratio, estimate)
  loss = i32.wrap(u32(units) *% u32(weight) -% estimate *% u32(total))
  (estimate + u32(loss >= i32(total)), if loss >= i32(total) { loss - i32(total) } else { loss })
}

spec fn over(losses: [i32], cutoff: Int) -> Int { losses.count(loss => loss > cutoff) }

// Finds a loss that at most `wanted` losses are over, and that enough others equal to make up the
// rest. A few counts cost far less than a sort.
fn cutoff_for(losses: [i32], wanted: Int, total: Small) -> i32 {
  proved require losses.size % lanes == 0 and 0 <= wanted <= over(losses, 0)
  proved require every loss in losses { loss < total }
  claim result >= 0 and over(losses, result) <= wanted
  claim over(losses, result) == wanted
    or (result > 0 and over(losses, result) + losses.count(loss => loss == result) > wanted)

  var low: i32 = 0, high = i32(total), over_high = 0
  while low < high and over_high < wanted {
    decreases high - low
    invariant 0 <= low <= high and over_high == over(losses, high) and over_high <= wanted
    invariant low == 0 or over(losses, low - 1) > wanted

    middle = low + (high - low) / 2
    count = count_over(losses, middle)
    if count <= wanted { (high, over_high) = (middle, count) } else { low = middle + 1 }
  }

  high
}

// `losses` is padded with zeros to whole rows of lanes.
simd fn count_over(losses: [i32], cutoff: i32) -> Int {
  proved require losses.size % lanes == 0
  claim result == over(losses, cutoff)

  var count = 0, at: Size = 0
  while at + lanes <= losses.size {
    invariant 0 <= count <= at  // This leaves the loop with no overflow guard.
    invariant at <= losses.size and at % lanes == 0 and count == over(losses[..at], cutoff)

    row = masks.bitmask_x16(k => losses[at + k] > cutoff)
    proof row_is_counted(losses, cutoff, at, row)
    count += row.count_ones()
    at += lanes
  }

  count
}
