// Deals out the last few units of a split, when all the shares together fit in one limb.
import masks
import ./form { Small, small_limit }

const lanes = 16

// Rounds each part down, and gives the units that are left over to the parts that lost the most,
// one each. A tie goes to the earlier share.
pub simd fn split(units: Small, weights: [Small], total: Small) -> List<u32> {
  require units < total, weights.size < small_limit
  proved require weights.sum() == total
  claim result.size == weights.size
  claim result.sum() == units

  // Multiplying by units / total, to 32 bits, gives each part or one less.
  ratio = u32((u64(units) << 32) / total)
  var parts = List.filled(weights.size, u32(0))
  var losses = List.filled(weights.size.round_up(lanes), i32(0))
  var given = 0
  for at, weight in weights {
    invariant 0 <= given <= at * small_limit

    // The loss is below twice the total, so it can be worked out modulo 2^32.
    estimate = u32((u64(weight) * u64(ratio)) >> 32)
    loss = i32.wrap(u32(units) *% u32(weight) -% estimate *% u32(total))
    floor = estimate + u32(loss >= i32(total))
    parts[at] = floor
    losses[at] = if loss >= i32(total) { loss - i32(total) } else { loss }
    given += floor
  }

  cutoff = cutoff_for(losses, units - given, total)
  for at, edit part in parts { part += u32(losses[at] > cutoff) }

  left_over = Size.of(units - parts.sum(part => Int(part))) else panic("too much was given out")
  var from: Size = 0
  for ties in 0..left_over {
    invariant parts.size == weights.size and parts.sum() == units - left_over + ties

    at = from + (losses[from..].find(cutoff) else panic("enough parts lost just the cutoff"))
    parts[at] += 1
    from = at + 1
  }

  parts
}

// Finds a loss that at most `wanted` losses are over, and that enough others equal to make up the
// rest. A few counts cost far less than a sort.
fn cutoff_for(losses: [i32], wanted: Int, total: Small) -> i32 {
  var low: i32 = 0, high = i32(total), over_high = 0
  while low < high and over_high < wanted {
    decreases high - low

    middle = low + (high - low) / 2
    over = count_over(losses, middle)
    if over <= wanted { (high, over_high) = (middle, over) } else { low = middle + 1 }
  }

  high
}

// `losses` is padded with zeros to whole rows of lanes.
simd fn count_over(losses: [i32], cutoff: i32) -> Int {
  var count = 0, at: Size = 0
  while at + lanes <= losses.size {
    invariant 0 <= count <= at  // This leaves the loop with no overflow guard.

    count += masks.bitmask_x16(k => losses[at + k] > cutoff).count_ones()
    at += lanes
  }

  count
}
