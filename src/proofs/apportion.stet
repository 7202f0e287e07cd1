// Lemmas about estimating parts and counting losses.
part of apportion

// Multiplying by the ratio gives the part that's rounded down, or one less.
proof fn estimate_is_close(units: Int, weight: Int, total: Int, ratio: Int, estimate: Int) {
  require 0 <= units < total, 0 <= weight < small_limit
  require ratio == (units << 32) / total, estimate == (weight * ratio) >> 32
  claim 0 <= units * weight - estimate * total < 2 * total

  spec lost = units * (1 << 32) - ratio * total
  spec dropped = weight * ratio - estimate * (1 << 32)
  prove 0 <= lost < total and 0 <= dropped < 1 << 32  // Both are remainders.

  // Each of the two roundings costs less than one unit.
  prove (units * weight - estimate * total) * (1 << 32) == weight * lost + dropped * total
  prove 0 <= weight * lost <= small_limit * total and 0 <= dropped * total <= (1 << 32) * total
}

// Each part has lost less than a unit, so more parts have lost something than there are units left.
proof fn enough_have_lost(losses: [i32], wanted: Int, total: Int) {
  require total > 0, losses.sum() == wanted * total
  require every loss in losses { 0 <= loss < total }
  claim 0 <= wanted <= over(losses, 0)

  losses_are_bounded(losses, total)
}

proof fn losses_are_bounded(losses: [i32], total: Int) {
  require every loss in losses { 0 <= loss < total }
  claim 0 <= losses.sum() <= over(losses, 0) * total
}

// Passing the first tie leaves one tie fewer.
proof fn first_tie(losses: [i32], cutoff: Int, from: Int, at: Int) {
  require 0 <= from <= at < losses.size, losses[at] == cutoff
  require every i in from..at { losses[i] != cutoff }
  claim losses[at + 1..].count(loss => loss == cutoff)
    == losses[from..].count(loss => loss == cutoff) - 1
}

// The mask's bits count the row's losses that are over the cutoff.
proof fn row_is_counted(losses: [i32], cutoff: Int, at: Int, row: u16) {
  require 0 <= at, at + lanes <= losses.size
  require every k in 0..lanes { has_bit(row, k) == (losses[at + k] > cutoff) }
  claim over(losses[..at + lanes], cutoff) == over(losses[..at], cutoff) + row.count_ones()

  prove every k in 0..=lanes {
    over(losses[..at + k], cutoff) == over(losses[..at], cutoff) + bits_below(row, k)
  }

  prove bits_below(row, lanes) == row.count_ones()
}

spec fn bits_below(row: u16, count: Int) -> Int {
  decreases count

  if count <= 0 { 0 } else { bits_below(row, count - 1) + Int(has_bit(row, count - 1)) }
}
