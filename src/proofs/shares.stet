// A lemma about splitting.
part of shares

// Giving every part the same sign and places does the same to their sum.
proof fn scaled_parts<F: Form>(magnitudes: [F], parts: [Amount<F>], places: Int, factor: Int) {
  require parts.size == magnitudes.size
  require every at in 0..parts.size {
    parts[at].units_at(places) == magnitudes[at].value() * factor
  }

  claim parts.sum(part => part.units_at(places)) == sum_of(magnitudes) * factor
  decreases parts.size

  last = parts.size - 1
  if last >= 0 {
    scaled_parts(magnitudes[..last], parts[..last], places, factor)
  }
}
