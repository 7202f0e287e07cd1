// What makes a split fair. These terms are only for claims.

// How far a part is above its exact share, which is units * weight / total. It's multiplied by the
// total, so that nothing is divided.
pub spec fn excess(part: Int, units: Int, weight: Int, total: Int) -> Int {
  opaque
  part * total - units * weight
}

// Whether a part has more right to its last unit than another part would have. Without that unit it
// would have lost more than the other has, or else as much, and it comes first.
pub spec fn keeps_unit(own_excess: Int, other_excess: Int, total: Int, is_first: Bool) -> Bool {
  total - own_excess > -other_excess or (total - own_excess == -other_excess and is_first)
}
