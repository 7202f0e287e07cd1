// Only LF or CR LF ends a ledger's line. An editor may start a new line at other characters too, so
// what looks like an entry after one of those could be part of a comment.
import masks

const lanes = 64

// Whether one of Unicode's other mandatory breaks begins here.
pub spec fn is_stray_at(text: [u8], at: Int) -> Bool {
  rest = text[at.clamp(0, text.size)..]
  (rest.starts_with("\r") and not rest.starts_with("\r\n"))
    or rest.starts_with("\u{b}")
    or rest.starts_with("\u{c}")
    or rest.starts_with("\u{85}")
    or rest.starts_with("\u{2028}")
    or rest.starts_with("\u{2029}")
}

// Returns where the first line break is that's neither LF nor CR LF.
pub simd fn find_stray(text: [u8]) -> Size? {
  claim if result is some(at) { is_stray_at(text, at) }
  claim every at in 0..(result else text.size) { not is_stray_at(text, at) }

  var at: Size = 0
  while at + lanes + 2 <= text.size {
    invariant every i in 0..at { not is_stray_at(text, i) }

    bytes = text[at..at + lanes + 2]
    found = masks.bitmask_x64(k => is_stray(bytes[k], bytes[k + 1], bytes[k + 2]))
    prove every i in at..at + lanes { has_bit(found, i - at) == is_stray_at(text, i) }
    if found != 0 { return at + found.trailing_zeros() }
    at += lanes
  }

  for last in at..text.size {
    if is_stray(text[last], text.get(last + 1) else 0, text.get(last + 2) else 0) { return last }
  }

  none
}

// These look at a byte and the ones after it, and don't branch.
inline fn is_stray(first: u8, second: u8, third: u8) -> Bool {
  is_ascii_stray(first, second)
    | ((first == 0xc2) & (second == 0x85))
    | ((first == 0xe2) & (second == 0x80) & ((third == 0xa8) | (third == 0xa9)))
}

pub inline fn is_ascii_stray(first: u8, second: u8) -> Bool {
  (first == 0x0b) | (first == 0x0c) | ((first == '\r') & (second != '\n'))
}
