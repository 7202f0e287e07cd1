// What a written number means. These terms are only for claims, and every way of reading or
// printing a number is held to them.
part proofs/numeral

pub spec fn are_digits(text: [u8]) -> Bool {
  every byte in text { '0' <= byte <= '9' }
}

pub spec fn value_of(digits: [u8]) -> Int { value_of_digits(digits, 10) }

pub spec fn has_minus(text: [u8]) -> Bool { text.size > 0 and text[0] == '-' }

pub spec fn unsigned(text: [u8]) -> [u8] {
  if has_minus(text) { text[1..] } else { text }
}

// What's before the point, and what's after it.
pub spec fn whole(text: [u8]) -> [u8] { unsigned(text).cut('.').0 }
pub spec fn fraction(text: [u8]) -> [u8] { unsigned(text).cut('.').1 else [] }

// Whether it looks like 1200, 1200.5 or -4.3275.
pub spec fn is_number(text: [u8]) -> Bool {
  are_digits(whole(text))
    and are_digits(fraction(text))
    and whole(text).size > 0
    and (fraction(text).size > 0 or unsigned(text).cut('.').1 is none)
}

// The number times 10^places, with any further places left out.
pub spec fn units_at(text: [u8], places: Int) -> Int {
  magnitude = value_of(whole(text) + fraction(text)[..places.clamp(0, fraction(text).size)])
    * 10.power(places - fraction(text).size)
  if has_minus(text) { -magnitude } else { magnitude }
}

// How many digits there are, up to the last that isn't 0.
pub spec fn significant_size(digits: [u8]) -> Int {
  claim 0 <= result <= digits.size and (result == 0 or digits[result - 1] != '0')
  claim every at in result..digits.size { digits[at] == '0' }

  if digits.last() == some('0') { significant_size(digits[..digits.size - 1]) } else { digits.size }
}

// The fewest places that can hold the number exactly.
pub spec fn needed_places(text: [u8]) -> Int { significant_size(fraction(text)) }

// Whether the text is a number, and is exactly units / 10^places.
pub spec fn means(text: [u8], units: Int, places: Int) -> Bool {
  is_number(text) and needed_places(text) <= places and units_at(text, places) == units
}

// Whether it has no 0 at its start that could be left out, and isn't a 0 with a minus sign.
pub spec fn is_tidy(text: [u8]) -> Bool {
  (whole(text).size == 1 or whole(text).first() != some('0'))
    and not (has_minus(text) and units_at(text, fraction(text).size) == 0)
}

// A number's text, from its sign and the digits on each side of its point.
pub spec fn joined(is_negative: Bool, before: [u8], after: [u8]) -> [u8] {
  sign: [u8] = if is_negative { ['-'] } else { [] }
  if after.size == 0 { sign + before } else { sign + before + ['.'] + after }
}
