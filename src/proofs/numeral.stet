// Lemmas about the values of digits.
part of numeral

pub proof fn value_of_joined(first: [u8], second: [u8]) {
  decreases second.size
  claim value_of(first + second) == value_of(first) * 10.power(second.size) + value_of(second)

  if second.size > 0 { value_of_joined(first, second[..second.size - 1]) }
}

pub proof fn value_is_bounded(digits: [u8]) {
  require are_digits(digits)
  claim value_of(digits) < 10.power(digits.size)
  claim if digits.size > 0 and digits[0] != '0' { value_of(digits) >= 10.power(digits.size - 1) }
}

pub proof fn zeros_are_nothing(zeros: [u8]) {
  require every byte in zeros { byte == '0' }
  claim value_of(zeros) == 0
}

pub proof fn joined_comes_apart(is_negative: Bool, before: [u8], after: [u8]) {
  require are_digits(before), are_digits(after), before.size > 0

  spec text = joined(is_negative, before, after)
  claim has_minus(text) == is_negative and whole(text) == before and fraction(text) == after
  claim is_number(text)
}

// Zeros at the end of a fraction don't change what it means.
proof fn padded_value(before: [u8], after: [u8], places: Int) {
  spec needed = significant_size(after)

  require needed <= places

  claim value_of(before + after[..places.clamp(0, after.size)]) * 10.power(places - after.size)
    == value_of(before + after[..needed]) * 10.power(places - needed)

  spec kept = places.clamp(0, after.size)
  value_of_joined(before + after[..needed], after[needed..kept])
  zeros_are_nothing(after[needed..kept])
  power_of_sum(10, kept - needed, places - kept)
}

// `after` is the fraction `exact`, with zeros added to its end or left off.
pub proof fn joined_means(is_negative: Bool, before: [u8], exact: [u8], after: [u8]) {
  spec needed = significant_size(exact)

  require are_digits(before), are_digits(exact), before.size > 0
  require after.size >= needed, after[..needed] == exact[..needed]
  require every at in needed..after.size { after[at] == '0' }

  spec text = joined(is_negative, before, after)
  spec units = value_of(before + exact)
  claim means(text, if is_negative { -units } else { units }, exact.size)
  claim whole(text) == before and fraction(text) == after and needed_places(text) == needed
  claim if (before.size == 1 or before[0] != '0') and (units > 0 or not is_negative) {
    is_tidy(text)
  }

  prove are_digits(after) and significant_size(after) == needed
  joined_comes_apart(is_negative, before, after)
  padded_value(before, after, exact.size)
  padded_value(before, after, after.size)
  padded_value(before, exact, exact.size)
}

pub proof fn digits_are_chars(digits: [u8]) {
  require are_digits(digits)
  claim digits.char_count() == digits.size
}

pub proof fn padding_keeps_value(digits: [u8], width: Int) {
  require are_digits(digits)

  spec padded = digits.pad_start(width, '0')
  claim are_digits(padded) and value_of(padded) == value_of(digits)
  claim padded.size == max(width, digits.size) and (padded.size == width or padded == digits)

  digits_are_chars(digits)
  value_of_joined(repeated_byte('0', width - digits.size), digits)
  zeros_are_nothing(repeated_byte('0', width - digits.size))
}

pub proof fn more_places(text: [u8], places: Int) {
  spec needed = needed_places(text)

  require needed <= places

  claim units_at(text, places) == units_at(text, needed) * 10.power(places - needed)

  padded_value(whole(text), fraction(text), places)
}
