// Lemmas about the values of digits.
part of numeral

pub proof fn value_of_joined(first: [u8], second: [u8]) {
  decreases second.size
  claim value_of(first + second) == value_of(first) * 10.power(second.size) + value_of(second)

  if second.size > 0 {
    value_of_joined(first, second[..second.size - 1])
    prove (first + second)[..first.size + second.size - 1] == first + second[..second.size - 1]
  }
}

pub proof fn value_is_bounded(digits: [u8]) {
  require are_digits(digits)
  claim value_of(digits) < 10.power(digits.size)
  claim if digits.size > 0 and digits[0] != '0' { value_of(digits) >= 10.power(digits.size - 1) }
}

pub proof fn zeros_are_nothing(zeros: [u8]) {
  require every byte in zeros { byte == '0' }
  claim value_of(zeros) == 0
}
