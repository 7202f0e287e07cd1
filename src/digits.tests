import random
import ./limbs { Limbs }
import ./model { random_amount }
import ./wide { Wide }

fn check_printed<F: Form>(text: Str, min_places: Int) {
  number = amount.parse<F>(text).shortest(min_places) catch _ { return }
  wanted = number.text(number.places)
  expect whole_size(number) == wanted.find_or_end('.')
  expect whole_size(number) + fraction_size(number) == wanted.size

  var out = List.filled(overshoot + wanted.size, u8(' '))
  put(edit out, out.size, number)
  expect out.utf8_lossy() == " ".repeat(overshoot) + wanted
}

test "every group of four digits is spread over its bytes" {
  for group in 0..10_000 {
    number = group * 10_000 + (9999 - group)
    expect (eight_digits(u64(number)) | zeros).le_bytes().utf8_lossy() == number.zero_pad(8)
  }
}

test "an amount is put as it's printed" (seed: u64) {
  var rng = random.new(seed)
  for _ in 0..20 {
    text = random_amount(edit rng).full_text()
    min_places = rng.below(1 + rng.below(36))
    check_printed<Wide>(text, min_places)
    check_printed<Limbs>(text, min_places)
  }
}

test "zeros are kept at every length" {
  for size in 0..20 {
    for places in 0..20 {
      check_printed<Wide>("0", places)
      check_printed<Wide>("-1{"0".repeat(size)}", places)
      check_printed<Wide>("0.{"0".repeat(size)}1", places)
    }
  }
}
