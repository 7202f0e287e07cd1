// Decimal arithmetic done slowly with big integers, from the words of the spec and the README.
import big { Integer }
import random
import ./form_checks { fits, random_number, ten_to, whole }

// The number is units / 10^places.
pub data Number { units: Integer, places: Int }

// Writes all of the number's places, even if they're zeros.
pub fn Number.full_text(self) -> Text {
  digits = "{@units.abs()}".pad_start(@places + 1, '0')
  point = digits.size - @places
  sign = if @units.negative { "-" } else { "" }
  if @places == 0 { "{sign}{digits}" } else { "{sign}{digits[..point]}.{digits[point..]}" }
}

pub fn Number.units_at(self, places: Int) -> Integer { @units.mul(ten_to(places - @places)) }

// The same number, with as few places as it can have, but no fewer than `min_places`.
pub fn Number.shortest(self, min_places: Int = 0) -> Number {
  for places in min_places..@places {
    parts = @units.div_rem_floor(ten_to(@places - places)) else panic("a power isn't 0")
    if parts.remainder.is_zero() { return Number { units: parts.quotient, places } }
  }

  places = max(@places, min_places)
  Number { units: @units_at(places), places }
}

pub fn Number.is_held(self) -> Bool { fits(@units) and @places < 36 }

pub fn Number.plus(self, other: Number) -> Number {
  places = max(@places, other.places)
  Number { units: @units_at(places).add(other.units_at(places)), places }
}

pub fn Number.minus(self, other: Number) -> Number {
  @plus(Number { ..other, units: other.units.neg() })
}

pub fn Number.times(self, other: Number) -> Number {
  Number { units: @units.mul(other.units), places: @places + other.places }
}

pub fn Number.divided_by(self, other: Number, scale: Int) -> Number? {
  dividend = @units.mul(ten_to(scale + other.places))
  units = try dividend.div_rounded(other.units.mul(ten_to(@places)), :half_even)
  Number { units, places: scale }
}

pub fn sum(numbers: [Number]) -> Number {
  var total = Number { units: whole(0), places: 0 }
  for number in numbers { total = total.plus(number) }
  total
}

// Each part is rounded down, and gains a unit if few enough others are ahead of it for one.
pub fn split(amount: Number, shares: [Number], scale: Int) -> List<Number> {
  exact = amount.shortest(scale)
  all_shares = sum(shares)
  floors = shares.map(share => {
    product = exact.units.abs().mul(share.units_at(all_shares.places))
    product.div_rem_floor(all_shares.units) else panic("someone has a share")
  })

  var left_over = exact.units.abs()
  for floor in floors { left_over = left_over.sub(floor.quotient) }

  List.filled_by(shares.size, at => {
    var ahead = 0
    for other_at, other in floors {
      order = other.remainder.compare(floors[at].remainder)
      if order > 0 or (order == 0 and other_at < at) { ahead += 1 }
    }

    units = floors[at].quotient.add_int(Int(whole(ahead).compare(left_over) < 0))
    Number { units: units.mul_int(exact.units.sign()), places: exact.places }
  })
}

pub fn read(text: Str) -> Number {
  units = Integer.parse_decimal(text.replace(".", "")) else panic("a test reads only numbers")
  Number { units, places: (text.cut('.').1 else "").size }
}

// Any amount that can be read. Most have few places, as a ledger's do.
pub fn random_amount(edit rng: random.Rng) -> Number {
  magnitude = random_number(edit rng)
  units = if rng.below(2) == 0 { magnitude } else { magnitude.neg() }
  places = if rng.below(3) == 0 { rng.below(36) } else { rng.below(5) }
  Number { units, places }.shortest()
}
