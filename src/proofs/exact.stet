// Lemmas about exact numbers.
part of exact

// More places don't change a number's value.
pub proof fn rescaled(units: Int, places: Int, finer: Int) {
  require 0 <= places <= finer <= all_places
  claim number(units * 10.power(finer - places), finer).value == number(units, places).value

  power_of_sum(10, finer - places, all_places - finer)
}

pub proof fn fits_by_units(units: Int, places: Int) {
  claim number(units, places).fits() == (places <= max_exponent and -limit() < units < limit())
}

pub proof fn sum_of_joined(first: [Figure], second: [Figure]) {
  claim sum(first + second) == sum(first).plus(sum(second))
  claim turnover(first + second) == turnover(first) + turnover(second)
}

// A number fits if a larger one with more places does.
pub proof fn smaller_fits(small: Figure, large: Figure) {
  claim if large.fits()
      and small.value.abs() <= large.value.abs()
      and small.places <= large.places {
    small.fits()
  }

  if small.places <= large.places <= all_places {
    power_of_sum(10, large.places - small.places, all_places - large.places)
  }
}

pub proof fn prefixes_fit(numbers: [Figure]) {
  claim if fits_in_any_order(numbers) {
    fits_in_order(numbers) and every n in 0..=numbers.size { fits_in_any_order(numbers[..n]) }
  }

  if fits_in_any_order(numbers) {
    prove every n in 0..=numbers.size { fits_in_any_order(numbers[..n]) } by {
      sum_of_joined(numbers[..n], numbers[n..])
      smaller_fits(worst_total(numbers[..n]), worst_total(numbers))
    }

    prove every at in 0..numbers.size { numbers[at].fits() and sum(numbers[..at + 1]).fits() } by {
      smaller_fits(numbers[at], worst_total(numbers[..at + 1]))
    }
  }
}

spec fn worst_total(numbers: [Figure]) -> Figure {
  Figure { value: turnover(numbers), places: sum(numbers).places }
}

pub proof fn regrouping_fits(grouped: [Figure], numbers: [Figure]) {
  require is_regrouping(grouped, numbers), fits_in_any_order(grouped)
  claim fits_in_order(numbers)

  smaller_fits(worst_total(numbers), worst_total(grouped))
  prefixes_fit(numbers)
}

// What one more number does to a running total.
pub proof fn next_value(values: [Figure], at: Int) {
  require 0 <= at < values.size
  claim sum(values[..at + 1]) == sum(values[..at]).plus(values[at])
  claim fits_in_order(values[..at + 1])
    == (fits_in_order(values[..at]) and values[at].fits() and sum(values[..at + 1]).fits())
  claim if fits_in_order(values) { fits_in_order(values[..at + 1]) }
}

// Adding a number to one of a list's is like putting it at the list's end.
pub proof fn merged_at(later: [Figure], earlier: [Figure], at: Int, added: Figure) {
  require 0 <= at < earlier.size, later.size == earlier.size
  require every i in 0..later.size { i == at or later[i] == earlier[i] }
  require are_alike([later[at]], [earlier[at]] + [added])
  claim are_alike(later, earlier + [added])

  prove later == earlier[..at] + [later[at]] + earlier[at + 1..]

  sum_of_joined(earlier[..at] + [later[at]], earlier[at + 1..])
  sum_of_joined(earlier[..at] + [earlier[at]], earlier[at + 1..])
  sum_of_joined([earlier[at]], [added])
}
