// Entries of one account whose numbers have the same signs and places. Their digits can be added
// up as whole numbers, many at a time, with nothing to align.
part proofs/batch

import ./amount { Amount, Places }
import ./exact { Figure, are_alike }
import ./form { Form, Short, sum_of_terms }

// How the digits of a number are to be read.
pub data Notation { is_negative: Bool = false, places: Places = 0 }

pub spec fn Notation.number(self, digits: Int) -> Figure {
  exact.number(if @is_negative { -digits } else { digits }, @places)
}

// An entry is either in the lists or already in the sums.
pub type Batch<F: Form> {
  pub readonly quantity: Notation,
  pub readonly cost: Notation,
  pub readonly is_per_unit: Bool,
  quantities: List<Short> = [],
  costs: List<Short> = [],
  sums: Sums<F>,
}
  claim @quantities.size == @costs.size

type Sums<F: Form> { quantity: F, cost: F }

// What entries with these digits cost. A price times a quantity has the signs and places of both.
pub spec fn Batch.costs_of(self, quantities: [Short], costs: [Short]) -> [Figure] {
  range_list(0, min(quantities.size, costs.size)).map(at => {
    @cost_from(if @is_per_unit { quantities[at] * costs[at] } else { costs[at] })
  })
}

pub spec fn Batch.quantities_of(self, quantities: [Short]) -> [Figure] {
  quantities.map(digits => @quantity.number(digits))
}

spec fn Batch.cost_from(self, digits: Int) -> Figure {
  if not @is_per_unit { return @cost.number(digits) }

  is_negative = @cost.is_negative != @quantity.is_negative
  exact.number(if is_negative { -digits } else { digits }, @cost.places + @quantity.places)
}

pub spec fn Batch.total_quantity(self) -> Figure { @quantity.number(@quantity_digits()) }
pub spec fn Batch.total_cost(self) -> Figure { @cost_from(@cost_digits()) }

spec fn Batch.quantity_digits(self) -> Int { @sums.quantity.value() + @quantities.sum() }

spec fn Batch.cost_digits(self) -> Int {
  @sums.cost.value() + sum_of_terms(@quantities, @costs, @is_per_unit, @costs.size)
}

// Whether it's the earlier batch with these quantities and costs added to its totals.
pub spec fn Batch.has_gained(
  self,
  earlier: Batch<F>,
  quantities: [Figure],
  costs: [Figure],
) -> Bool {
  @is_like(earlier)
    and are_alike([@total_quantity()], [earlier.total_quantity()] + quantities)
    and are_alike([@total_cost()], [earlier.total_cost()] + costs)
}

pub fn new<F: Form>(quantity: Notation, cost: Notation, is_per_unit: Bool) -> Batch<F> {
  claim result.quantity == quantity and result.cost == cost and result.is_per_unit == is_per_unit
  claim result.total_quantity().value == 0 and result.total_cost().value == 0

  Batch { quantity, cost, is_per_unit, sums: Sums { quantity: F.zero(), cost: F.zero() } }
}

// Adds the entries up at once, so that they take no memory.
pub fn Batch.add(edit self, quantities: [Short], costs: [Short]) {
  proved require quantities.size == costs.size
  claim @has_gained(old self, @quantities_of(quantities), @costs_of(quantities, costs))

  @sums = @sums_with(quantities, costs)
  proof gains_entries(self, old self, quantities, costs)
}

// Leaves the entries for `totals` to add up, so that the arithmetic can be timed by itself.
pub fn Batch.keep(edit self, quantities: [Short], costs: [Short]) {
  proved require quantities.size == costs.size
  claim @has_gained(old self, @quantities_of(quantities), @costs_of(quantities, costs))
  claim @quantity_digits() == (old self).quantity_digits() + quantities.sum()
  claim @cost_digits()
    == (old self).cost_digits() + sum_of_terms(quantities, costs, @is_per_unit, costs.size)

  @quantities.extend(quantities)
  @costs.extend(costs)
  proof gains_entries(self, old self, quantities, costs)
}

pub fn Batch.is_like(self, other: Batch<F>) -> Bool {
  @quantity == other.quantity and @cost == other.cost and @is_per_unit == other.is_per_unit
}

// Whether an entry with these signs is a return that adds money, unless one of its numbers is 0.
pub fn Batch.needs_a_zero(self) -> Bool {
  @quantity.is_negative and @cost.is_negative == @is_per_unit
}

// Takes over the other batch's entries.
pub fn Batch.absorb(edit self, other: Batch<F>) {
  require @is_like(other)
  claim @has_gained(old self, [other.total_quantity()], [other.total_cost()])

  @sums = @sums.plus(other.sums)
  @keep(other.quantities, other.costs)
  proof gains_batch(self, old self, other)
}

// Returns the quantity and the cost of all the entries.
pub fn Batch.totals(self) -> (Amount<F>, Amount<F>) {
  claim succeeds == @total_cost().fits()
  claim if succeeds {
    result.0.number() == @total_quantity() and result.1.number() == @total_cost()
  }

  sums = @sums_with(@quantities, @costs)
  quantity = amount.new(@quantity.is_negative, sums.quantity, @quantity.places)
  cost = amount.new(@cost.is_negative, sums.cost, @cost.places)
  if not @is_per_unit { return (quantity, cost) }

  // The digits of `cost` are already those of the products, but it has only the prices' sign and
  // places. Multiplying by the digit 1 as a quantity, such as -0.01, adds the quantities' too, and
  // fails if that makes too many places.
  sign_and_places = amount.new(@quantity.is_negative, F.one(), @quantity.places)
  (quantity, cost.times(sign_and_places))
}

fn Batch.sums_with(self, quantities: [Short], costs: [Short]) -> Sums<F> {
  (quantity, cost) = F.sums(quantities, costs, multiplies: @is_per_unit)
  @sums.plus(Sums { quantity, cost })
}

fn Sums.plus(self, other: Sums<F>) -> Sums<F> {
  Sums {
    quantity: @quantity.plus(other.quantity) else panic("there are under 10^19 entries"),
    cost: @cost.plus(other.cost) else panic("there are under 10^19 entries"),
  }
}
