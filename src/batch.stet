// Entries of one account whose numbers have the same signs and places. Their digits can be added
// up as whole numbers, many at a time, with nothing to align.
import ./amount { Amount, Places }
import ./form { Form, Short }

// How the digits of a number are to be read.
pub data Notation { is_negative: Bool = false, places: Places = 0 }

// An entry is either in the lists or already in the sums.
pub type Batch<F: Form> {
  quantity: Notation,
  cost: Notation,
  is_per_unit: Bool,
  quantities: List<Short> = [],
  costs: List<Short> = [],
  sums: Sums<F>,
}

type Sums<F: Form> { quantity: F, cost: F }

pub fn new<F: Form>(quantity: Notation, cost: Notation, is_per_unit: Bool) -> Batch<F> {
  Batch { quantity, cost, is_per_unit, sums: Sums { quantity: F.zero(), cost: F.zero() } }
}

// Adds the entries up at once, so that they take no memory.
pub fn Batch.add(edit self, quantities: [Short], costs: [Short]) {
  @sums = @sums_with(quantities, costs)
}

// Leaves the entries for `totals` to add up, so that the arithmetic can be timed by itself.
pub fn Batch.keep(edit self, quantities: [Short], costs: [Short]) {
  @quantities.extend(quantities)
  @costs.extend(costs)
}

pub fn Batch.is_like(self, other: Batch<F>) -> Bool {
  @quantity == other.quantity and @cost == other.cost and @is_per_unit == other.is_per_unit
}

// Takes over the other batch's entries.
pub fn Batch.absorb(edit self, other: Batch<F>) {
  require @is_like(other)

  @sums = @sums.plus(other.sums)
  @keep(other.quantities, other.costs)
}

// Returns the quantity and the cost of all the entries.
pub fn Batch.totals(self) -> (Amount<F>, Amount<F>) {
  sums = @sums_with(@quantities, @costs)
  cost = amount.new(@cost.is_negative, sums.cost, @cost.places)
  unit = amount.new(@quantity.is_negative, F.one(), @quantity.places)
  quantity = amount.new(@quantity.is_negative, sums.quantity, @quantity.places)
  (quantity, if @is_per_unit { cost.times(unit) } else { cost })
}

fn Batch.sums_with(self, quantities: [Short], costs: [Short]) -> Sums<F> {
  (quantity, cost) = F.sums(quantities, costs, multiplies: @is_per_unit)
  @sums.plus(Sums { quantity, cost })
}

fn Sums.plus(self, other: Sums<F>) -> Sums<F> {
  Sums {
    quantity: @quantity.plus(other.quantity) else panic("there are under 10^19 entries"),
    cost: @cost.plus(other.cost) else panic("there are under 10^19 entries"),
  }
}
