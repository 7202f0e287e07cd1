// What a ledger holds, once it has been read.
part terms/ledger

import ./amount { Amount, Places }
import ./batch { Batch }
import ./exact { Figure, are_alike, return_adds_money }
import ./form { Form }
import ./minimum { Minimum }
import ./percent { Percent }
import ./shares

pub type Side = sale | bill
pub type Cost<F: Form> = per_unit(Amount<F>) | in_all(Amount<F>)

// An entry that gives no quantity has a quantity of 0.
pub type Entry<F: Form> {
  pub readonly line_number: Int,
  pub readonly quantity: Amount<F>,
  pub readonly cost: Cost<F>,
}
  claim not return_adds_money(@quantity.number(), @cost.of(@quantity))

// Returns none for a return that would add money.
pub fn entry<F: Form>(line_number: Int, quantity: Amount<F>, cost: Cost<F>) -> Entry<F>? {
  claim (result is none) == return_adds_money(quantity.number(), cost.of(quantity))

  if quantity.is_negative and cost.is_gain_on_return() { return none }

  Entry { line_number, quantity, cost }
}

// Whether it comes to more than 0, for a quantity below 0.
fn Cost.is_gain_on_return(self) -> Bool {
  match self {
    :in_all(total) => not total.is_negative and not total.is_zero()
    :per_unit(price) => price.is_negative
  }
}

// Each unit of an item has an account of its own, so that bushels are never added to tons. So do
// its entries without a quantity, which would otherwise distort the price of a unit.
pub data Account<F: Form> {
  side: Side,
  item: Text,
  unit: Text?,
  entries: List<Entry<F>> = [],
  batches: List<Batch<F>> = [],  // more entries, whose order isn't known
}

pub fn Account.add_batch(edit self, take batch: Batch<F>) {
  claim are_alike(@quantities(), (old self).quantities() + [(old batch).total_quantity()])
  claim are_alike(@costs(), (old self).costs() + [(old batch).total_cost()])

  spec earlier = self
  spec added = batch
  match @batches.find_where(known => known.is_like(batch)) {
    some(at) => {
      @batches[at].absorb(batch)
      spec index = @entries.size + at
      proof exact.merged_at(@quantities(), earlier.quantities(), index, added.total_quantity())
      proof exact.merged_at(@costs(), earlier.costs(), index, added.total_cost())
    }
    none => {
      @batches.push(batch)
      prove @quantities() == earlier.quantities() + [added.total_quantity()]
      prove @costs() == earlier.costs() + [added.total_cost()]
    }
  }
}

pub data Advance<F: Form> { line_number: Int, amount: Amount<F> }

// What one member delivered and was advanced, each in the file's order.
pub data Dealings<F: Form> { deliveries: List<Entry<F>> = [], advances: List<Advance<F>> = [] }

pub fn Dealings.append(edit self, take later: Dealings<F>) {
  @deliveries.append(take later.deliveries)
  @advances.append(take later.advances)
}

pub data Member<F: Form> { name: Text, shares: Amount<F>, dealings: Dealings<F> = Dealings {} }

// The net's table is headed as a split's is, with this for its name.
pub const net_name = "net"

pub type Split<F: Form> {
  pub readonly line_number: Int,
  pub readonly name: Text,
  pub readonly amount: Amount<F>,
}
  claim not @name.equals_no_case_ascii(net_name)

pub fn Split.new<F: Form>(line_number: Int, name: Str, amount: Amount<F>) -> Split<F> {
  proved require not name.equals_no_case_ascii(net_name)

  Split { line_number, name, amount }
}

pub data Ledger<F: Form> {
  scale: Places,
  reserve: Percent<F>,
  minimum: Minimum<F>?,
  accounts: List<Account<F>>,
  members: List<Member<F>>,
  splits: List<Split<F>>,
}

// Why a ledger is refused. A problem with a grand total has no line.
pub data Problem { line_number: Int?, message: Text }
