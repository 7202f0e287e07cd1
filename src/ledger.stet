// Reads a ledger file, whose format README.md describes. No arithmetic is done here.
import unicode
import ./amount { Amount, Places }
import ./batch { Batch }
import ./form { Form, max_exponent }

const default_scale = 2

pub type Side = sale | bill
pub type Cost<F: Form> = per_unit(Amount<F>) | in_all(Amount<F>)

// An entry that gives no quantity has a quantity of 0.
pub data Entry<F: Form> { line_number: Int, quantity: Amount<F>, cost: Cost<F> }

// Each unit of an item has an account of its own, so that bushels are never added to tons. So do
// its entries without a quantity, which would otherwise distort the price of a unit.
pub data Account<F: Form> {
  side: Side,
  item: Text,
  unit: Text?,
  entries: List<Entry<F>> = [],
  batches: List<Batch<F>> = [],  // more entries, whose order isn't known
}

pub data Member<F: Form> { name: Text, shares: Amount<F> }
pub data Split<F: Form> { line_number: Int, name: Text, amount: Amount<F> }

pub data Ledger<F: Form> {
  scale: Places,
  accounts: List<Account<F>>,
  members: List<Member<F>>,
  splits: List<Split<F>>,
}

// Why a ledger is refused. A problem with a grand total has no line.
pub data Problem { line_number: Int?, message: Text }

type Reader<F: Form> {
  line_number: Int = 0,
  scale: Places? = none,
  accounts: Map<(Side, Text, Text?), Account<F>> = Map(),
  members: Map<Text, Member<F>> = Map(),
  splits: List<Split<F>> = [],
}

pub fn parse<F: Form>(text: Str) -> Ledger<F> {
  var reader = Reader<F> {}, words = List<Str>()
  for line in text.lines() {
    words.clear()
    for word in line.cut('#').0.words() { words.push(word) }
    reader.line_number += 1
    reader.read_line(words)
  }

  if reader.members.is_empty() and reader.splits.first() is some(split) {
    fail Problem { line_number: split.line_number, message: "there are no members to split among" }
  }

  Ledger {
    scale: reader.scale else default_scale,
    accounts: reader.accounts.values(),
    members: reader.members.values(),
    splits: reader.splits,
  }
}

fn Reader.read_line(edit self, words: [Str]) {
  match words {
    [] => {}
    ["sale", ..] => @read_entry(:sale, words[1..])
    ["bill", ..] => @read_entry(:bill, words[1..])
    ["scale", places] => @read_scale(places)
    ["scale", ..] => fail @problem("expected `scale PLACES`")
    ["member", name, shares] => @read_member(name, shares)
    ["member", ..] => fail @problem("expected `member NAME SHARES`")
    ["split", name, whole] => {
      @splits.push(Split { line_number: @line_number, name, amount: @number(whole) })
    }
    ["split", ..] => fail @problem("expected `split NAME AMOUNT`")
    else => fail @problem("expected scale, member, sale, bill or split")
  }
}

fn Reader.read_scale(edit self, word: Str) {
  if @scale is not none { fail @problem("the scale is already set") }

  places = word.parse_digits_max(10, max_exponent)
    else fail @problem("the scale must be a whole number from 0 to {max_exponent}")
  @scale = places
}

fn Reader.read_member(edit self, name: Str, word: Str) {
  shares = @number(word)
  if shares.is_negative or shares.is_zero() { fail @problem("shares must be more than 0") }

  key = unicode.name_key(name)
  if @members.has(key) { fail @problem("{name} is already a member") }
  @members[key] = Member { name, shares }
}

fn Reader.read_entry(edit self, side: Side, words: [Str]) {
  match words {
    [item, total] => @add_entry(side, item, none, amount.zero(), :in_all(@number(total)))
    [item, quantity, unit, "for", total] =>
      @add_entry(side, item, unit, @number(quantity), :in_all(@number(total)))
    [item, quantity, unit, "at", price] =>
      @add_entry(side, item, unit, @number(quantity), :per_unit(@number(price)))
    else => fail @problem(
      "expected `{side.name} ITEM` and then `AMOUNT`, `QUANTITY UNIT at PRICE` or "
        + "`QUANTITY UNIT for AMOUNT`"
    )
  }
}

fn Reader.add_entry(
  edit self,
  side: Side,
  item: Str,
  unit: Str?,
  quantity: Amount<F>,
  cost: Cost<F>,
) {
  entry = Entry { line_number: @line_number, quantity, cost }
  edit account = @accounts.get_or_insert_by((side, item, unit), () => Account { side, item, unit })
  account.entries.push(entry)
}

fn Reader.number(self, word: Str) -> Amount<F> {
  amount.parse<F>(word) catch refusal { fail @problem("{word} {refusal.message}") }
}

fn Reader.problem(self, take message: Text) -> Problem {
  Problem { line_number: @line_number, message }
}
