// Reads a ledger file, whose format README.md describes. This is the plain way, a line at a time,
// and quick.stet builds on it.
part terms/ledger

import ./amount { Amount, Places }
import ./batch { Batch }
import ./breaks
import ./exact { Figure, are_alike, return_adds_money }
import ./form { Form, max_exponent }
import ./minimum { Minimum }
import ./names
import ./numeral
import ./outline
import ./percent { Percent }
import ./shares

const default_scale = 2
pub const byte_order_mark = "\u{feff}"

pub type Side = sale | bill
pub type Cost<F: Form> = per_unit(Amount<F>) | in_all(Amount<F>)

// An entry that gives no quantity has a quantity of 0.
pub type Entry<F: Form> {
  pub readonly line_number: Int,
  pub readonly quantity: Amount<F>,
  pub readonly cost: Cost<F>,
}
  claim not return_adds_money(@quantity.number(), @cost.of(@quantity))

// Each unit of an item has an account of its own, so that bushels are never added to tons. So do
// its entries without a quantity, which would otherwise distort the price of a unit.
pub data Account<F: Form> {
  side: Side,
  item: Text,
  unit: Text?,
  entries: List<Entry<F>> = [],
  batches: List<Batch<F>> = [],  // more entries, whose order isn't known
}

pub data Advance<F: Form> { line_number: Int, amount: Amount<F> }

// The lists are in the file's order.
pub data Member<F: Form> {
  name: Text,
  shares: Amount<F>,
  deliveries: List<Entry<F>> = [],
  advances: List<Advance<F>> = [],
}

// The net's table is headed as a split's is, with this for its name.
pub const net_name = "net"

pub type Split<F: Form> {
  pub readonly line_number: Int,
  pub readonly name: Text,
  pub readonly amount: Amount<F>,
}
  claim not @name.equals_no_case_ascii(net_name)

pub data Ledger<F: Form> {
  scale: Places,
  reserve: Percent<F>,
  minimum: Minimum<F>?,
  accounts: List<Account<F>>,
  members: List<Member<F>>,
  splits: List<Split<F>>,
}

// Why a ledger is refused. A problem with a grand total has no line.
pub data Problem { line_number: Int?, message: Text }

pub type Reader<F: Form> {
  line_number: Int = 0,
  scale: Places? = none,
  reserve: Percent<F>? = none,
  minimum: Minimum<F>? = none,
  accounts: List<Account<F>> = [],
  account_numbers: Map<Text, Int> = Map(),
  account_key: Text = "",  // scratch space
  members: List<Member<F>> = [],
  member_numbers: Map<Text, Int> = Map(),  // by the keys of their names
  payees: Map<Text, Payee<F>> = Map(),     // by the same key, in order of first appearance
  splits: List<Split<F>> = [],
}

// Someone with deliveries or advances, whose `member` line may be yet to come. The name and the
// line are those of the first.
type Payee<F: Form> {
  name: Text,
  line_number: Int,
  deliveries: List<Entry<F>> = [],
  advances: List<Advance<F>> = [],
}

pub fn reader<F: Form>() -> Reader<F> { Reader {} }

pub fn parse<F: Form>(text: Str) -> Ledger<F> {
  var plain = reader<F>()
  for line in text.trim_prefix(byte_order_mark).split('\n') { _ = plain.read_line(line) }
  plain.finish()
}

pub fn Reader.finish(take self) -> Ledger<F> {
  if @members.is_empty()
      and @splits.first() is some(split)
      and @payees.all((_, payee) => split.line_number < payee.line_number) {
    fail Problem { line_number: split.line_number, message: "there are no members to split among" }
  }

  for key, payee in take @payees {
    number = @member_numbers.get(key)
      else fail Problem { line_number: payee.line_number, message: "{payee.name} isn't a member" }
    @members[number].deliveries = take payee.deliveries
    @members[number].advances = take payee.advances
  }

  Ledger {
    scale: @scale else default_scale,
    reserve: @reserve else percent.zero(),
    minimum: @minimum,
    accounts: @accounts,
    members: @members,
    splits: @splits,
  }
}

pub fn Reader.add_batch(edit self, account_number: Int, take batch: Batch<F>) {
  @accounts[account_number].add_batch(batch)
}

fn Account.add_batch(edit self, take batch: Batch<F>) {
  claim are_alike(@quantities(), (old self).quantities() + [(old batch).total_quantity()])
  claim are_alike(@costs(), (old self).costs() + [(old batch).total_cost()])

  spec earlier = self
  spec added = batch
  match @batches.find_where(known => known.is_like(batch)) {
    some(at) => {
      @batches[at].absorb(batch)
      spec index = @entries.size + at
      proof exact.merged_at(@quantities(), earlier.quantities(), index, added.total_quantity())
      proof exact.merged_at(@costs(), earlier.costs(), index, added.total_cost())
    }
    none => {
      @batches.push(batch)
      prove @quantities() == earlier.quantities() + [added.total_quantity()]
      prove @costs() == earlier.costs() + [added.total_cost()]
    }
  }
}

// Forgets the account's latest entry, so that it can be put in a batch instead.
pub fn Reader.take_back(edit self, account_number: Int) { @accounts[account_number].entries.pop() }

// Adds what another reader found in the next part of the same ledger.
pub fn Reader.append(edit self, take later: Reader<F>) {
  if later.scale is some(places) { @read_scale("{places}") }
  if later.reserve is some(reserve) { @set_reserve(reserve) }
  if later.minimum is some(least) { @set_minimum(least) }
  for member in take later.members { @add_member(member) }
  for _, payee in take later.payees {
    edit known = @payee(payee.name)
    known.deliveries.append(take payee.deliveries)
    known.advances.append(take payee.advances)
  }

  @splits.append(take later.splits)
  for account in take later.accounts {
    number = @account_number(account.side, account.item, account.unit)
    @accounts[number].entries.append(take account.entries)
    for batch in take account.batches { @add_batch(number, batch) }
  }
}

// Returns the number of the line's account, if it's a sale or a bill.
pub fn Reader.read_line(edit self, line: Str) -> Int? {
  claim if succeeds { outline.is_comment_apart(line) }

  // No line has seven words, so any more would be refused in the same way.
  var words = [""; 7], count = 0
  (content, comment) = line.cut('#')
  for word in content.words() {
    words[count] = word
    count += 1
    if count == words.size { break }
  }

  @line_number += 1
  if comment is some(text) {
    if content.bytes.last() is some(byte) and not byte.is_space() {
      fail @problem("a # touches the word before it: put a space before a comment")
    }

    @check_comment(text)
  }

  match words[..count] {
    [] => {}
    ["sale", ..] => return @read_entry(:sale, words[1..count])
    ["bill", ..] => return @read_entry(:bill, words[1..count])
    ["scale", places] => @read_scale(places)
    ["scale", ..] => fail @problem("expected `scale PLACES`")
    ["member", name, shares] => @read_member(name, shares)
    ["member", ..] => fail @problem("expected `member NAME SHARES`")
    ["split", name, whole] => @read_split(name, whole)
    ["split", ..] => fail @problem("expected `split NAME AMOUNT`")
    ["delivery", ..] => {
      (_, entry) = @read_value(words[1..count], "delivery", "MEMBER")
      @payee(words[1]).deliveries.push(entry)
    }
    ["advance", name, word] => {
      advance = Advance { line_number: @line_number, amount: @number(word) }
      @payee(name).advances.push(advance)
    }
    ["advance", ..] => fail @problem("expected `advance MEMBER AMOUNT`")
    ["reserve", word] => @read_reserve(word)
    ["reserve", ..] => fail @problem("expected `reserve PERCENT`")
    ["minimum", word] => @read_minimum(word)
    ["minimum", ..] => fail @problem("expected `minimum AMOUNT`")
    else => fail @problem(
      "expected scale, member, sale, bill, split, delivery, advance, reserve or minimum"
    )
  }

  none
}

// Refuses a comment that could hide what looks like another line.
pub fn Reader.check_comment(self, comment: Str) {
  at = breaks.find_stray(comment.trim_end()) else return
  (stray, _) = comment.decode_char(at) else panic("a line break is a whole character")
  code = Int(stray).hex(4).upper_ascii()
  fail @problem("U+{code} breaks the line, but only LF or CR LF can end one")
}

fn Reader.read_scale(edit self, word: Str) {
  if @scale is not none { fail @problem("the scale is already set") }

  places = word.parse_digits_max(10, max_exponent)
    else fail @problem("the scale must be a whole number from 0 to {max_exponent}")
  @scale = places
}

fn Reader.read_reserve(edit self, word: Str) {
  reserve = percent.of(@number(word)) else fail @problem("the reserve must be from 0 to 100")
  @set_reserve(reserve)
}

fn Reader.set_reserve(edit self, reserve: Percent<F>) {
  if @reserve is not none { fail @problem("the reserve is already set") }

  @reserve = reserve
}

fn Reader.read_minimum(edit self, word: Str) {
  least =
    minimum.of(@line_number, @number(word)) else fail @problem("the minimum must be 0 or more")
  @set_minimum(least)
}

fn Reader.set_minimum(edit self, least: Minimum<F>) {
  if @minimum is not none { fail @problem("the minimum is already set") }

  @minimum = least
}

fn Reader.read_member(edit self, name: Str, word: Str) {
  shares = @number(word)
  if shares.is_negative or shares.is_zero() { fail @problem("shares must be more than 0") }

  @add_member(Member { name, shares })
}

fn Reader.add_member(edit self, take member: Member<F>) {
  if @member_numbers.get_or_insert(names.key_of(member.name), @members.size) != @members.size {
    fail @problem("{member.name} is already a member")
  }

  @members.push(member)
}

fn Reader.read_split(edit self, name: Str, word: Str) {
  if name.equals_no_case_ascii(net_name) {
    fail @problem("the net is always split already, so give this split another name")
  }

  @splits.push(Split { line_number: @line_number, name, amount: @number(word) })
}

fn Reader.payee(edit self, name: Str) -> edit Payee<F> {
  line_number = @line_number
  @payees.get_or_insert_by(names.key_of(name), () => Payee { name, line_number })
}

fn Reader.read_entry(edit self, side: Side, words: [Str]) -> Int {
  (unit, entry) = @read_value(words, side.name, "ITEM")
  number = @account_number(side, words[0], unit)
  @accounts[number].entries.push(entry)
  number
}

// `words` has a name, and then a value in any of the three ways. Returns its unit, if it has one.
// `kind` and `name` are for the message that shows how such a line is written.
fn Reader.read_value(self, words: [Str], kind: Str, name: Str) -> (Str?, Entry<F>) {
  from words
  claim if succeeds and words.size > 2 { not numeral.is_number(words[2]) }

  match words {
    [_, total] => (none, @entry(amount.zero(), :in_all(@number(total))))
    [_, _, unit, "at" | "for", _] if looks_like_number(unit) =>
      fail @problem("a unit can't be a number, such as {unit}")
    [_, quantity, unit, "for", total] => (unit, @entry(@number(quantity), :in_all(@number(total))))
    [_, quantity, unit, "at", price] => (unit, @entry(@number(quantity), :per_unit(@number(price))))
    else => fail @problem(
      "expected `{kind} {name}` and then `AMOUNT`, `QUANTITY UNIT at PRICE` or "
        + "`QUANTITY UNIT for AMOUNT`"
    )
  }
}

const decimal_digits = ascii_set("0123456789")
const digits_and_marks = ascii_set("0123456789.,")

// This takes in more than a ledger's numbers do, such as 1,200 and .5.
fn looks_like_number(word: Str) -> Bool {
  unsigned = word.trim_prefix("-")
  unsigned.skip(0, digits_and_marks) == unsigned.size
    and unsigned.find_in(decimal_digits) is not none
}

fn Reader.entry(self, quantity: Amount<F>, cost: Cost<F>) -> Entry<F> {
  claim fails == return_adds_money(quantity.number(), cost.of(quantity))

  if quantity.is_negative and cost.is_gain_on_return() {
    fail @problem(
      "a quantity below 0 can't add money: write a return as `-100 bu for -400` or `-100 bu at 4`"
    )
  }

  Entry { line_number: @line_number, quantity, cost }
}

// Whether it comes to more than 0, for a quantity below 0.
fn Cost.is_gain_on_return(self) -> Bool {
  match self {
    :in_all(total) => not total.is_negative and not total.is_zero()
    :per_unit(price) => price.is_negative
  }
}

// Opens the account if it's new.
fn Reader.account_number(edit self, side: Side, item: Str, unit: Str?) -> Int {
  // An item or a unit is never empty, and has no spaces.
  @account_key.clear()
  @account_key.add("{side.name} {item} {unit else ""}")
  number: Int = @account_numbers.get_or_insert(@account_key, @accounts.size)
  if number == @accounts.size { @accounts.push(Account { side, item, unit }) }
  number
}

fn Reader.number(self, word: Str) -> Amount<F> {
  amount.parse<F>(word) catch refusal { fail @problem("{word} {refusal.message}") }
}

fn Reader.problem(self, take message: Text) -> Problem {
  Problem { line_number: @line_number, message }
}
