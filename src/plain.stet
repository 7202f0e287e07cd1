// Reads a ledger the plain way, a line at a time, and quick.stet builds on it. This file gathers
// what the lines say, and grammar.stet says how each is written.
part grammar

import ./amount { Amount, Places }
import ./batch { Batch }
import ./breaks
import ./exact { return_adds_money }
import ./form { Form, max_exponent }
import ./ledger { Account, Advance, Cost, Dealings, Entry, Ledger, Member, Problem, Side, Split }
import ./minimum { Minimum }
import ./names
import ./numeral
import ./outline
import ./percent { Percent }

const default_scale = 2
pub const byte_order_mark = "\u{feff}"

pub type Reader<F: Form> {
  line_number: Int = 0,
  scale: Places? = none,
  reserve: Percent<F>? = none,
  minimum: Minimum<F>? = none,
  accounts: List<Account<F>> = [],
  account_numbers: Map<Text, Int> = Map(),
  account_key: Text = "",  // scratch space
  members: List<Member<F>> = [],
  member_numbers: Map<Text, Int> = Map(),  // by the keys of their names
  payees: Map<Text, Payee<F>> = Map(),     // by the same key, in order of first appearance
  splits: List<Split<F>> = [],
}

// Someone with deliveries or advances, whose `member` line may be yet to come. The name and the
// line are those of the first.
type Payee<F: Form> { name: Text, line_number: Int, dealings: Dealings<F> = Dealings {} }

pub fn reader<F: Form>() -> Reader<F> { Reader {} }

pub fn parse<F: Form>(text: Str) -> Ledger<F> {
  var found = reader<F>()
  for line in text.trim_prefix(byte_order_mark).split('\n') { _ = found.read_line(line) }
  found.finish()
}

// Members may be listed last, so it's only now that a line can be refused for lacking one.
pub fn Reader.finish(take self) -> Ledger<F> {
  // With no members, every split, delivery and advance lacks one, and the earliest is named.
  if @members.is_empty() and @split_before_any_payee() is some(line_number) {
    fail Problem { line_number, message: "there are no members to split among" }
  }

  for key, payee in take @payees {
    number = @member_numbers.get(key)
      else fail Problem { line_number: payee.line_number, message: "{payee.name} isn't a member" }
    @members[number].dealings = take payee.dealings
  }

  Ledger {
    scale: @scale else default_scale,
    reserve: @reserve else percent.zero(),
    minimum: @minimum,
    accounts: @accounts,
    members: @members,
    splits: @splits,
  }
}

// Returns the first split's line, unless a delivery or an advance comes before it.
fn Reader.split_before_any_payee(self) -> Int? {
  split = try @splits.first()
  if @payees.any((_, payee) => payee.line_number < split.line_number) { return none }

  split.line_number
}

fn Reader.check_no_scale(self) {
  if @scale is not none { fail @problem("the scale is already set") }
}

fn Reader.set_scale(edit self, places: Places) {
  @check_no_scale()
  @scale = places
}

fn Reader.set_reserve(edit self, reserve: Percent<F>) {
  if @reserve is not none { fail @problem("the reserve is already set") }

  @reserve = reserve
}

fn Reader.set_minimum(edit self, rule: Minimum<F>) {
  if @minimum is not none { fail @problem("the minimum is already set") }

  @minimum = rule
}

fn Reader.add_member(edit self, take member: Member<F>) {
  if @member_numbers.get_or_insert(names.key_of(member.name), @members.size) != @members.size {
    fail @problem("{member.name} is already a member")
  }

  @members.push(member)
}

fn Reader.dealings_of(edit self, name: Str) -> edit Dealings<F> {
  line_number = @line_number
  @payees.get_or_insert_by(names.key_of(name), () => Payee { name, line_number }).dealings
}

// Opens the account if it's new.
fn Reader.account_number(edit self, side: Side, item: Str, unit: Str?) -> Int {
  // An item or a unit is never empty, and has no spaces.
  @account_key.clear()
  @account_key.add("{side.name} {item} {unit else ""}")
  number: Int = @account_numbers.get_or_insert(@account_key, @accounts.size)
  if number == @accounts.size { @accounts.push(Account { side, item, unit }) }
  number
}

fn Reader.problem(self, take message: Text) -> Problem {
  Problem { line_number: @line_number, message }
}

pub fn Reader.add_batch(edit self, account_number: Int, take batch: Batch<F>) {
  @accounts[account_number].add_batch(batch)
}

// Forgets the account's latest entry, so that it can be put in a batch instead.
pub fn Reader.take_back(edit self, account_number: Int) { @accounts[account_number].entries.pop() }

// Adds what another reader found in the next part of the same ledger. Each reader counts its own
// lines, so the line numbers mean nothing after this.
pub fn Reader.append(edit self, take later: Reader<F>) {
  if later.scale is some(places) { @set_scale(places) }
  if later.reserve is some(reserve) { @set_reserve(reserve) }
  if later.minimum is some(rule) { @set_minimum(rule) }
  for member in take later.members { @add_member(member) }
  for _, payee in take later.payees { @dealings_of(payee.name).append(take payee.dealings) }

  @splits.append(take later.splits)
  for account in take later.accounts {
    number = @account_number(account.side, account.item, account.unit)
    @accounts[number].entries.append(take account.entries)
    for batch in take account.batches { @add_batch(number, batch) }
  }
}
