// How each kind of line is written, as README.md describes.
part of plain

// Returns the number of the line's account, if it's a sale or a bill.
pub fn Reader.read_line(edit self, line: Str) -> Int? {
  claim if succeeds { outline.is_comment_apart(line) }

  // No line has seven words, so any more would be refused in the same way.
  var words = [""; 7], count = 0
  (content, comment) = line.cut('#')
  for word in content.words() {
    words[count] = word
    count += 1
    if count == words.size { break }
  }

  @line_number += 1
  if comment is some(text) {
    if content.bytes.last() is some(byte) and not byte.is_space() {
      fail @problem("a # touches the word before it: put a space before a comment")
    }

    @check_comment(text)
  }

  match words[..count] {
    [] => {}
    ["sale", ..] => return @read_entry(:sale, words[1..count])
    ["bill", ..] => return @read_entry(:bill, words[1..count])
    ["scale", places] => @read_scale(places)
    ["scale", ..] => fail @problem("expected `scale PLACES`")
    ["member", name, shares] => @read_member(name, shares)
    ["member", ..] => fail @problem("expected `member NAME SHARES`")
    ["split", name, whole] => @read_split(name, whole)
    ["split", ..] => fail @problem("expected `split NAME AMOUNT`")
    ["delivery", ..] => {
      (_, entry) = @read_value(words[1..count], keyword: "delivery", placeholder: "MEMBER")
      @dealings_of(words[1]).deliveries.push(entry)
    }
    ["advance", name, word] => {
      advance = Advance { line_number: @line_number, amount: @number(word) }
      @dealings_of(name).advances.push(advance)
    }
    ["advance", ..] => fail @problem("expected `advance MEMBER AMOUNT`")
    ["reserve", word] => @read_reserve(word)
    ["reserve", ..] => fail @problem("expected `reserve PERCENT`")
    ["minimum", word] => @read_minimum(word)
    ["minimum", ..] => fail @problem("expected `minimum AMOUNT`")
    else => fail @problem(
      "expected scale, member, sale, bill, split, delivery, advance, reserve or minimum"
    )
  }

  none
}

// Refuses a comment that could hide what looks like another line.
pub fn Reader.check_comment(self, comment: Str) {
  at = breaks.find_stray(comment.trim_end()) else return
  (stray, _) = comment.decode_char(at) else panic("a line break is a whole character")
  code = Int(stray).hex(4).upper_ascii()
  fail @problem("U+{code} breaks the line, but only LF or CR LF can end one")
}

fn Reader.read_scale(edit self, word: Str) {
  // A second scale is refused for that, even if its number is wrong too.
  @check_no_scale()
  places = word.parse_digits_max(10, max_exponent)
    else fail @problem("the scale must be a whole number from 0 to {max_exponent}")
  @set_scale(places)
}

fn Reader.read_reserve(edit self, word: Str) {
  reserve = percent.of(@number(word)) else fail @problem("the reserve must be from 0 to 100")
  @set_reserve(reserve)
}

fn Reader.read_minimum(edit self, word: Str) {
  rule = minimum.of(@line_number, @number(word)) else fail @problem("the minimum must be 0 or more")
  @set_minimum(rule)
}

fn Reader.read_member(edit self, name: Str, word: Str) {
  shares = @number(word)
  if shares.is_negative or shares.is_zero() { fail @problem("shares must be more than 0") }

  @add_member(Member { name, shares })
}

fn Reader.read_split(edit self, name: Str, word: Str) {
  if name.equals_no_case_ascii(ledger.net_name) {
    fail @problem("the net is always split already, so give this split another name")
  }

  @splits.push(Split.new(@line_number, name, @number(word)))
}

fn Reader.read_entry(edit self, side: Side, words: [Str]) -> Int {
  (unit, entry) = @read_value(words, keyword: side.name, placeholder: "ITEM")
  number = @account_number(side, words[0], unit)
  @accounts[number].entries.push(entry)
  number
}

// `words` has a name, and then a value in any of the three ways. Returns its unit, if it has one.
// `keyword` and `placeholder` only go in the message that shows how such a line is written, as in
// `sale ITEM`.
fn Reader.read_value(self, words: [Str], keyword: Str, placeholder: Str) -> (Str?, Entry<F>) {
  from words
  claim if succeeds and words.size > 2 { not numeral.is_number(words[2]) }

  match words {
    [_, total] => (none, @entry(amount.zero(), :in_all(@number(total))))
    [_, _, unit, "at" | "for", _] if looks_like_number(unit) =>
      fail @problem("a unit can't be a number, such as {unit}")
    [_, quantity, unit, "for", total] => (unit, @entry(@number(quantity), :in_all(@number(total))))
    [_, quantity, unit, "at", price] => (unit, @entry(@number(quantity), :per_unit(@number(price))))
    else => fail @problem(
      "expected `{keyword} {placeholder}` and then `AMOUNT`, `QUANTITY UNIT at PRICE` or "
        + "`QUANTITY UNIT for AMOUNT`"
    )
  }
}

const decimal_digits = ascii_set("0123456789")
const digits_and_marks = ascii_set("0123456789.,")

// This takes in more than a ledger's numbers do, such as 1,200 and .5.
fn looks_like_number(word: Str) -> Bool {
  unsigned = word.trim_prefix("-")
  unsigned.skip(0, digits_and_marks) == unsigned.size
    and unsigned.find_in(decimal_digits) is not none
}

fn Reader.entry(self, quantity: Amount<F>, cost: Cost<F>) -> Entry<F> {
  claim fails == return_adds_money(quantity.number(), cost.of(quantity))

  ledger.entry(@line_number, quantity, cost) else fail @problem(
    "a quantity below 0 can't add money: write a return as `-100 bu for -400` or `-100 bu at 4`"
  )
}

fn Reader.number(self, word: Str) -> Amount<F> {
  amount.parse<F>(word) catch refusal { fail @problem("{word} {refusal.message}") }
}
