import random
import ./figures
import ./limbs { Limbs }
import ./made_up
import ./wide { Wide }

// Lists each account, with its quantity and its total.
fn accounts_of<F: Form>(books: Ledger<F>) -> Text {
  var listed = ""
  for at, found in figures.of(books).accounts {
    account = books.accounts[at]
    listed.add("{account.side.name} {account.item} {account.unit else ""}")
    listed.add(" {found.quantity.text(0)} {found.total.text(0)}\n")
  }

  listed
}

fn check_as_plain(text: Str) {
  wanted = accounts_of(plain.parse<Wide>(text)) catch _ { "refused" }
  expect (accounts_of(parse<Wide>(text, keeps_entries: false)) catch _ { "refused" }) == wanted
  expect (accounts_of(parse<Limbs>(text, keeps_entries: true)) catch _ { "refused" }) == wanted
}

fn plain_entries(text: Str) -> Int {
  parse<Wide>(text, keeps_entries: false).accounts.sum(account => account.entries.size)
}

const entries: List<Text> = [
  "sale corn-grade2 843.57 bu at 4.3275",
  "bill feed-7 12.480 m3 for 3500.19",
  "bill repairs -412.80\r",
  "  sale\tmaïs\t-99999999\tkg\tat\t0.000001",
  "sale whey 100 t at -0.000001",
  "sale corn -100 bu for -400",
  "sale corn -1.5 bu for 0.00",
  "bill diesel -0.0 L at -1.0495",
]

test "ordinary entries are all put in batches" {
  line = each(entries)
  text = "\u{feff}{"{line}\n{line}  # paid\n\n".repeat(300)}"
  expect plain_entries(text) == 0
  check_as_plain(text)
}

test "a comment keeps no entry out of a batch, whatever blank it follows or # it holds" {
  line = "sale corn 12{each(" ", "\t", "\r", "\u{c}")}# 1200# on lot#7 ##\n"
  expect plain_entries(line.repeat(3)) == 0
}

test "returns that have a 0 are all put in batches, whichever number it is" {
  cost = each("for ", "at -")
  pairs = [("0.0", "0.00"), ("1.5", "0.00"), ("0.0", "6.49"), ("2.5", "0.00"), ("0.0", "1.25")]
  text = pairs.map(pair => "sale corn -{pair.0} bu {cost}{pair.1}\n").join("").repeat(40)
  expect plain_entries(text) == 0
  check_as_plain(text)
}

test "a line that differs by one byte isn't mistaken for a known shape" {
  set_time_limit(120s)
  line = each(entries)
  for at in 0..=line.size {
    for byte in "/09:.-# \t\n\u{b}\u{0}a".bytes {
      var changed = "{line} ".into_bytes()
      changed[at] = byte
      check_as_plain("{line}\n{changed.utf8_lossy()}\n")
    }
  }
}

test "words beyond the window aren't overlooked" {
  for gap in 48..58 {
    check_as_plain("sale corn 12\nsale corn 34{" ".repeat(gap)}bu at 2\n")
    check_as_plain("sale corn{" ".repeat(gap)}12\nsale corn{" ".repeat(gap)}34\n")
    check_as_plain("sale corn{" ".repeat(gap)}12\nsale corn{" ".repeat(gap)}345\n")
    check_as_plain("sale corn{" ".repeat(gap)}12\nsale corn{" ".repeat(gap)}34# at 2\n")
  }
}

test "a line may end anywhere near the end of a block" {
  for size in block_size - 30..block_size + 3 {
    check_as_plain("#{"-".repeat(size)}\n{"sale corn 12\n".repeat(6)}sale corn 3")
  }
}

test "a block may have more lines than are outlined at once" {
  check_as_plain("{"\n".repeat(1000)}{"sale a 1\n".repeat(2000)}")
}

test "items that share a slot are kept apart" {
  lines = List.filled_by(20, at => "sale a-long-name-{at + 10}-with-much-the-same-at-each-end 5\n")
  text = lines.join("").repeat(3)
  expect plain_entries(text) == 3 * (20 - max_shapes_in_slot)
  check_as_plain(text)
}

test "there may be more shapes than are learned" {
  set_time_limit(120s)
  text = List.filled_by(max_shapes + 5, at => "sale item{at} 5\n").join("").repeat(2)
  expect plain_entries(text) == 2 * 5
  check_as_plain(text)
}

test "a comment that isn't UTF-8 is refused, even on an entry of a known shape" {
  lines = "sale corn 12\n".repeat(each(0, 1, 629, 630, 2000))
  text =
    concat([lines, "sale corn 12 #", "-".repeat(each(0, 70, block_size)), [u8(0xe9)], "\n", lines])
  var quick = reader<Wide>(keeps_entries: false)
  expect quick.read(text) fails Problem { .. }
}

test "a comment with a stray line break is refused, even on an entry of a known shape" {
  lines = "sale corn 12\r\n".repeat(each(1, 584))
  stray = each("\r", "\u{b}", "\u{c}", "\u{85}", "\u{2028}", "\u{2029}")
  for size in 0..=window {
    var quick = reader<Wide>(keeps_entries: false)
    expect quick.read(
      "{lines}sale corn 12\r#{"-".repeat(size)}{stray}bill feed 5\n"
    ) fails Problem { .. }
  }
}

test "a comment may end in any blanks, and have characters that are nearly line breaks" {
  line = "sale corn 12 # {each("paid\r\r", "paid\u{c}", "é © … Å \u{2027} \u{202a}")}\n"
  expect plain_entries(line.repeat(3)) == 0
}

fn listed(member: ledger.Member<Wide>) -> Text {
  deliveries = member.dealings.deliveries.map(entry => match entry.cost {
    :per_unit(price) => "{entry.quantity.text(0)} at {price.text(0)}"
    :in_all(total) => "{entry.quantity.text(0)} for {total.text(0)}"
  })

  advances = member.dealings.advances.map(advance => advance.amount.text(0))
  "{member.name} {member.shares.text(0)} {deliveries} {advances}"
}

fn outcome_in_parts(text: Str, parts: Int) -> Text {
  {
    books = parse_in_parts<Wide>(text, parts, keeps_entries: parts == 2)
    "{accounts_of(books)} {books.scale} {books.members.map(it => listed(it))}"
      + " {books.splits.map(it => (it.name, it.amount.text(0)))} {books.reserve.amount.text(0)}"
      + " {books.minimum?.amount.text(0) else "none"}"
  } catch _ {
    "refused"
  }
}

test "a ledger is the same in any number of parts" (seed: u64) {
  var rng = random.new(seed)
  text = made_up.ledger(edit rng, max_copies: 10)
  for parts in 2..=max_parts {
    expect outcome_in_parts(text, parts) == outcome_in_parts(text, 1)
  }
}

test "a scale, a reserve or a member can't be given again in a later part" {
  (first, again) =
    each(("scale 2", "scale 2"), ("reserve 0", "reserve 0"), ("member Ana 1", "member ANA 2"))
  text = "{first}\n{"sale corn 1\n".repeat(9)}"
  expect outcome_in_parts(text, 2) != "refused"
  expect outcome_in_parts(text + again, 2) == "refused"
}

test "a minimum is kept whichever part it's in, and can't be given again in a later one" {
  (sales, line) = ("sale corn 1\n".repeat(9), "minimum 10\n")
  expect outcome_in_parts(each(line + sales, sales + line), 2).ends_with(" 10")
  expect outcome_in_parts(line + sales + line, 2) == "refused"
}

test "a line isn't taken for a blank one, however far it's indented" {
  for indent in window - 3..window + 3 {
    check_as_plain("sale corn 12\n{" ".repeat(indent)}sale corn 34\n")
    check_as_plain("sale corn 12\n{"\t".repeat(indent)}x\n")
  }
}

test "a byte-order mark is refused wherever the parts are cut" {
  for before in 1..8 {
    text = "{"sale corn 1\n".repeat(before)}\u{feff}{"sale corn 1\n".repeat(8 - before)}"
    for parts in 1..=max_parts { expect outcome_in_parts(text, parts) == "refused" }
  }
}

// These lines are too long to have shapes, so they're added in order.
test "entries that aren't in batches keep their order across parts" {
  huge = "9".repeat(36)
  (gain, loss) = ("sale corn{" ".repeat(30)} {huge}\n", "sale corn{" ".repeat(30)}-{huge}\n")
  for parts in 1..=max_parts {
    expect outcome_in_parts(gain + gain + loss, parts) == "refused"
    expect outcome_in_parts(loss + gain + gain, parts).starts_with("sale corn  0 {huge}\n")
  }
}
