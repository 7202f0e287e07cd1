import random
import unicode
import ./ledger_checks { problem_in }
import ./model_ledger { apostrophes, spaces }
import ./wide { Wide }

test "every kind of line is read" {
  ledger = parse<Wide>("""
    # Harvest
    member Ana 2.5
    sale corn 1200.5 bu at 4.3275  # to the mill

    bill feed 412.80
    split dividend 500
    scale 4
    """)

  expect ledger.scale == 4
  expect ledger.members == [Member { name: "Ana", shares: amount.parse<Wide>("2.5") }]
  expect ledger.splits == [Split.new(6, "dividend", amount.parse<Wide>("500"))]
  expect ledger.accounts[0].entries[0].quantity.text(0) == "1200.5"
  expect ledger.accounts[0].entries[0].cost == :per_unit(amount.parse<Wide>("4.3275"))
  expect ledger.accounts[1].entries[0].cost == :in_all(amount.parse<Wide>("412.8"))
}

test "entries share an account only if their side, item and unit match" {
  ledger = parse<Wide>("""
    sale corn 1 bu at 4
    sale corn 1 ton at 160
    sale corn 5
    bill corn 1 bu at 4
    sale oats 1 bu at 4
    sale corn 2 bu for 9
    """)

  expect ledger.accounts.map(account => account.entries.size) == [2, 1, 1, 1, 1]
}

test "the scale is 2 unless it's set" { expect parse<Wide>("").scale == 2 }

test "the reserve is 0 unless it's set, and may be anything from 0 to 100" {
  expect parse<Wide>("").reserve.amount.is_zero()

  word = each("0", "-0", "12.5", "100", "100.000", "99.{"9".repeat(34)}", "0.{"0".repeat(34)}1")
  expect parse<Wide>("reserve {word}").reserve.amount == amount.parse<Wide>(word)
}

test "a reserve that breaks the rules is named" {
  word = each("-0.01", "100.01", "101", "100.{"0".repeat(32)}1", "9".repeat(36))
  expect problem_in("\nreserve {word}") == "2: the reserve must be from 0 to 100"
  expect problem_in("reserve 10%") == "1: 10% isn't a number such as 1200.5 or -4.3275"
  expect problem_in(each("reserve", "reserve 10 %")) == "1: expected `reserve PERCENT`"
  expect problem_in("reserve 0\nreserve 0") == "2: the reserve is already set"
}

test "there's no minimum unless it's set, and it may be anything from 0 up" {
  expect parse<Wide>("").minimum is none

  word = each("0", "-0", "10", "10.005", "9".repeat(36))
  expect parse<Wide>("\nminimum {word}").minimum is some(found)
    and (found.line_number, found.amount) == (2, amount.parse<Wide>(word))
}

test "a minimum that breaks the rules is named" {
  expect problem_in("\nminimum {each("-10", "-0.001")}") == "2: the minimum must be 0 or more"
  expect problem_in("minimum $10") == "1: $10 isn't a number such as 1200.5 or -4.3275"
  expect problem_in(each("minimum", "minimum Ana 10")) == "1: expected `minimum AMOUNT`"
  expect problem_in("minimum 0\nminimum 0") == "2: the minimum is already set"
}

test "deliveries and advances go to their member in order, however the name is written" {
  ledger = parse<Wide>("""
    delivery ana 500
    member Zoë 1
    advance ZOE\u{308} 20
    delivery A\u{200b}NA 1200 bu at 4.1
    member Ana 1
    advance Zoë -5
    delivery Ana 3 t for 492
    """)

  expect ledger.accounts.is_empty()
  expect ledger.members.map(it => it.name) == ["Zoë", "Ana"]
  expect ledger.members.map(it => it.dealings.deliveries.map(entry => entry.line_number))
    == [[], [1, 4, 7]]
  expect ledger.members.map(it => it.dealings.advances.map(advance => advance.amount.text(0)))
    == [["20", "-5"], []]
}

test "a delivery or an advance that breaks the rules is named" {
  expect problem_in(each("delivery", "delivery Ana", "delivery Ana 5 bu by 2"))
    .starts_with("1: expected `delivery MEMBER` and then")
  expect problem_in("delivery Ana -1 bu {each("for 4", "at -4")}")
    .starts_with("1: a quantity below 0 can't add money")
  expect problem_in(each("advance Ana", "advance Ana 5 bu at 2"))
    == "1: expected `advance MEMBER AMOUNT`"
  expect problem_in("advance Ana 1,200") == "1: 1,200 isn't a number such as 1200.5 or -4.3275"
}

test "the first line that has no member is named" {
  (first, second) = (each("delivery", "advance"), each("delivery", "advance"))
  expect problem_in("{first} Ana 1\n{first} Anna 1\n{second} Al 1\n{second} ANNA 1\nmember Ana 1")
    == "2: Anna isn't a member"
  expect problem_in("{first} Ana 1\nsplit bonus 5") == "1: Ana isn't a member"
  expect problem_in("split bonus 5\n{first} Ana 1") == "1: there are no members to split among"
}

test "a file from Windows is read" {
  expect problem_in("\u{feff}scale 2\r\nsale\tcorn\t5\r\n") == "none"
}

test "a line that can't be read is named" {
  expect problem_in("\n\nsold corn 5")
    == "3: expected scale, member, sale, bill, split, delivery, advance, reserve or minimum"
  expect problem_in("sale corn 1,200") == "1: 1,200 isn't a number such as 1200.5 or -4.3275"
  expect problem_in("bill feed {"1".repeat(37)}") == "1: {"1".repeat(37)} needs more than 36 digits"
  expect problem_in("sale corn 1 200").starts_with("1: expected `sale ITEM` and then")
  expect problem_in("bill fuel 5 L by 2").starts_with("1: expected `bill ITEM` and then")
  expect problem_in("scale") == "1: expected `scale PLACES`"
  expect problem_in("scale 36") == "1: the scale must be a whole number from 0 to 35"
  expect problem_in("scale 2\nscale {each("2", "36", "x")}") == "2: the scale is already set"
  expect problem_in("member Ana Ruiz 1") == "1: expected `member NAME SHARES`"
  expect problem_in("member Ana {each("0", "-1")}") == "1: shares must be more than 0"
  expect problem_in("member Ana 1\nmember ANA 2") == "2: ANA is already a member"
  expect problem_in("split 500") == "1: expected `split NAME AMOUNT`"
  expect problem_in("sale corn 5\nsplit bonus 5") == "2: there are no members to split among"
}

test "a member can't be listed again with a mark that doesn't show" {
  expect problem_in("member Ana 1\nmember Ben 1\nmember Ana\u{200e} 1")
    == "3: Ana\u{200e} is already a member"
}

test "no character that doesn't show makes a new member, wherever it's put" {
  set_time_limit(120s)
  (before, after) = each(("", "Ana"), ("An", "a"), ("Ana", ""), ("Zoe", "\u{308}"))
  bounds = unicode.property_ranges("Default_Ignorable_Code_Point") else panic("Unicode has it")
  for range in bounds.chunks(2) {
    for code in range[0]..=range[1] {
      marked = "{before}{Char.of(u32(code)) else panic("it's a character")}{after}"
      expect problem_in("member {unicode.nfc(before + after)} 1\nmember {marked} 1")
        == "2: {marked} is already a member"
    }
  }
}

fn check_one_member(name: Str, other: Str) {
  expect problem_in("member {name} 1\nmember {other} 1") == "2: {other} is already a member"
  found = parse<Wide>("delivery {other} 1\nmember {name} 1\nadvance {other} 1").members
  expect found.map(it => (it.name, it.dealings.deliveries.size, it.dealings.advances.size))
    == [("{name}", 1, 1)]
}

// A plain space would end the name.
test "no kind of apostrophe or space makes a new member" {
  kinds = each(apostrophes, spaces[1..])
  for first in kinds.chars {
    for second in kinds.chars { check_one_member("O{first}Neil", "o{second}neil") }
  }

  expect problem_in("member ONeil 1\nmember O{kinds.char_list()[0]}Neil 1") == "none"
}

test "no control character makes a new member, wherever it's put" {
  (before, after) = each(("", "Ana"), ("An", "a"), ("Ana\u{a0}", ""), ("Zoe", "\u{308}"))
  for code in 0..256 {
    character = Char(u8(code))
    if model_ledger.is_control(character) and not u8(code).is_space() {
      check_one_member(unicode.nfc(before + after), "{before}{character}{after}")
    }
  }
}

test "a name that's spelled anew in all those ways at once is the same member's" (seed: u64) {
  var rng = random.new(seed)
  groups = [apostrophes, spaces[1..], "aA", "ëË", "kK\u{212a}"].map(group => group.char_list())
  marks = ["", "", "\u{0}", "\u{1b}", "\u{7f}", "\u{85}", "\u{200b}"]
  var names: List<Text> = ["", ""]
  for _ in 0..=rng.below(8) {
    group = groups[rng.below(groups.size)]
    for edit name in names {
      name.add("{group[rng.below(group.size)]}{marks[rng.below(marks.size)]}")
    }
  }

  check_one_member(names[0], names[1])
}

test "other look-alikes are two members" {
  (name, other) = each(("Işık", "IŞIK"), ("O'Neil", "O`Neil"), ("O'Neil", "O\u{2bc}Neil"))
  expect problem_in("member {name} 1\nmember {other} 1") == "none"
}
