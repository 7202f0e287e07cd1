import random
import ./ledger_checks { problem_in }
import ./model_ledger { apostrophes, matched_as, spaces }
import ./plain
import ./wide { Wide }

test "a member can't be listed again with a mark that doesn't show" {
  expect problem_in("member Ana 1\nmember Ben 1\nmember Ana\u{200e} 1")
    == "3: Ana\u{200e} is already a member"
}

test "no character that doesn't show makes a new member, wherever it's put" {
  set_time_limit(120s)
  (before, after) = each(("", "Ana"), ("An", "a"), ("Ana", ""), ("Zoe", "\u{308}"))
  bounds = unicode.property_ranges("Default_Ignorable_Code_Point") else panic("Unicode has it")
  for range in bounds.chunks(2) {
    for code in range[0]..=range[1] {
      marked = "{before}{Char.of(u32(code)) else panic("it's a character")}{after}"
      expect problem_in("member {unicode.nfc(before + after)} 1\nmember {marked} 1")
        == "2: {marked} is already a member"
    }
  }
}

fn check_one_member(name: Str, other: Str) {
  expect problem_in("member {name} 1\nmember {other} 1") == "2: {other} is already a member"
  found = plain.parse<Wide>("delivery {other} 1\nmember {name} 1\nadvance {other} 1").members
  expect found.map(it => (it.name, it.dealings.deliveries.size, it.dealings.advances.size))
    == [("{name}", 1, 1)]
}

// A plain space would end the name.
test "no kind of apostrophe or space makes a new member" {
  kinds = each(apostrophes, spaces[1..])
  for first in kinds.chars {
    for second in kinds.chars { check_one_member("O{first}Neil", "o{second}neil") }
  }

  expect problem_in("member ONeil 1\nmember O{kinds.char_list()[0]}Neil 1") == "none"
}

test "no control character makes a new member, wherever it's put" {
  (before, after) = each(("", "Ana"), ("An", "a"), ("Ana\u{a0}", ""), ("Zoe", "\u{308}"))
  for code in 0..256 {
    character = Char(u8(code))
    if model_ledger.is_control(character) and not u8(code).is_space() {
      check_one_member(unicode.nfc(before + after), "{before}{character}{after}")
    }
  }
}

test "a name is one member's, however its case, apostrophes, spaces and marks are mixed" (
  seed: u64,
) {
  var rng = random.new(seed)
  groups = [apostrophes, spaces[1..], "aA", "ëË", "kK\u{212a}"].map(group => group.char_list())
  marks = ["", "", "\u{0}", "\u{1b}", "\u{7f}", "\u{85}", "\u{200b}"]
  var names: List<Text> = ["", ""]
  for _ in 0..=rng.below(8) {
    group = groups[rng.below(groups.size)]
    for edit name in names {
      name.add("{group[rng.below(group.size)]}{marks[rng.below(marks.size)]}")
    }
  }

  check_one_member(names[0], names[1])
}

test "names that only look alike, such as Işık and IŞIK, are two members" {
  (name, other) = each(("Işık", "IŞIK"), ("O'Neil", "O`Neil"), ("O'Neil", "O\u{2bc}Neil"))
  expect problem_in("member {name} 1\nmember {other} 1") == "none"
}

test "a name's key is the model's" (name: Text) { expect key_of(name) == matched_as(name) }

test "each character up to the last of the spaces has the model's key, alone or inside a name" {
  for code in 0..=0x3000 {
    character = Char.of(u32(code)) else panic("it's a character")
    expect key_of("{character}") == matched_as("{character}")
    expect key_of("a{character}b") == matched_as("a{character}b")
  }
}
