import ./ledger_checks { problem_in }
import ./wide { Wide }

test "entries share an account only if their side, item and unit match" {
  ledger = parse<Wide>("""
    sale corn 1 bu at 4
    sale corn 1 ton at 160
    sale corn 5
    bill corn 1 bu at 4
    sale oats 1 bu at 4
    sale corn 2 bu for 9
    """)

  expect ledger.accounts.map(account => account.entries.size) == [2, 1, 1, 1, 1]
}

test "the scale is 2 unless it's set" { expect parse<Wide>("").scale == 2 }

test "deliveries and advances go to their member in order, however the name is written" {
  ledger = parse<Wide>("""
    delivery ana 500
    member Zoë 1
    advance ZOE\u{308} 20
    delivery A\u{200b}NA 1200 bu at 4.1
    member Ana 1
    advance Zoë -5
    delivery Ana 3 t for 492
    """)

  expect ledger.accounts.is_empty()
  expect ledger.members.map(it => it.name) == ["Zoë", "Ana"]
  expect ledger.members.map(it => it.dealings.deliveries.map(entry => entry.line_number))
    == [[], [1, 4, 7]]
  expect ledger.members.map(it => it.dealings.advances.map(advance => advance.amount.text(0)))
    == [["20", "-5"], []]
}

test "the first line that has no member is named" {
  (first, second) = (each("delivery", "advance"), each("delivery", "advance"))
  expect problem_in("{first} Ana 1\n{first} Anna 1\n{second} Al 1\n{second} ANNA 1\nmember Ana 1")
    == "2: Anna isn't a member"
  expect problem_in("{first} Ana 1\nsplit bonus 5") == "1: Ana isn't a member"
  expect problem_in("split bonus 5\n{first} Ana 1") == "1: there are no members to split among"
}
