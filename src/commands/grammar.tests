// Which lines the command accepts, and what it says of those that it refuses.
import server/scenarios { CommandResult, run_command, write_file }
import ../main { check_refused, long_ledger, stopped, with_tool }

test "a ledger whose lines end in CR alone isn't taken for one comment" with scenarios {
  with_tool(() => {
    write_file("mac", "# 2026 harvest\rsale corn 1200 bu at 4.3275\rbill feed 412.80\r")
    expect run_command("mac")
      == stopped(1, "mac:1: U+000D breaks the line, but only LF or CR LF can end one")
  })
}

const needs_space = "a # touches the word before it: put a space before a comment"

test "a # for pounds isn't taken for a comment" with scenarios {
  set_time_limit(120s)
  with_tool(() => {
    check_refused("calves", "member Ana 1\nsale calves 1200# at 1.85\n", "2: {needs_space}")

    sales = List.filled_by(1100, at => "sale calves {1000 + at}\n").join("")
    market = "{sales}sale calves 1350# at 1.85\nsale calves 1400\n"
    check_refused("market", market, "1101: {needs_space}")
    check_refused("year", long_ledger("bill crème 412.80# at 2"), "4002: {needs_space}")
  })
}

test "a # that's first, follows a blank or is in a comment is accepted" with scenarios {
  with_tool(() => {
    write_file(
      "notes",
      "\u{feff}# Fall sale, lot#7\nsale calves 1200 lb at 1.85  # 1200# on the ticket\r\n"
        + "\t#weighed twice\nbill trucking 140\t#2 trailer\nbill vet 65.50 #",
    )

    wanted = """
      Sales   Quantity  Unit    Total  Per unit
      calves      1200  lb    2220.00      1.85

      Bills     Quantity  Unit   Total  Per unit
      trucking                  140.00
      vet                        65.50

      Totals   Amount
      Sales   2220.00
      Bills    205.50
      Net     2014.50

      """
    expect run_command("notes") == CommandResult { stdout: wanted }

    write_file("spaced", "sale calves 1200 # at 1.85")
    expect run_command("spaced").stdout.ends_with("Net     1200.00\n")
  })
}

const adds_money =
  "a quantity below 0 can't add money: " + "write a return as `-100 bu for -400` or `-100 bu at 4`"

test "a return that would add money is refused" with scenarios {
  set_time_limit(120s)
  with_tool(() => {
    check_refused(
      "return",
      "sale corn 1200 bu at 4\nsale corn -100 bu for 400\n",
      "2: {adds_money}",
    )

    fuel = "bill diesel 940 L at 1.0495\nsale corn 5\nbill diesel -40 L at -1.0495\n"
    check_refused("fuel", fuel, "3: {adds_money}")

    shrink = "sale corn 9000 bu at 4.3275\n{"sale corn -1.5 bu for 0.00\n".repeat(700)}"
      + "sale corn -1.5 bu for 6.49\nsale corn -2.5 bu for 0.00\n"
    check_refused("shrink", shrink, "702: {adds_money}")

    year = long_ledger("sale corn -0 bu at -4\nsale corn -1 bu at -4")
    check_refused("year", year, "4003: {adds_money}")
  })
}

test "a mix of signs is taken as it's written, unless it's a return that adds money"
    with scenarios {
  with_tool(() => {
    signs = """
      sale corn 1200 bu at 4
      sale corn -100 bu for -400
      sale corn -100 bu at 4
      sale corn -1.5 bu for 0
      sale corn 0 bu for 25
      sale corn -0 bu for 10
      sale whey 100 t at -0.05
      bill feed -12.80

      """
    wanted = """
      Sales  Quantity  Unit    Total  Per unit
      corn      998.5  bu    4035.00      4.04
      whey      100    t       -5.00     -0.05

      Bills  Quantity  Unit   Total  Per unit
      feed                   -12.80

      Totals   Amount
      Sales   4030.00
      Bills    -12.80
      Net     4042.80

      """
    write_file("signs", signs)
    expect run_command("signs") == CommandResult { stdout: wanted }
  })
}

const not_a_unit = "a unit can't be a number"

test "a number isn't taken for a unit" with scenarios {
  set_time_limit(120s)
  with_tool(() => {
    spaced = "sale corn 900 bu at 4\nsale corn 1 200 at 4\n"
    check_refused("spaced", spaced, "2: {not_a_unit}, such as 200")
    check_refused("lot", "bill lot 7 1200 at 4\n", "1: {not_a_unit}, such as 1200")

    comma = """
      member Ana 1
      member Ben 1
      sale corn 9600
      delivery Ben 1200 bu at 4
      delivery Ana 7 1,200 for 4800

      """
    check_refused("comma", comma, "5: {not_a_unit}, such as 1,200")

    // This has digits just where the entries around it have their unit.
    long = long_ledger("sale corn 843.57 12 at 4.3275")
    check_refused("long", long, "4002: {not_a_unit}, such as 12")
  })
}

test "a unit may have digits in it, and an item may be a number" with scenarios {
  with_tool(() => {
    units = """
      member Ana 1
      member Ben 2
      sale 7 1200 bu at 4
      sale eggs 12 - at 3
      bill feed 40 50lb at 12.5
      bill gravel 3 m3 for 100
      bill fertilizer 8 10-10-10 at 20
      bill net 76
      split network 30

      """
    wanted = """
      Sales  Quantity  Unit    Total  Per unit
      7          1200  bu    4800.00      4.00
      eggs         12  -       36.00      3.00

      Bills       Quantity  Unit       Total  Per unit
      feed              40  50lb      500.00     12.50
      gravel             3  m3        100.00     33.33
      fertilizer         8  10-10-10  160.00     20.00
      net                              76.00

      Totals   Amount
      Sales   4836.00
      Bills    836.00
      Net     4000.00

      Split of net  Shares     Part
      Ana                1  1333.33
      Ben                2  2666.67
      Total                 4000.00

      Split of network  Shares   Part
      Ana                    1  10.00
      Ben                    2  20.00
      Total                     30.00

      """
    write_file("units", units)
    expect run_command("units") == CommandResult { stdout: wanted }
  })
}

test "a split can't pass for the net's" with scenarios {
  set_time_limit(120s)
  with_tool(() => {
    is_split = "the net is always split already, so give this split another name"
    check_refused("net", "member Ana 1\nsale corn 100\nsplit Net 30\n", "3: {is_split}")
    check_refused("long", long_ledger("split net 30"), "4002: {is_split}")
  })
}

test "a second minimum, or one below 0, is refused with any options" with scenarios {
  set_time_limit(120s)
  with_tool(() => {
    twice = "minimum 10\nmember Ana 1\nsale corn 900\nminimum 10\n"
    check_refused("twice", twice, "4: the minimum is already set")
    below = "member Ana 1\nminimum -10\nsale corn 900\n"
    check_refused("below", below, "2: the minimum must be 0 or more")
    check_refused(
      "long",
      "minimum 1\n{long_ledger("minimum 1")}",
      "4003: the minimum is already set",
    )
    for name in ["twice", "below", "long"] {
      expect run_command("--payout {name}") == run_command(name)
    }
  })
}

test "a delivery by someone who isn't a member is refused, with any options" with scenarios {
  with_tool(() => {
    check_refused(
      "typo",
      "member Ana 1\nsale corn 900\ndelivery Ana 400\ndelivery Anna 100 bu at 4\n",
      "4: Anna isn't a member",
    )
    expect run_command("--payout typo") == run_command("typo")
  })
}

test "with no members, an advance is named before a later split" with scenarios {
  with_tool(() => {
    check_refused("first", "sale corn 100\nadvance Ana 5\nsplit bonus 5\n", "2: Ana isn't a member")
  })
}

test "a member who's listed under two spellings isn't paid twice" with scenarios {
  set_time_limit(120s)
  with_tool(() => {
    twice = "member O'Neil 1\nmember O’Neil 1\nmember Ben 1\nsale corn 90\n"
    check_refused("twice", twice, "2: O’Neil is already a member")

    spaces = "member Ben 1\nmember Ana\u{a0}Ruiz 1\nmember Ana\u{202f}Ruiz 1\nsale corn 90\n"
    check_refused("spaces", spaces, "3: Ana\u{202f}Ruiz is already a member")
    check_refused("long", long_ledger("member Ana\u{7f} 1"), "4002: Ana\\x7f is already a member")
  })
}
