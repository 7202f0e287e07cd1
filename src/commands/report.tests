// What the command prints as a report.
import server/scenarios { CommandResult, run_command, write_file }
import ../main { check_refused, harvest_report, with_tool }

test "the example's report" with scenarios {
  with_tool(() => {
    expect run_command("harvest") == CommandResult { stdout: harvest_report }
  })
}

test "an empty ledger has only totals" with scenarios {
  with_tool(() => {
    write_file("empty", "")
    expect run_command("empty").stdout
      == "Totals  Amount\nSales     0.00\nBills     0.00\nNet       0.00\n"
  })
}

test "places beyond the scale are printed, and split" with scenarios {
  with_tool(() => {
    write_file("fine", "member Ana 1\nmember Ben 1\nsale corn 1200.5 bu at 4.3275")
    printed = run_command("fine").stdout
    expect printed.contains("corn     1200.5  bu    5195.16375      4.33\n")
    expect printed.contains("Ana                1  2597.58188\nBen                1  2597.58187\n")
  })
}

test "each spelling and unit of an item has its own row and price" with scenarios {
  with_tool(() => {
    prices = """
      sale eggs 8 each for 1
      sale eggs 200 dozen for 27
      sale eggs 5
      sale Eggs 8 each for -3
      bill feed 5 t at 4
      bill feed -5 t for -18

      """
    wanted = """
      Sales  Quantity  Unit   Total  Per unit
      eggs          8  each    1.00      0.12
      eggs        200  dozen  27.00      0.14
      eggs                     5.00
      Eggs          8  each   -3.00     -0.38

      Bills  Quantity  Unit  Total  Per unit
      feed          0  t      2.00

      Totals  Amount
      Sales    30.00
      Bills     2.00
      Net      28.00

      """
    write_file("prices", prices)
    expect run_command("prices") == CommandResult { stdout: wanted }
  })
}

test "a total of 36 digits is printed, and split" with scenarios {
  with_tool(() => {
    limit = """
      scale 0
      member Ana 1
      member Ben 1
      sale land 999999999999999999999999999999999998
      sale land 1

      """
    wanted = """
      Sales  Quantity  Unit                                 Total  Per unit
      land                   999999999999999999999999999999999999

      Totals                                Amount
      Sales   999999999999999999999999999999999999
      Bills                                      0
      Net     999999999999999999999999999999999999

      Split of net  Shares                                  Part
      Ana                1  500000000000000000000000000000000000
      Ben                1  499999999999999999999999999999999999
      Total                 999999999999999999999999999999999999

      """
    write_file("limit", limit)
    expect run_command("limit") == CommandResult { stdout: wanted }
  })
}

test "a running total of 37 digits is refused, even if the next line takes it back" with scenarios {
  with_tool(() => {
    over = "scale 0\nsale land {"9".repeat(36)}\nsale land 1\nsale land -1\n"
    check_refused("over", over, "3: the total for land needs more than 36 digits")
  })
}

test "splits may share a name, or have one that only looks like the net's" with scenarios {
  with_tool(() => {
    splits = """
      member Zoë 1
      member 山田 1
      member Ben 1
      bill feed 100
      split bonus 0.02
      split bonus 1.001
      split net\u{200b} 30

      """
    wanted = """
      Bills  Quantity  Unit   Total  Per unit
      feed                   100.00

      Totals   Amount
      Sales      0.00
      Bills    100.00
      Net     -100.00

      Split of net  Shares     Part
      Zoë                1   -33.34
      山田               1   -33.33
      Ben                1   -33.33
      Total                 -100.00

      Split of bonus  Shares  Part
      Zoë                  1  0.01
      山田                 1  0.01
      Ben                  1  0.00
      Total                   0.02

      Split of bonus  Shares   Part
      Zoë                  1  0.334
      山田                 1  0.334
      Ben                  1  0.333
      Total                   1.001

      Split of net\u{200b}  Shares   Part
      Zoë                1  10.00
      山田               1  10.00
      Ben                1  10.00
      Total                 30.00

      """
    write_file("splits", splits)
    expect run_command("splits") == CommandResult { stdout: wanted }
  })
}
