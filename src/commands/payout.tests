// What the command prints with `--payout`.
import server/scenarios { CommandResult, run_command, write_file }
import ../main { check_not_paid, long_ledger, with_tool, year_ledger, year_payout, year_report }

test "the example's payout is printed in place of its report" with scenarios {
  with_tool(() => {
    expect run_command("--payout year") == CommandResult { stdout: year_payout }
    expect run_command("year") == CommandResult { stdout: year_report }
  })
}

test "a payout with no deliveries has a column of shares" with scenarios {
  with_tool(() => {
    write_file(
      "shares",
      "member Ana 1\nmember Ben 1\nmember Chidi 1.5\nsale corn 1200.5 bu at 4.3275\n",
    )
    wanted = """
      Payout        Amount
      Net       5195.16375
      Fraction     0.00375
      Reserve      0.00
      Shared    5195.16

      Member  Shares     Part  Splits  Advances      Pay  Owes
      Ana        1    1484.33    0.00      0.00  1484.33  0.00
      Ben        1    1484.33    0.00      0.00  1484.33  0.00
      Chidi      1.5  2226.50    0.00      0.00  2226.50  0.00
      Total      3.5  5195.16    0.00      0.00  5195.16  0.00

      """
    expect run_command("--payout shares") == CommandResult { stdout: wanted }
  })
}

test "each of several payouts has a heading, for a loss or at a scale of 0" with scenarios {
  with_tool(() => {
    loss = """
      member Dee 5
      member Ana 1
      member Ben 1
      reserve 10
      sale oats 100
      bill diesel 100.5 L at 1.9904
      delivery Ana 50
      delivery Ben 20
      delivery Ben 30
      advance Ben -60
      split dividend 7

      """
    whole = """
      scale 0
      member Ana 1
      member Ben 1
      reserve 10
      sale hay 125.9
      delivery Ana 0.5
      delivery Ben 1

      """
    wanted = """
      == loss ==

      Payout       Amount
      Net       -100.0352
      Fraction    -0.0052
      Reserve      0.00
      Shared    -100.03

      Member  Delivered     Part  Splits  Advances    Pay   Owes
      Dee          0.00     0.00    5.00      0.00   5.00   0.00
      Ana         50.00   -50.02    1.00      0.00   0.00  49.02
      Ben         50.00   -50.01    1.00    -60.00  10.99   0.00
      Total      100.00  -100.03    7.00    -60.00  15.99  49.02

      == whole ==

      Payout    Amount
      Net        125.9
      Fraction     0.9
      Reserve     12
      Shared     113

      Member  Delivered  Part  Splits  Advances  Pay  Owes
      Ana           0.5    38       0         0   38     0
      Ben           1      75       0         0   75     0
      Total         1.5   113       0         0  113     0

      """
    write_file("loss", loss)
    write_file("whole", whole)
    expect run_command("--payout loss whole") == CommandResult { stdout: wanted }
  })
}

test "deliveries and advances find their member across apostrophes, spaces and marks"
    with scenarios {
  with_tool(() => {
    matched = """
      member O’Neil 1
      member Ana\u{a0}Ruiz 1
      member ONeil 1
      sale corn 1000
      delivery o'neil 100
      delivery O‘Neil 50 bu at 4
      delivery Ana\u{202f}Ruiz 100
      delivery ONeil\u{7f} 100
      advance O'Neil\u{1} 250

      """
    wanted = """
      Payout     Amount
      Net       1000.00
      Fraction     0.00
      Reserve      0.00
      Shared    1000.00

      Member    Delivered     Part  Splits  Advances     Pay  Owes
      O’Neil       300.00   600.00    0.00    250.00  350.00  0.00
      Ana\u{a0}Ruiz     100.00   200.00    0.00      0.00  200.00  0.00
      ONeil        100.00   200.00    0.00      0.00  200.00  0.00
      Total        500.00  1000.00    0.00    250.00  750.00  0.00

      """
    write_file("matched", matched)
    expect run_command("--payout matched") == CommandResult { stdout: wanted }
  })
}

test "a member's deliveries, splits and advances may have amounts below 0" with scenarios {
  with_tool(() => {
    dips = """
      member Ana 1
      member Ben 2
      reserve 12.5
      sale corn 101
      delivery Ben -2 t at 3
      delivery Ana 10
      delivery Ben 4 t for 36
      split bonus 0.01
      split bonus 0.01
      split levy -3
      advance Ana 30
      advance Ana -2.5

      """
    wanted = """
      Payout    Amount
      Net       101.00
      Fraction    0.00
      Reserve    12.62
      Shared     88.38

      Member  Delivered   Part  Splits  Advances    Pay  Owes
      Ana         10.00  22.10   -1.00     27.50   0.00  6.40
      Ben         30.00  66.28   -1.98      0.00  64.30  0.00
      Total       40.00  88.38   -2.98     27.50  64.30  6.40

      """
    write_file("dips", dips)
    expect run_command("--payout dips") == CommandResult { stdout: wanted }
  })
}

test "a payout that's refused stops every payout, but no report" with scenarios {
  set_time_limit(120s)
  with_tool(() => {
    too_fine = "the amount has more places than the scale of 2, so it can't be paid out"
    mills = "member Ana 1\nsale corn 900\nadvance Ana 10.125\nadvance Ana 0.875\nscale 2\n"
    check_not_paid("mills", mills, "3: {too_fine}")
    check_not_paid("long", long_ledger("split bonus 0.001"), "4002: {too_fine}")

    returns = """
      member Ana 1
      member Ben 1
      sale corn 900
      delivery Ana 800
      delivery Ben 10 bu at 4
      delivery Ben -11 bu at 4

      """
    check_not_paid("returns", returns, " Ben's deliveries add up to less than 0")
  })
}

test "a member's advances have to fit at every line, however the name is written" with scenarios {
  with_tool(() => {
    advances = "advance Ana {"9".repeat(36)}\nadvance ana 1\nadvance Ana -1\n"
    too_large = "the total advanced to Ana needs more than 36 digits"
    check_not_paid("advanced", "scale 0\nmember Ana 1\n{advances}", "4: {too_large}")
  })
}

test "long ledgers that are read at the same time have the payouts that they have alone"
    with scenarios {
  set_time_limit(120s)
  with_tool(() => {
    write_file("a", long_ledger(year_ledger.replace("member Ana 3", "")))
    write_file("b", long_ledger("member Ben 1\n{"delivery Ben 2 t at 1.5\n".repeat(5000)}"))
    (a, b) = (run_command("--payout a").stdout, run_command("--payout b").stdout)
    expect b.contains("\nBen      15000.00  ")
    expect run_command("--payout a year b")
      == CommandResult { stdout: "== a ==\n\n{a}\n== year ==\n\n{year_payout}\n== b ==\n\n{b}" }
  })
}
