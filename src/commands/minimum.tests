// What a `minimum` line does to the payout that's printed.
import server/scenarios { CommandResult, run_command, write_file }
import ../main { check_not_paid, long_ledger, with_tool }

test "a minimum leaves a small delivery out of the payout, and the report as it was"
    with scenarios {
  with_tool(() => {
    bylaws = """
      member Ana 3
      member Ben 2.5
      member Chidi 1
      member Dee 1
      reserve 10
      sale corn 1200.5 bu at 4.3275
      bill diesel 940 L at 1.0495
      delivery Ana 800 bu at 4.1
      delivery Chidi 2 bu at 4.1
      delivery Ben 390 bu for 1600
      delivery Dee 8.5 bu at 4.1
      advance Ana 2000
      advance Chidi 5
      split dividend 60
      minimum 10    # bylaws, article 7

      """
    paid = """
      Payout        Amount
      Net       4208.63375
      Fraction     0.00375
      Reserve    420.86
      Shared    3787.77

      Member  Delivered     Part  Splits  Advances      Pay  Owes
      Ana       3280.00  2527.83   24.00   2000.00   551.83  0.00
      Ben       1600.00  1233.08   20.00      0.00  1253.08  0.00
      Chidi        8.20     0.00    8.00      5.00     3.00  0.00
      Dee         34.85    26.86    8.00      0.00    34.86  0.00
      Total     4923.05  3787.77   60.00   2005.00  1842.77  0.00

      """
    reported = """
      Sales  Quantity  Unit       Total  Per unit
      corn     1200.5  bu    5195.16375      4.33

      Bills   Quantity  Unit   Total  Per unit
      diesel       940  L     986.53      1.05

      Totals      Amount
      Sales   5195.16375
      Bills    986.53
      Net     4208.63375

      Split of net  Shares        Part
      Ana              3    1683.45350
      Ben              2.5  1402.87792
      Chidi            1     561.15117
      Dee              1     561.15116
      Total                 4208.63375

      Split of dividend  Shares   Part
      Ana                   3    24.00
      Ben                   2.5  20.00
      Chidi                 1     8.00
      Dee                   1     8.00
      Total                      60.00

      """
    write_file("bylaws", bylaws)
    expect run_command("--payout bylaws") == CommandResult { stdout: paid }
    expect run_command("bylaws") == CommandResult { stdout: reported }

    ran = run_command("--payout --compare bylaws")
    expect ran.exit_code == 0
    expect ran.stdout.starts_with("{paid}\nBoth forms gave the same digits.\n")
  })
}

test "who's left out is decided once, and before any rounding" with scenarios {
  with_tool(() => {
    once = """
      minimum 10.000
      member Ana 9.9
      member Ben 10
      member Chidi 5
      member Dee 75.1
      sale hay 100

      """
    near = """
      minimum 10
      member Ana 1
      member Ben 1
      member Chidi 1
      member Dee 1
      sale oats 100.01
      delivery Ana 9.995
      delivery Ben 30.001666
      delivery Chidi 30.001666
      delivery Dee 30.001666

      """
    wanted = """
      == once ==

      Payout    Amount
      Net       100.00
      Fraction    0.00
      Reserve     0.00
      Shared    100.00

      Member  Shares    Part  Splits  Advances     Pay  Owes
      Ana        9.9    0.00    0.00      0.00    0.00  0.00
      Ben       10     11.75    0.00      0.00   11.75  0.00
      Chidi      5      0.00    0.00      0.00    0.00  0.00
      Dee       75.1   88.25    0.00      0.00   88.25  0.00
      Total    100    100.00    0.00      0.00  100.00  0.00

      == near ==

      Payout    Amount
      Net       100.01
      Fraction    0.00
      Reserve     0.00
      Shared    100.01

      Member  Delivered    Part  Splits  Advances     Pay  Owes
      Ana      9.995       0.00    0.00      0.00    0.00  0.00
      Ben     30.001666   33.34    0.00      0.00   33.34  0.00
      Chidi   30.001666   33.34    0.00      0.00   33.34  0.00
      Dee     30.001666   33.33    0.00      0.00   33.33  0.00
      Total   99.999998  100.01    0.00      0.00  100.01  0.00

      """
    write_file("once", once)
    write_file("near", near)
    expect run_command("--payout once near") == CommandResult { stdout: wanted }
  })
}

test "each file has its own minimum, which leaves nobody out of a loss or of nothing"
    with scenarios {
  with_tool(() => {
    loss = """
      minimum 10
      member Ana 1
      member Ben 19
      bill feed 100

      """
    even = """
      minimum 10
      member Ana 1
      member Ben 19
      reserve 100
      sale hay 100
      split dividend 20

      """
    whole = """
      scale 0
      minimum 5
      member Ana 1
      member Ben 10
      member Chidi 10
      sale hay 101.5

      """
    wanted = """
      == loss ==

      Payout     Amount
      Net       -100.00
      Fraction     0.00
      Reserve      0.00
      Shared    -100.00

      Member  Shares     Part  Splits  Advances   Pay    Owes
      Ana          1    -5.00    0.00      0.00  0.00    5.00
      Ben         19   -95.00    0.00      0.00  0.00   95.00
      Total       20  -100.00    0.00      0.00  0.00  100.00

      == even ==

      Payout    Amount
      Net       100.00
      Fraction    0.00
      Reserve   100.00
      Shared      0.00

      Member  Shares  Part  Splits  Advances    Pay  Owes
      Ana          1  0.00    1.00      0.00   1.00  0.00
      Ben         19  0.00   19.00      0.00  19.00  0.00
      Total       20  0.00   20.00      0.00  20.00  0.00

      == whole ==

      Payout    Amount
      Net        101.5
      Fraction     0.5
      Reserve      0
      Shared     101

      Member  Shares  Part  Splits  Advances  Pay  Owes
      Ana          1     0       0         0    0     0
      Ben         10    51       0         0   51     0
      Chidi       10    50       0         0   50     0
      Total       21   101       0         0  101     0

      """
    write_file("loss", loss)
    write_file("even", even)
    write_file("whole", whole)
    expect run_command("--payout loss even whole") == CommandResult { stdout: wanted }
  })
}

test "a minimum that can't be paid by stops every payout, but no report" with scenarios {
  set_time_limit(120s)
  with_tool(() => {
    too_fine = "the amount has more places than the scale of 2, so it can't be paid out"
    check_not_paid("mills", "member Ana 1\nsale corn 900\nminimum 10.005\n", "3: {too_fine}")

    nobody = "the minimum leaves every member out, so nobody would take what's shared"
    check_not_paid(
      "lean",
      "member Ana 1\nmember Ben 1\nminimum 10\nsale corn 19.99\n",
      "3: {nobody}",
    )
    four = "member Ana 1\nmember Ben 1\nminimum 10\nmember Chidi 1\nmember Dee 1\nsale corn 30\n"
    check_not_paid("nobody", four, "3: {nobody}")
    check_not_paid("long", long_ledger("minimum 99999999"), "4002: {nobody}")
  })
}
