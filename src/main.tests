// These tests run the real main on a simulated machine.
import server/scenarios { CommandResult, run_command, write_file }
import ./form { Form }
import ./limbs { Limbs }
import ./plain_report

const harvest: Str = embed "../examples/harvest.ledger"
const harvest_report: Str = embed "../examples/harvest.report"
const year_ledger: Str = embed "../examples/year.ledger"
const year_report: Str = embed "../examples/year.report"
const year_payout: Str = embed "../examples/year.payout"

fn with_tool(scene: fn()) {
  scenarios.run(main, autostart: false, files: [("harvest", harvest), ("year", year_ledger)], scene)
}

fn stopped(exit_code: u8, message: Str) -> CommandResult {
  CommandResult { exit_code, stderr: "farm-ledger: {message}\n" }
}

test "the example's report" with scenarios {
  with_tool(() => {
    expect run_command("harvest") == CommandResult { stdout: harvest_report }
  })
}

test "an empty ledger has only totals" with scenarios {
  with_tool(() => {
    write_file("empty", "")
    expect run_command("empty").stdout
      == "Totals  Amount\nSales     0.00\nBills     0.00\nNet       0.00\n"
  })
}

test "places beyond the scale are printed, and split" with scenarios {
  with_tool(() => {
    write_file("fine", "member Ana 1\nmember Ben 1\nsale corn 1200.5 bu at 4.3275")
    printed = run_command("fine").stdout
    expect printed.contains("corn     1200.5  bu    5195.16375      4.33\n")
    expect printed.contains("Ana                1  2597.58188\nBen                1  2597.58187\n")
  })
}

test "each of several reports has a heading" with scenarios {
  with_tool(() => {
    write_file("again", harvest)
    expect run_command("harvest again").stdout
      == "== harvest ==\n\n{harvest_report}\n== again ==\n\n{harvest_report}"
  })
}

test "reports that take many writes come out whole and in order" with scenarios {
  with_tool(() => {
    members = List.filled_by(1000, at => "member member-{at} {at + 1}\n").join("")
    text = members + List.filled_by(9, at => "split bonus{at} {at}000\n").join("")
    write_file("many", text)
    wanted = "== many ==\n\n{plain_report.of<Wide>(text)}"
    expect run_command("many harvest many").stdout
      == "{wanted}\n== harvest ==\n\n{harvest_report}\n{wanted}"
  })
}

test "a ledger that's refused stops every report" with scenarios {
  with_tool(() => {
    write_file("typo", "sale corn 5\nbill feed 4,10")
    expect run_command("harvest typo")
      == stopped(1, "typo:2: 4,10 isn't a number such as 1200.5 or -4.3275")

    write_file("huge", "sale corn {"9".repeat(36)}\nbill feed -1")
    expect run_command("huge") == stopped(1, "huge: the net needs more than 36 digits")
  })
}

test "a ledger whose lines end in CR alone isn't taken for one comment" with scenarios {
  with_tool(() => {
    write_file("mac", "# 2026 harvest\rsale corn 1200 bu at 4.3275\rbill feed 412.80\r")
    expect run_command("mac")
      == stopped(1, "mac:1: U+000D breaks the line, but only LF or CR LF can end one")
  })
}

// This is long enough to be read in several chunks.
fn long_ledger(middle: Str) -> Text {
  half = "sale corn 843.57 bu at 4.3275\nbill crème 412.80  # payé\n".repeat(2000)
  "member Ana 1\n{half}{middle}\n{half}bill feed 1"
}

test "long ledgers that are read at the same time have their plain reports" with scenarios {
  set_time_limit(120s)
  with_tool(() => {
    texts: List<Text> = [
      "\u{feff}{long_ledger("split bonus 5")}",
      long_ledger("sale oats 1 #{"-".repeat(300_000)}"),
      long_ledger("sale corn 1{"0".repeat(29)} bu for 0\nsale corn -1{"0".repeat(29)} bu for 0"),
      long_ledger(
        "{"sale rye 1.000\n".repeat(2)}sale rye 1{"0".repeat(34)}\nsale rye -1{"0".repeat(34)}"
      ),
    ]

    for at, text in texts { write_file("y{at}", text) }
    wanted = List.filled_by(4, at => "== y{at} ==\n\n{plain_report.of<Wide>(texts[at])}")
    expect run_command("y0 y1 y2 y3") == CommandResult { stdout: wanted.join("\n") }
  })
}

test "the first problem in several long ledgers is the one that's named" with scenarios {
  set_time_limit(120s)
  with_tool(() => {
    write_file("good", long_ledger(""))
    write_file("typo", long_ledger("sale corn 843,57 bu at 4.3275"))
    write_file("marked", long_ledger("\u{feff}sale corn 1"))
    write_file("short", "sold")
    write_file("latin1", concat([long_ledger("sold"), " # ", [u8(0xe9)]]))

    expect run_command("good typo short latin1")
      == stopped(1, "typo:4002: 843,57 isn't a number such as 1200.5 or -4.3275")
    expect run_command("marked {each("missing", "short")}") == stopped(
      1,
      "marked:4002: expected scale, member, sale, bill, split, delivery, advance, reserve or minimum",
    )
    expect run_command("good latin1 typo") == run_command("latin1")
    expect run_command("good latin1 typo").exit_code == 2
  })
}

// The ledger is refused alone and among others, with any options.
fn check_refused(name: Str, text: Str, message: Str) {
  write_file("{name}", text)
  for command in [name, "harvest {name}", "--compare {name}", "--compare harvest {name}"] {
    expect run_command(command) == stopped(1, "{name}:{message}")
    expect run_command("--payout {command}") == stopped(1, "{name}:{message}")
  }
}

const needs_space = "a # touches the word before it: put a space before a comment"

test "a # for pounds isn't taken for a comment" with scenarios {
  set_time_limit(120s)
  with_tool(() => {
    check_refused("calves", "member Ana 1\nsale calves 1200# at 1.85\n", "2: {needs_space}")

    sales = List.filled_by(1100, at => "sale calves {1000 + at}\n").join("")
    market = "{sales}sale calves 1350# at 1.85\nsale calves 1400\n"
    check_refused("market", market, "1101: {needs_space}")
    check_refused("year", long_ledger("bill crème 412.80# at 2"), "4002: {needs_space}")
  })
}

test "a # that's first, follows a blank or is in a comment is accepted" with scenarios {
  with_tool(() => {
    write_file(
      "notes",
      "\u{feff}# Fall sale, lot#7\nsale calves 1200 lb at 1.85  # 1200# on the ticket\r\n"
        + "\t#weighed twice\nbill trucking 140\t#2 trailer\nbill vet 65.50 #",
    )

    wanted = """
      Sales   Quantity  Unit    Total  Per unit
      calves      1200  lb    2220.00      1.85

      Bills     Quantity  Unit   Total  Per unit
      trucking                  140.00
      vet                        65.50

      Totals   Amount
      Sales   2220.00
      Bills    205.50
      Net     2014.50

      """
    expect run_command("notes") == CommandResult { stdout: wanted }

    write_file("spaced", "sale calves 1200 # at 1.85")
    expect run_command("spaced").stdout.ends_with("Net     1200.00\n")
  })
}

const adds_money =
  "a quantity below 0 can't add money: " + "write a return as `-100 bu for -400` or `-100 bu at 4`"

test "a return that would add money is refused" with scenarios {
  set_time_limit(120s)
  with_tool(() => {
    check_refused(
      "return",
      "sale corn 1200 bu at 4\nsale corn -100 bu for 400\n",
      "2: {adds_money}",
    )

    fuel = "bill diesel 940 L at 1.0495\nsale corn 5\nbill diesel -40 L at -1.0495\n"
    check_refused("fuel", fuel, "3: {adds_money}")

    shrink = "sale corn 9000 bu at 4.3275\n{"sale corn -1.5 bu for 0.00\n".repeat(700)}"
      + "sale corn -1.5 bu for 6.49\nsale corn -2.5 bu for 0.00\n"
    check_refused("shrink", shrink, "702: {adds_money}")

    year = long_ledger("sale corn -0 bu at -4\nsale corn -1 bu at -4")
    check_refused("year", year, "4003: {adds_money}")
  })
}

test "every other mix of signs is taken as it's written" with scenarios {
  with_tool(() => {
    signs = """
      sale corn 1200 bu at 4
      sale corn -100 bu for -400
      sale corn -100 bu at 4
      sale corn -1.5 bu for 0
      sale corn 0 bu for 25
      sale corn -0 bu for 10
      sale whey 100 t at -0.05
      bill feed -12.80

      """
    wanted = """
      Sales  Quantity  Unit    Total  Per unit
      corn      998.5  bu    4035.00      4.04
      whey      100    t       -5.00     -0.05

      Bills  Quantity  Unit   Total  Per unit
      feed                   -12.80

      Totals   Amount
      Sales   4030.00
      Bills    -12.80
      Net     4042.80

      """
    write_file("signs", signs)
    expect run_command("signs") == CommandResult { stdout: wanted }
  })
}

const not_a_unit = "a unit can't be a number"

test "a number isn't taken for a unit" with scenarios {
  set_time_limit(120s)
  with_tool(() => {
    spaced = "sale corn 900 bu at 4\nsale corn 1 200 at 4\n"
    check_refused("spaced", spaced, "2: {not_a_unit}, such as 200")
    check_refused("lot", "bill lot 7 1200 at 4\n", "1: {not_a_unit}, such as 1200")

    comma = """
      member Ana 1
      member Ben 1
      sale corn 9600
      delivery Ben 1200 bu at 4
      delivery Ana 7 1,200 for 4800

      """
    check_refused("comma", comma, "5: {not_a_unit}, such as 1,200")

    // This has digits just where the entries around it have their unit.
    long = long_ledger("sale corn 843.57 12 at 4.3275")
    check_refused("long", long, "4002: {not_a_unit}, such as 12")
  })
}

test "a unit may have digits in it, and an item may be a number" with scenarios {
  with_tool(() => {
    units = """
      member Ana 1
      member Ben 2
      sale 7 1200 bu at 4
      sale eggs 12 - at 3
      bill feed 40 50lb at 12.5
      bill gravel 3 m3 for 100
      bill fertilizer 8 10-10-10 at 20
      bill net 76
      split network 30

      """
    wanted = """
      Sales  Quantity  Unit    Total  Per unit
      7          1200  bu    4800.00      4.00
      eggs         12  -       36.00      3.00

      Bills       Quantity  Unit       Total  Per unit
      feed              40  50lb      500.00     12.50
      gravel             3  m3        100.00     33.33
      fertilizer         8  10-10-10  160.00     20.00
      net                              76.00

      Totals   Amount
      Sales   4836.00
      Bills    836.00
      Net     4000.00

      Split of net  Shares     Part
      Ana                1  1333.33
      Ben                2  2666.67
      Total                 4000.00

      Split of network  Shares   Part
      Ana                    1  10.00
      Ben                    2  20.00
      Total                     30.00

      """
    write_file("units", units)
    expect run_command("units") == CommandResult { stdout: wanted }
  })
}

test "a split can't pass for the net's" with scenarios {
  set_time_limit(120s)
  with_tool(() => {
    is_split = "the net is always split already, so give this split another name"
    check_refused("net", "member Ana 1\nsale corn 100\nsplit Net 30\n", "3: {is_split}")
    check_refused("long", long_ledger("split net 30"), "4002: {is_split}")
  })
}

test "the example's payout is printed in place of its report" with scenarios {
  with_tool(() => {
    expect run_command("--payout year") == CommandResult { stdout: year_payout }
    expect run_command("year") == CommandResult { stdout: year_report }
  })
}

test "a payout with no deliveries has a column of shares" with scenarios {
  with_tool(() => {
    write_file(
      "shares",
      "member Ana 1\nmember Ben 1\nmember Chidi 1.5\nsale corn 1200.5 bu at 4.3275\n",
    )
    wanted = """
      Payout        Amount
      Net       5195.16375
      Fraction     0.00375
      Reserve      0.00
      Shared    5195.16

      Member  Shares     Part  Splits  Advances      Pay  Owes
      Ana        1    1484.33    0.00      0.00  1484.33  0.00
      Ben        1    1484.33    0.00      0.00  1484.33  0.00
      Chidi      1.5  2226.50    0.00      0.00  2226.50  0.00
      Total      3.5  5195.16    0.00      0.00  5195.16  0.00

      """
    expect run_command("--payout shares") == CommandResult { stdout: wanted }
  })
}

test "each of several payouts has a heading, for a loss or at a scale of 0" with scenarios {
  with_tool(() => {
    loss = """
      member Dee 5
      member Ana 1
      member Ben 1
      reserve 10
      sale oats 100
      bill diesel 100.5 L at 1.9904
      delivery Ana 50
      delivery Ben 20
      delivery Ben 30
      advance Ben -60
      split dividend 7

      """
    whole = """
      scale 0
      member Ana 1
      member Ben 1
      reserve 10
      sale hay 125.9
      delivery Ana 0.5
      delivery Ben 1

      """
    wanted = """
      == loss ==

      Payout       Amount
      Net       -100.0352
      Fraction    -0.0052
      Reserve      0.00
      Shared    -100.03

      Member  Delivered     Part  Splits  Advances    Pay   Owes
      Dee          0.00     0.00    5.00      0.00   5.00   0.00
      Ana         50.00   -50.02    1.00      0.00   0.00  49.02
      Ben         50.00   -50.01    1.00    -60.00  10.99   0.00
      Total      100.00  -100.03    7.00    -60.00  15.99  49.02

      == whole ==

      Payout    Amount
      Net        125.9
      Fraction     0.9
      Reserve     12
      Shared     113

      Member  Delivered  Part  Splits  Advances  Pay  Owes
      Ana           0.5    38       0         0   38     0
      Ben           1      75       0         0   75     0
      Total         1.5   113       0         0  113     0

      """
    write_file("loss", loss)
    write_file("whole", whole)
    expect run_command("--payout loss whole") == CommandResult { stdout: wanted }
  })
}

test "a delivery by someone who isn't a member is refused, with any options" with scenarios {
  with_tool(() => {
    check_refused(
      "typo",
      "member Ana 1\nsale corn 900\ndelivery Ana 400\ndelivery Anna 100 bu at 4\n",
      "4: Anna isn't a member",
    )
    expect run_command("--payout typo") == run_command("typo")
  })
}

test "a member who's listed under two spellings isn't paid twice" with scenarios {
  set_time_limit(120s)
  with_tool(() => {
    twice = "member O'Neil 1\nmember O’Neil 1\nmember Ben 1\nsale corn 90\n"
    check_refused("twice", twice, "2: O’Neil is already a member")

    spaces = "member Ben 1\nmember Ana\u{a0}Ruiz 1\nmember Ana\u{202f}Ruiz 1\nsale corn 90\n"
    check_refused("spaces", spaces, "3: Ana\u{202f}Ruiz is already a member")
    check_refused("long", long_ledger("member Ana\u{7f} 1"), "4002: Ana\\x7f is already a member")
  })
}

test "deliveries and advances find their member under any of those spellings" with scenarios {
  with_tool(() => {
    matched = """
      member O’Neil 1
      member Ana\u{a0}Ruiz 1
      member ONeil 1
      sale corn 1000
      delivery o'neil 100
      delivery O‘Neil 50 bu at 4
      delivery Ana\u{202f}Ruiz 100
      delivery ONeil\u{7f} 100
      advance O'Neil\u{1} 250

      """
    wanted = """
      Payout     Amount
      Net       1000.00
      Fraction     0.00
      Reserve      0.00
      Shared    1000.00

      Member    Delivered     Part  Splits  Advances     Pay  Owes
      O’Neil       300.00   600.00    0.00    250.00  350.00  0.00
      Ana\u{a0}Ruiz     100.00   200.00    0.00      0.00  200.00  0.00
      ONeil        100.00   200.00    0.00      0.00  200.00  0.00
      Total        500.00  1000.00    0.00    250.00  750.00  0.00

      """
    write_file("matched", matched)
    expect run_command("--payout matched") == CommandResult { stdout: wanted }
  })
}

// The ledger has a report, but its payout is refused alone and among others.
fn check_not_paid(name: Str, text: Str, message: Str) {
  write_file("{name}", text)
  expect run_command(name).exit_code == 0
  for command in [name, "year {name}", "--compare {name}", "--compare year {name}"] {
    expect run_command("--payout {command}") == stopped(1, "{name}:{message}")
  }
}

test "a payout that's refused stops every payout, but no report" with scenarios {
  set_time_limit(120s)
  with_tool(() => {
    too_fine = "the amount has more places than the scale of 2, so it can't be paid out"
    mills = "member Ana 1\nsale corn 900\nadvance Ana 10.125\nadvance Ana 0.875\nscale 2\n"
    check_not_paid("mills", mills, "3: {too_fine}")
    check_not_paid("long", long_ledger("split bonus 0.001"), "4002: {too_fine}")

    returns = """
      member Ana 1
      member Ben 1
      sale corn 900
      delivery Ana 800
      delivery Ben 10 bu at 4
      delivery Ben -11 bu at 4

      """
    check_not_paid("returns", returns, " Ben's deliveries add up to less than 0")
  })
}

test "a minimum leaves a small delivery out of the payout, and the report as it was"
    with scenarios {
  with_tool(() => {
    bylaws = """
      member Ana 3
      member Ben 2.5
      member Chidi 1
      member Dee 1
      reserve 10
      sale corn 1200.5 bu at 4.3275
      bill diesel 940 L at 1.0495
      delivery Ana 800 bu at 4.1
      delivery Chidi 2 bu at 4.1
      delivery Ben 390 bu for 1600
      delivery Dee 8.5 bu at 4.1
      advance Ana 2000
      advance Chidi 5
      split dividend 60
      minimum 10    # bylaws, article 7

      """
    paid = """
      Payout        Amount
      Net       4208.63375
      Fraction     0.00375
      Reserve    420.86
      Shared    3787.77

      Member  Delivered     Part  Splits  Advances      Pay  Owes
      Ana       3280.00  2527.83   24.00   2000.00   551.83  0.00
      Ben       1600.00  1233.08   20.00      0.00  1253.08  0.00
      Chidi        8.20     0.00    8.00      5.00     3.00  0.00
      Dee         34.85    26.86    8.00      0.00    34.86  0.00
      Total     4923.05  3787.77   60.00   2005.00  1842.77  0.00

      """
    reported = """
      Sales  Quantity  Unit       Total  Per unit
      corn     1200.5  bu    5195.16375      4.33

      Bills   Quantity  Unit   Total  Per unit
      diesel       940  L     986.53      1.05

      Totals      Amount
      Sales   5195.16375
      Bills    986.53
      Net     4208.63375

      Split of net  Shares        Part
      Ana              3    1683.45350
      Ben              2.5  1402.87792
      Chidi            1     561.15117
      Dee              1     561.15116
      Total                 4208.63375

      Split of dividend  Shares   Part
      Ana                   3    24.00
      Ben                   2.5  20.00
      Chidi                 1     8.00
      Dee                   1     8.00
      Total                      60.00

      """
    write_file("bylaws", bylaws)
    expect run_command("--payout bylaws") == CommandResult { stdout: paid }
    expect run_command("bylaws") == CommandResult { stdout: reported }

    ran = run_command("--payout --compare bylaws")
    expect ran.exit_code == 0
    expect ran.stdout.starts_with("{paid}\nBoth forms gave the same digits.\n")
  })
}

test "who's left out is decided once, and before any rounding" with scenarios {
  with_tool(() => {
    once = """
      minimum 10.000
      member Ana 9.9
      member Ben 10
      member Chidi 5
      member Dee 75.1
      sale hay 100

      """
    near = """
      minimum 10
      member Ana 1
      member Ben 1
      member Chidi 1
      member Dee 1
      sale oats 100.01
      delivery Ana 9.995
      delivery Ben 30.001666
      delivery Chidi 30.001666
      delivery Dee 30.001666

      """
    wanted = """
      == once ==

      Payout    Amount
      Net       100.00
      Fraction    0.00
      Reserve     0.00
      Shared    100.00

      Member  Shares    Part  Splits  Advances     Pay  Owes
      Ana        9.9    0.00    0.00      0.00    0.00  0.00
      Ben       10     11.75    0.00      0.00   11.75  0.00
      Chidi      5      0.00    0.00      0.00    0.00  0.00
      Dee       75.1   88.25    0.00      0.00   88.25  0.00
      Total    100    100.00    0.00      0.00  100.00  0.00

      == near ==

      Payout    Amount
      Net       100.01
      Fraction    0.00
      Reserve     0.00
      Shared    100.01

      Member  Delivered    Part  Splits  Advances     Pay  Owes
      Ana      9.995       0.00    0.00      0.00    0.00  0.00
      Ben     30.001666   33.34    0.00      0.00   33.34  0.00
      Chidi   30.001666   33.34    0.00      0.00   33.34  0.00
      Dee     30.001666   33.33    0.00      0.00   33.33  0.00
      Total   99.999998  100.01    0.00      0.00  100.01  0.00

      """
    write_file("once", once)
    write_file("near", near)
    expect run_command("--payout once near") == CommandResult { stdout: wanted }
  })
}

test "each file has its own minimum, which leaves nobody out of a loss or of nothing"
    with scenarios {
  with_tool(() => {
    loss = """
      minimum 10
      member Ana 1
      member Ben 19
      bill feed 100

      """
    even = """
      minimum 10
      member Ana 1
      member Ben 19
      reserve 100
      sale hay 100
      split dividend 20

      """
    whole = """
      scale 0
      minimum 5
      member Ana 1
      member Ben 10
      member Chidi 10
      sale hay 101.5

      """
    wanted = """
      == loss ==

      Payout     Amount
      Net       -100.00
      Fraction     0.00
      Reserve      0.00
      Shared    -100.00

      Member  Shares     Part  Splits  Advances   Pay    Owes
      Ana          1    -5.00    0.00      0.00  0.00    5.00
      Ben         19   -95.00    0.00      0.00  0.00   95.00
      Total       20  -100.00    0.00      0.00  0.00  100.00

      == even ==

      Payout    Amount
      Net       100.00
      Fraction    0.00
      Reserve   100.00
      Shared      0.00

      Member  Shares  Part  Splits  Advances    Pay  Owes
      Ana          1  0.00    1.00      0.00   1.00  0.00
      Ben         19  0.00   19.00      0.00  19.00  0.00
      Total       20  0.00   20.00      0.00  20.00  0.00

      == whole ==

      Payout    Amount
      Net        101.5
      Fraction     0.5
      Reserve      0
      Shared     101

      Member  Shares  Part  Splits  Advances  Pay  Owes
      Ana          1     0       0         0    0     0
      Ben         10    51       0         0   51     0
      Chidi       10    50       0         0   50     0
      Total       21   101       0         0  101     0

      """
    write_file("loss", loss)
    write_file("even", even)
    write_file("whole", whole)
    expect run_command("--payout loss even whole") == CommandResult { stdout: wanted }
  })
}

test "a minimum that can't be paid by stops every payout, but no report" with scenarios {
  set_time_limit(120s)
  with_tool(() => {
    too_fine = "the amount has more places than the scale of 2, so it can't be paid out"
    check_not_paid("mills", "member Ana 1\nsale corn 900\nminimum 10.005\n", "3: {too_fine}")

    nobody = "the minimum leaves every member out, so nobody would take what's shared"
    check_not_paid(
      "lean",
      "member Ana 1\nmember Ben 1\nminimum 10\nsale corn 19.99\n",
      "3: {nobody}",
    )
    four = "member Ana 1\nmember Ben 1\nminimum 10\nmember Chidi 1\nmember Dee 1\nsale corn 30\n"
    check_not_paid("nobody", four, "3: {nobody}")
    check_not_paid("long", long_ledger("minimum 99999999"), "4002: {nobody}")
  })
}

test "a second minimum, or one below 0, is refused with any options" with scenarios {
  set_time_limit(120s)
  with_tool(() => {
    twice = "minimum 10\nmember Ana 1\nsale corn 900\nminimum 10\n"
    check_refused("twice", twice, "4: the minimum is already set")
    below = "member Ana 1\nminimum -10\nsale corn 900\n"
    check_refused("below", below, "2: the minimum must be 0 or more")
    check_refused(
      "long",
      "minimum 1\n{long_ledger("minimum 1")}",
      "4003: the minimum is already set",
    )
    for name in ["twice", "below", "long"] {
      expect run_command("--payout {name}") == run_command(name)
    }
  })
}

test "long ledgers that are read at the same time have the payouts that they have alone"
    with scenarios {
  set_time_limit(120s)
  with_tool(() => {
    write_file("a", long_ledger(year_ledger.replace("member Ana 3", "")))
    write_file("b", long_ledger("member Ben 1\n{"delivery Ben 2 t at 1.5\n".repeat(5000)}"))
    (a, b) = (run_command("--payout a").stdout, run_command("--payout b").stdout)
    expect b.contains("\nBen      15000.00  ")
    expect run_command("--payout a year b")
      == CommandResult { stdout: "== a ==\n\n{a}\n== year ==\n\n{year_payout}\n== b ==\n\n{b}" }
  })
}

test "a file that can't be read, or isn't named, exits with 2" with scenarios {
  with_tool(() => {
    expect run_command("x") == stopped(2, "\"x\": no such file or folder")
    expect run_command("") == stopped(2, "FILE: name a ledger file (see --help)")

    write_file("latin1", [u8(0xe9)])
    expect run_command("latin1").exit_code == 2
  })
}

test "a ledger can't send escape codes to the terminal" with scenarios {
  with_tool(() => {
    write_file("odd", each("member \u{1b}[2J 1\nsplit \u{1b}[2J 1", "sale corn \u{1b}[2J"))
    ran = run_command(each("odd", "--payout odd"))
    expect not (ran.stdout + ran.stderr).contains("\u{1b}")
  })
}

// The simulated clock stands still, so test/run.sh checks the times.
test "--compare prints the same report, and then the timings" with scenarios {
  with_tool(() => {
    ran = run_command("--compare harvest")
    expect ran.exit_code == 0
    expect ran.stdout.starts_with("{harvest_report}\nBoth forms gave the same digits.\n")
    expect ran.stdout.ends_with("For the whole job, neither form is clearly faster.\n")
  })
}

test "--compare with --payout prints the same payout, and then the timings" with scenarios {
  with_tool(() => {
    ran = run_command("--payout --compare year")
    expect ran.exit_code == 0
    expect ran.stdout.starts_with("{year_payout}\nBoth forms gave the same digits.\n")
    expect ran.stdout.ends_with("For the whole job, neither form is clearly faster.\n")
  })
}

test "--compare times each ledger under its own name, after all the reports" with scenarios {
  with_tool(() => {
    write_file("eggs", "sale eggs 8 each for 1")
    (reports, timings) = run_command("--compare harvest eggs").stdout.cut_text("\nBoth forms")
    expect reports == run_command("harvest eggs").stdout
    rows = (timings else "").lines().filter(line => line.contains(" us "))
    expect rows.map(row => row.words().list()[..2].join(" "))
      == ["harvest 12", "harvest 12", "eggs 1", "eggs 1"]
  })
}

test "--compare refuses what a plain run does" with scenarios {
  with_tool(() => {
    write_file("huge", "sale corn {"9".repeat(36)} bu at 2")
    expect run_command("--compare huge")
      == stopped(1, "huge:1: the quantity times the price needs more than 36 digits")
  })
}

fn outcome<F: Form>(text: Str) -> Text {
  reading.output_of_text<F>(text, :report).all_pieces().flatten().utf8_lossy() catch problem {
    problem.message
  }
}

test "both forms treat a damaged ledger alike" (position: u16, new_byte: u8?) {
  var bytes = copy harvest.bytes
  index = Int(position) % bytes.size
  if new_byte is some(byte) { bytes[index] = byte } else { bytes.truncate(index) }
  text = bytes.utf8_lossy()
  expect outcome<Limbs>(text) == outcome<Wide>(text)
}

test "each spelling and unit of an item has its own row and price" with scenarios {
  with_tool(() => {
    prices = """
      sale eggs 8 each for 1
      sale eggs 200 dozen for 27
      sale eggs 5
      sale Eggs 8 each for -3
      bill feed 5 t at 4
      bill feed -5 t for -18

      """
    wanted = """
      Sales  Quantity  Unit   Total  Per unit
      eggs          8  each    1.00      0.12
      eggs        200  dozen  27.00      0.14
      eggs                     5.00
      Eggs          8  each   -3.00     -0.38

      Bills  Quantity  Unit  Total  Per unit
      feed          0  t      2.00

      Totals  Amount
      Sales    30.00
      Bills     2.00
      Net      28.00

      """
    write_file("prices", prices)
    expect run_command("prices") == CommandResult { stdout: wanted }
  })
}

test "a total of 36 digits is printed, and split" with scenarios {
  with_tool(() => {
    limit = """
      scale 0
      member Ana 1
      member Ben 1
      sale land 999999999999999999999999999999999998
      sale land 1

      """
    wanted = """
      Sales  Quantity  Unit                                 Total  Per unit
      land                   999999999999999999999999999999999999

      Totals                                Amount
      Sales   999999999999999999999999999999999999
      Bills                                      0
      Net     999999999999999999999999999999999999

      Split of net  Shares                                  Part
      Ana                1  500000000000000000000000000000000000
      Ben                1  499999999999999999999999999999999999
      Total                 999999999999999999999999999999999999

      """
    write_file("limit", limit)
    expect run_command("limit") == CommandResult { stdout: wanted }
  })
}

test "a running total of 37 digits is refused, even if the next line takes it back" with scenarios {
  with_tool(() => {
    over = "scale 0\nsale land {"9".repeat(36)}\nsale land 1\nsale land -1\n"
    check_refused("over", over, "3: the total for land needs more than 36 digits")
  })
}

test "a member's advances have to fit at every line, however the name is written" with scenarios {
  with_tool(() => {
    advances = "advance Ana {"9".repeat(36)}\nadvance ana 1\nadvance Ana -1\n"
    too_large = "the total advanced to Ana needs more than 36 digits"
    check_not_paid("advanced", "scale 0\nmember Ana 1\n{advances}", "4: {too_large}")
  })
}

test "with no members, an advance is named before a later split" with scenarios {
  with_tool(() => {
    check_refused("first", "sale corn 100\nadvance Ana 5\nsplit bonus 5\n", "2: Ana isn't a member")
  })
}

test "splits may share a name, or have one that only looks like the net's" with scenarios {
  with_tool(() => {
    splits = """
      member Zoë 1
      member 山田 1
      member Ben 1
      bill feed 100
      split bonus 0.02
      split bonus 1.001
      split net\u{200b} 30

      """
    wanted = """
      Bills  Quantity  Unit   Total  Per unit
      feed                   100.00

      Totals   Amount
      Sales      0.00
      Bills    100.00
      Net     -100.00

      Split of net  Shares     Part
      Zoë                1   -33.34
      山田               1   -33.33
      Ben                1   -33.33
      Total                 -100.00

      Split of bonus  Shares  Part
      Zoë                  1  0.01
      山田                 1  0.01
      Ben                  1  0.00
      Total                   0.02

      Split of bonus  Shares   Part
      Zoë                  1  0.334
      山田                 1  0.334
      Ben                  1  0.333
      Total                   1.001

      Split of net\u{200b}  Shares   Part
      Zoë                1  10.00
      山田               1  10.00
      Ben                1  10.00
      Total                 30.00

      """
    write_file("splits", splits)
    expect run_command("splits") == CommandResult { stdout: wanted }
  })
}

test "a member's deliveries, splits and advances may have amounts below 0" with scenarios {
  with_tool(() => {
    dips = """
      member Ana 1
      member Ben 2
      reserve 12.5
      sale corn 101
      delivery Ben -2 t at 3
      delivery Ana 10
      delivery Ben 4 t for 36
      split bonus 0.01
      split bonus 0.01
      split levy -3
      advance Ana 30
      advance Ana -2.5

      """
    wanted = """
      Payout    Amount
      Net       101.00
      Fraction    0.00
      Reserve    12.62
      Shared     88.38

      Member  Delivered   Part  Splits  Advances    Pay  Owes
      Ana         10.00  22.10   -1.00     27.50   0.00  6.40
      Ben         30.00  66.28   -1.98      0.00  64.30  0.00
      Total       40.00  88.38   -2.98     27.50  64.30  6.40

      """
    write_file("dips", dips)
    expect run_command("--payout dips") == CommandResult { stdout: wanted }
  })
}

test "a file that can't be read stops the reports before it" with scenarios {
  with_tool(() => {
    write_file("good", "sale corn 5\n")
    expect run_command("good missing") == stopped(2, "\"missing\": no such file or folder")
  })
}
