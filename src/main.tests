// These tests run the real main on a simulated machine. Here are those of the command line, its
// files and its exit codes. Those in commands/ use the same helpers, and have a file for each
// topic.
import server/scenarios { CommandResult, run_command, write_file }
import ./form { Form }
import ./limbs { Limbs }
import ./plain_report

const harvest: Str = embed "../examples/harvest.ledger"
pub const harvest_report: Str = embed "../examples/harvest.report"
pub const year_ledger: Str = embed "../examples/year.ledger"
pub const year_report: Str = embed "../examples/year.report"
pub const year_payout: Str = embed "../examples/year.payout"

pub fn with_tool(scene: fn()) {
  scenarios.run(main, autostart: false, files: [("harvest", harvest), ("year", year_ledger)], scene)
}

pub fn stopped(exit_code: u8, message: Str) -> CommandResult {
  CommandResult { exit_code, stderr: "farm-ledger: {message}\n" }
}

// This is long enough to be read in several chunks.
pub fn long_ledger(middle: Str) -> Text {
  half = "sale corn 843.57 bu at 4.3275\nbill crème 412.80  # payé\n".repeat(2000)
  "member Ana 1\n{half}{middle}\n{half}bill feed 1"
}

// The ledger is refused alone and among others, with any options.
pub fn check_refused(name: Str, text: Str, message: Str) {
  write_file("{name}", text)
  for command in [name, "harvest {name}", "--compare {name}", "--compare harvest {name}"] {
    expect run_command(command) == stopped(1, "{name}:{message}")
    expect run_command("--payout {command}") == stopped(1, "{name}:{message}")
  }
}

// The ledger has a report, but its payout is refused alone and among others.
pub fn check_not_paid(name: Str, text: Str, message: Str) {
  write_file("{name}", text)
  expect run_command(name).exit_code == 0
  for command in [name, "year {name}", "--compare {name}", "--compare year {name}"] {
    expect run_command("--payout {command}") == stopped(1, "{name}:{message}")
  }
}

test "each of several reports has a heading" with scenarios {
  with_tool(() => {
    write_file("again", harvest)
    expect run_command("harvest again").stdout
      == "== harvest ==\n\n{harvest_report}\n== again ==\n\n{harvest_report}"
  })
}

test "reports that take many writes come out whole and in order" with scenarios {
  with_tool(() => {
    members = List.filled_by(1000, at => "member member-{at} {at + 1}\n").join("")
    text = members + List.filled_by(9, at => "split bonus{at} {at}000\n").join("")
    write_file("many", text)
    wanted = "== many ==\n\n{plain_report.of<Wide>(text)}"
    expect run_command("many harvest many").stdout
      == "{wanted}\n== harvest ==\n\n{harvest_report}\n{wanted}"
  })
}

test "a ledger that's refused stops every report" with scenarios {
  with_tool(() => {
    write_file("typo", "sale corn 5\nbill feed 4,10")
    expect run_command("harvest typo")
      == stopped(1, "typo:2: 4,10 isn't a number such as 1200.5 or -4.3275")

    write_file("huge", "sale corn {"9".repeat(36)}\nbill feed -1")
    expect run_command("huge") == stopped(1, "huge: the net needs more than 36 digits")
  })
}

test "long ledgers that are read at the same time have their plain reports" with scenarios {
  set_time_limit(120s)
  with_tool(() => {
    texts: List<Text> = [
      "\u{feff}{long_ledger("split bonus 5")}",
      long_ledger("sale oats 1 #{"-".repeat(300_000)}"),
      long_ledger("sale corn 1{"0".repeat(29)} bu for 0\nsale corn -1{"0".repeat(29)} bu for 0"),
      long_ledger(
        "{"sale rye 1.000\n".repeat(2)}sale rye 1{"0".repeat(34)}\nsale rye -1{"0".repeat(34)}"
      ),
    ]

    for at, text in texts { write_file("y{at}", text) }
    wanted = List.filled_by(4, at => "== y{at} ==\n\n{plain_report.of<Wide>(texts[at])}")
    expect run_command("y0 y1 y2 y3") == CommandResult { stdout: wanted.join("\n") }
  })
}

test "the first problem in several long ledgers is the one that's named" with scenarios {
  set_time_limit(120s)
  with_tool(() => {
    write_file("good", long_ledger(""))
    write_file("typo", long_ledger("sale corn 843,57 bu at 4.3275"))
    write_file("marked", long_ledger("\u{feff}sale corn 1"))
    write_file("short", "sold")
    write_file("latin1", concat([long_ledger("sold"), " # ", [u8(0xe9)]]))

    expect run_command("good typo short latin1")
      == stopped(1, "typo:4002: 843,57 isn't a number such as 1200.5 or -4.3275")
    expect run_command("marked {each("missing", "short")}") == stopped(
      1,
      "marked:4002: expected scale, member, sale, bill, split, delivery, advance, reserve or minimum",
    )
    expect run_command("good latin1 typo") == run_command("latin1")
    expect run_command("good latin1 typo").exit_code == 2
  })
}

test "the example's payout is printed in place of its report" with scenarios {
  with_tool(() => {
    expect run_command("--payout year") == CommandResult { stdout: year_payout }
    expect run_command("year") == CommandResult { stdout: year_report }
  })
}

test "a payout with no deliveries has a column of shares" with scenarios {
  with_tool(() => {
    write_file(
      "shares",
      "member Ana 1\nmember Ben 1\nmember Chidi 1.5\nsale corn 1200.5 bu at 4.3275\n",
    )
    wanted = """
      Payout        Amount
      Net       5195.16375
      Fraction     0.00375
      Reserve      0.00
      Shared    5195.16

      Member  Shares     Part  Splits  Advances      Pay  Owes
      Ana        1    1484.33    0.00      0.00  1484.33  0.00
      Ben        1    1484.33    0.00      0.00  1484.33  0.00
      Chidi      1.5  2226.50    0.00      0.00  2226.50  0.00
      Total      3.5  5195.16    0.00      0.00  5195.16  0.00

      """
    expect run_command("--payout shares") == CommandResult { stdout: wanted }
  })
}

test "each of several payouts has a heading, for a loss or at a scale of 0" with scenarios {
  with_tool(() => {
    loss = """
      member Dee 5
      member Ana 1
      member Ben 1
      reserve 10
      sale oats 100
      bill diesel 100.5 L at 1.9904
      delivery Ana 50
      delivery Ben 20
      delivery Ben 30
      advance Ben -60
      split dividend 7

      """
    whole = """
      scale 0
      member Ana 1
      member Ben 1
      reserve 10
      sale hay 125.9
      delivery Ana 0.5
      delivery Ben 1

      """
    wanted = """
      == loss ==

      Payout       Amount
      Net       -100.0352
      Fraction    -0.0052
      Reserve      0.00
      Shared    -100.03

      Member  Delivered     Part  Splits  Advances    Pay   Owes
      Dee          0.00     0.00    5.00      0.00   5.00   0.00
      Ana         50.00   -50.02    1.00      0.00   0.00  49.02
      Ben         50.00   -50.01    1.00    -60.00  10.99   0.00
      Total      100.00  -100.03    7.00    -60.00  15.99  49.02

      == whole ==

      Payout    Amount
      Net        125.9
      Fraction     0.9
      Reserve     12
      Shared     113

      Member  Delivered  Part  Splits  Advances  Pay  Owes
      Ana           0.5    38       0         0   38     0
      Ben           1      75       0         0   75     0
      Total         1.5   113       0         0  113     0

      """
    write_file("loss", loss)
    write_file("whole", whole)
    expect run_command("--payout loss whole") == CommandResult { stdout: wanted }
  })
}

test "deliveries and advances find their member under any of those spellings" with scenarios {
  with_tool(() => {
    matched = """
      member O’Neil 1
      member Ana\u{a0}Ruiz 1
      member ONeil 1
      sale corn 1000
      delivery o'neil 100
      delivery O‘Neil 50 bu at 4
      delivery Ana\u{202f}Ruiz 100
      delivery ONeil\u{7f} 100
      advance O'Neil\u{1} 250

      """
    wanted = """
      Payout     Amount
      Net       1000.00
      Fraction     0.00
      Reserve      0.00
      Shared    1000.00

      Member    Delivered     Part  Splits  Advances     Pay  Owes
      O’Neil       300.00   600.00    0.00    250.00  350.00  0.00
      Ana\u{a0}Ruiz     100.00   200.00    0.00      0.00  200.00  0.00
      ONeil        100.00   200.00    0.00      0.00  200.00  0.00
      Total        500.00  1000.00    0.00    250.00  750.00  0.00

      """
    write_file("matched", matched)
    expect run_command("--payout matched") == CommandResult { stdout: wanted }
  })
}

test "a payout that's refused stops every payout, but no report" with scenarios {
  set_time_limit(120s)
  with_tool(() => {
    too_fine = "the amount has more places than the scale of 2, so it can't be paid out"
    mills = "member Ana 1\nsale corn 900\nadvance Ana 10.125\nadvance Ana 0.875\nscale 2\n"
    check_not_paid("mills", mills, "3: {too_fine}")
    check_not_paid("long", long_ledger("split bonus 0.001"), "4002: {too_fine}")

    returns = """
      member Ana 1
      member Ben 1
      sale corn 900
      delivery Ana 800
      delivery Ben 10 bu at 4
      delivery Ben -11 bu at 4

      """
    check_not_paid("returns", returns, " Ben's deliveries add up to less than 0")
  })
}

test "a minimum leaves a small delivery out of the payout, and the report as it was"
    with scenarios {
  with_tool(() => {
    bylaws = """
      member Ana 3
      member Ben 2.5
      member Chidi 1
      member Dee 1
      reserve 10
      sale corn 1200.5 bu at 4.3275
      bill diesel 940 L at 1.0495
      delivery Ana 800 bu at 4.1
      delivery Chidi 2 bu at 4.1
      delivery Ben 390 bu for 1600
      delivery Dee 8.5 bu at 4.1
      advance Ana 2000
      advance Chidi 5
      split dividend 60
      minimum 10    # bylaws, article 7

      """
    paid = """
      Payout        Amount
      Net       4208.63375
      Fraction     0.00375
      Reserve    420.86
      Shared    3787.77

      Member  Delivered     Part  Splits  Advances      Pay  Owes
      Ana       3280.00  2527.83   24.00   2000.00   551.83  0.00
      Ben       1600.00  1233.08   20.00      0.00  1253.08  0.00
      Chidi        8.20     0.00    8.00      5.00     3.00  0.00
      Dee         34.85    26.86    8.00      0.00    34.86  0.00
      Total     4923.05  3787.77   60.00   2005.00  1842.77  0.00

      """
    reported = """
      Sales  Quantity  Unit       Total  Per unit
      corn     1200.5  bu    5195.16375      4.33

      Bills   Quantity  Unit   Total  Per unit
      diesel       940  L     986.53      1.05

      Totals      Amount
      Sales   5195.16375
      Bills    986.53
      Net     4208.63375

      Split of net  Shares        Part
      Ana              3    1683.45350
      Ben              2.5  1402.87792
      Chidi            1     561.15117
      Dee              1     561.15116
      Total                 4208.63375

      Split of dividend  Shares   Part
      Ana                   3    24.00
      Ben                   2.5  20.00
      Chidi                 1     8.00
      Dee                   1     8.00
      Total                      60.00

      """
    write_file("bylaws", bylaws)
    expect run_command("--payout bylaws") == CommandResult { stdout: paid }
    expect run_command("bylaws") == CommandResult { stdout: reported }

    ran = run_command("--payout --compare bylaws")
    expect ran.exit_code == 0
    expect ran.stdout.starts_with("{paid}\nBoth forms gave the same digits.\n")
  })
}

test "who's left out is decided once, and before any rounding" with scenarios {
  with_tool(() => {
    once = """
      minimum 10.000
      member Ana 9.9
      member Ben 10
      member Chidi 5
      member Dee 75.1
      sale hay 100

      """
    near = """
      minimum 10
      member Ana 1
      member Ben 1
      member Chidi 1
      member Dee 1
      sale oats 100.01
      delivery Ana 9.995
      delivery Ben 30.001666
      delivery Chidi 30.001666
      delivery Dee 30.001666

      """
    wanted = """
      == once ==

      Payout    Amount
      Net       100.00
      Fraction    0.00
      Reserve     0.00
      Shared    100.00

      Member  Shares    Part  Splits  Advances     Pay  Owes
      Ana        9.9    0.00    0.00      0.00    0.00  0.00
      Ben       10     11.75    0.00      0.00   11.75  0.00
      Chidi      5      0.00    0.00      0.00    0.00  0.00
      Dee       75.1   88.25    0.00      0.00   88.25  0.00
      Total    100    100.00    0.00      0.00  100.00  0.00

      == near ==

      Payout    Amount
      Net       100.01
      Fraction    0.00
      Reserve     0.00
      Shared    100.01

      Member  Delivered    Part  Splits  Advances     Pay  Owes
      Ana      9.995       0.00    0.00      0.00    0.00  0.00
      Ben     30.001666   33.34    0.00      0.00   33.34  0.00
      Chidi   30.001666   33.34    0.00      0.00   33.34  0.00
      Dee     30.001666   33.33    0.00      0.00   33.33  0.00
      Total   99.999998  100.01    0.00      0.00  100.01  0.00

      """
    write_file("once", once)
    write_file("near", near)
    expect run_command("--payout once near") == CommandResult { stdout: wanted }
  })
}

test "each file has its own minimum, which leaves nobody out of a loss or of nothing"
    with scenarios {
  with_tool(() => {
    loss = """
      minimum 10
      member Ana 1
      member Ben 19
      bill feed 100

      """
    even = """
      minimum 10
      member Ana 1
      member Ben 19
      reserve 100
      sale hay 100
      split dividend 20

      """
    whole = """
      scale 0
      minimum 5
      member Ana 1
      member Ben 10
      member Chidi 10
      sale hay 101.5

      """
    wanted = """
      == loss ==

      Payout     Amount
      Net       -100.00
      Fraction     0.00
      Reserve      0.00
      Shared    -100.00

      Member  Shares     Part  Splits  Advances   Pay    Owes
      Ana          1    -5.00    0.00      0.00  0.00    5.00
      Ben         19   -95.00    0.00      0.00  0.00   95.00
      Total       20  -100.00    0.00      0.00  0.00  100.00

      == even ==

      Payout    Amount
      Net       100.00
      Fraction    0.00
      Reserve   100.00
      Shared      0.00

      Member  Shares  Part  Splits  Advances    Pay  Owes
      Ana          1  0.00    1.00      0.00   1.00  0.00
      Ben         19  0.00   19.00      0.00  19.00  0.00
      Total       20  0.00   20.00      0.00  20.00  0.00

      == whole ==

      Payout    Amount
      Net        101.5
      Fraction     0.5
      Reserve      0
      Shared     101

      Member  Shares  Part  Splits  Advances  Pay  Owes
      Ana          1     0       0         0    0     0
      Ben         10    51       0         0   51     0
      Chidi       10    50       0         0   50     0
      Total       21   101       0         0  101     0

      """
    write_file("loss", loss)
    write_file("even", even)
    write_file("whole", whole)
    expect run_command("--payout loss even whole") == CommandResult { stdout: wanted }
  })
}

test "a minimum that can't be paid by stops every payout, but no report" with scenarios {
  set_time_limit(120s)
  with_tool(() => {
    too_fine = "the amount has more places than the scale of 2, so it can't be paid out"
    check_not_paid("mills", "member Ana 1\nsale corn 900\nminimum 10.005\n", "3: {too_fine}")

    nobody = "the minimum leaves every member out, so nobody would take what's shared"
    check_not_paid(
      "lean",
      "member Ana 1\nmember Ben 1\nminimum 10\nsale corn 19.99\n",
      "3: {nobody}",
    )
    four = "member Ana 1\nmember Ben 1\nminimum 10\nmember Chidi 1\nmember Dee 1\nsale corn 30\n"
    check_not_paid("nobody", four, "3: {nobody}")
    check_not_paid("long", long_ledger("minimum 99999999"), "4002: {nobody}")
  })
}

test "long ledgers that are read at the same time have the payouts that they have alone"
    with scenarios {
  set_time_limit(120s)
  with_tool(() => {
    write_file("a", long_ledger(year_ledger.replace("member Ana 3", "")))
    write_file("b", long_ledger("member Ben 1\n{"delivery Ben 2 t at 1.5\n".repeat(5000)}"))
    (a, b) = (run_command("--payout a").stdout, run_command("--payout b").stdout)
    expect b.contains("\nBen      15000.00  ")
    expect run_command("--payout a year b")
      == CommandResult { stdout: "== a ==\n\n{a}\n== year ==\n\n{year_payout}\n== b ==\n\n{b}" }
  })
}

test "a file that can't be read, or isn't named, exits with 2" with scenarios {
  with_tool(() => {
    expect run_command("x") == stopped(2, "\"x\": no such file or folder")
    expect run_command("") == stopped(2, "FILE: name a ledger file (see --help)")

    write_file("latin1", [u8(0xe9)])
    expect run_command("latin1").exit_code == 2
  })
}

test "a ledger can't send escape codes to the terminal" with scenarios {
  with_tool(() => {
    write_file("odd", each("member \u{1b}[2J 1\nsplit \u{1b}[2J 1", "sale corn \u{1b}[2J"))
    ran = run_command(each("odd", "--payout odd"))
    expect not (ran.stdout + ran.stderr).contains("\u{1b}")
  })
}

// The simulated clock stands still, so test/run.sh checks the times.
test "--compare prints the same report, and then the timings" with scenarios {
  with_tool(() => {
    ran = run_command("--compare harvest")
    expect ran.exit_code == 0
    expect ran.stdout.starts_with("{harvest_report}\nBoth forms gave the same digits.\n")
    expect ran.stdout.ends_with("For the whole job, neither form is clearly faster.\n")
  })
}

test "--compare with --payout prints the same payout, and then the timings" with scenarios {
  with_tool(() => {
    ran = run_command("--payout --compare year")
    expect ran.exit_code == 0
    expect ran.stdout.starts_with("{year_payout}\nBoth forms gave the same digits.\n")
    expect ran.stdout.ends_with("For the whole job, neither form is clearly faster.\n")
  })
}

test "--compare times each ledger under its own name, after all the reports" with scenarios {
  with_tool(() => {
    write_file("eggs", "sale eggs 8 each for 1")
    (reports, timings) = run_command("--compare harvest eggs").stdout.cut_text("\nBoth forms")
    expect reports == run_command("harvest eggs").stdout
    rows = (timings else "").lines().filter(line => line.contains(" us "))
    expect rows.map(row => row.words().list()[..2].join(" "))
      == ["harvest 12", "harvest 12", "eggs 1", "eggs 1"]
  })
}

test "--compare refuses what a plain run does" with scenarios {
  with_tool(() => {
    write_file("huge", "sale corn {"9".repeat(36)} bu at 2")
    expect run_command("--compare huge")
      == stopped(1, "huge:1: the quantity times the price needs more than 36 digits")
  })
}

fn outcome<F: Form>(text: Str) -> Text {
  reading.output_of_text<F>(text, :report).all_pieces().flatten().utf8_lossy() catch problem {
    problem.message
  }
}

test "both forms treat a damaged ledger alike" (position: u16, new_byte: u8?) {
  var bytes = copy harvest.bytes
  index = Int(position) % bytes.size
  if new_byte is some(byte) { bytes[index] = byte } else { bytes.truncate(index) }
  text = bytes.utf8_lossy()
  expect outcome<Limbs>(text) == outcome<Wide>(text)
}

test "a member's advances have to fit at every line, however the name is written" with scenarios {
  with_tool(() => {
    advances = "advance Ana {"9".repeat(36)}\nadvance ana 1\nadvance Ana -1\n"
    too_large = "the total advanced to Ana needs more than 36 digits"
    check_not_paid("advanced", "scale 0\nmember Ana 1\n{advances}", "4: {too_large}")
  })
}

test "a member's deliveries, splits and advances may have amounts below 0" with scenarios {
  with_tool(() => {
    dips = """
      member Ana 1
      member Ben 2
      reserve 12.5
      sale corn 101
      delivery Ben -2 t at 3
      delivery Ana 10
      delivery Ben 4 t for 36
      split bonus 0.01
      split bonus 0.01
      split levy -3
      advance Ana 30
      advance Ana -2.5

      """
    wanted = """
      Payout    Amount
      Net       101.00
      Fraction    0.00
      Reserve    12.62
      Shared     88.38

      Member  Delivered   Part  Splits  Advances    Pay  Owes
      Ana         10.00  22.10   -1.00     27.50   0.00  6.40
      Ben         30.00  66.28   -1.98      0.00  64.30  0.00
      Total       40.00  88.38   -2.98     27.50  64.30  6.40

      """
    write_file("dips", dips)
    expect run_command("--payout dips") == CommandResult { stdout: wanted }
  })
}

test "a file that can't be read stops the reports before it" with scenarios {
  with_tool(() => {
    write_file("good", "sale corn 5\n")
    expect run_command("good missing") == stopped(2, "\"missing\": no such file or folder")
  })
}
