// These tests run the real main on a simulated machine. Here are those of the command line, its
// files and its exit codes. Those in commands/ use the same helpers, and have a file for each
// topic.
import server/scenarios { CommandResult, run_command, write_file }
import ./plain_report

const harvest: Str = embed "../examples/harvest.ledger"
pub const harvest_report: Str = embed "../examples/harvest.report"
pub const year_ledger: Str = embed "../examples/year.ledger"
pub const year_report: Str = embed "../examples/year.report"
pub const year_payout: Str = embed "../examples/year.payout"

pub fn with_tool(scene: fn()) {
  scenarios.run(main, autostart: false, files: [("harvest", harvest), ("year", year_ledger)], scene)
}

pub fn stopped(exit_code: u8, message: Str) -> CommandResult {
  CommandResult { exit_code, stderr: "farm-ledger: {message}\n" }
}

// This is long enough to be read in several chunks.
pub fn long_ledger(middle: Str) -> Text {
  half = "sale corn 843.57 bu at 4.3275\nbill crème 412.80  # payé\n".repeat(2000)
  "member Ana 1\n{half}{middle}\n{half}bill feed 1"
}

// The ledger is refused alone and among others, with any options.
pub fn check_refused(name: Str, text: Str, message: Str) {
  write_file("{name}", text)
  for command in [name, "harvest {name}", "--compare {name}", "--compare harvest {name}"] {
    expect run_command(command) == stopped(1, "{name}:{message}")
    expect run_command("--payout {command}") == stopped(1, "{name}:{message}")
  }
}

// The ledger has a report, but its payout is refused alone and among others.
pub fn check_not_paid(name: Str, text: Str, message: Str) {
  write_file("{name}", text)
  expect run_command(name).exit_code == 0
  for command in [name, "year {name}", "--compare {name}", "--compare year {name}"] {
    expect run_command("--payout {command}") == stopped(1, "{name}:{message}")
  }
}

test "each of several reports has a heading" with scenarios {
  with_tool(() => {
    write_file("again", harvest)
    expect run_command("harvest again").stdout
      == "== harvest ==\n\n{harvest_report}\n== again ==\n\n{harvest_report}"
  })
}

test "reports that take many writes come out whole and in order" with scenarios {
  with_tool(() => {
    members = List.filled_by(1000, at => "member member-{at} {at + 1}\n").join("")
    text = members + List.filled_by(9, at => "split bonus{at} {at}000\n").join("")
    write_file("many", text)
    wanted = "== many ==\n\n{plain_report.of<Wide>(text)}"
    expect run_command("many harvest many").stdout
      == "{wanted}\n== harvest ==\n\n{harvest_report}\n{wanted}"
  })
}

test "a ledger that's refused stops every report" with scenarios {
  with_tool(() => {
    write_file("typo", "sale corn 5\nbill feed 4,10")
    expect run_command("harvest typo")
      == stopped(1, "typo:2: 4,10 isn't a number such as 1200.5 or -4.3275")

    write_file("huge", "sale corn {"9".repeat(36)}\nbill feed -1")
    expect run_command("huge") == stopped(1, "huge: the net needs more than 36 digits")
  })
}

test "long ledgers that are read at the same time have their plain reports" with scenarios {
  set_time_limit(120s)
  with_tool(() => {
    texts: List<Text> = [
      "\u{feff}{long_ledger("split bonus 5")}",
      long_ledger("sale oats 1 #{"-".repeat(300_000)}"),
      long_ledger("sale corn 1{"0".repeat(29)} bu for 0\nsale corn -1{"0".repeat(29)} bu for 0"),
      long_ledger(
        "{"sale rye 1.000\n".repeat(2)}sale rye 1{"0".repeat(34)}\nsale rye -1{"0".repeat(34)}"
      ),
    ]

    for at, text in texts { write_file("y{at}", text) }
    wanted = List.filled_by(4, at => "== y{at} ==\n\n{plain_report.of<Wide>(texts[at])}")
    expect run_command("y0 y1 y2 y3") == CommandResult { stdout: wanted.join("\n") }
  })
}

test "the first problem in several long ledgers is the one that's named" with scenarios {
  set_time_limit(120s)
  with_tool(() => {
    write_file("good", long_ledger(""))
    write_file("typo", long_ledger("sale corn 843,57 bu at 4.3275"))
    write_file("marked", long_ledger("\u{feff}sale corn 1"))
    write_file("short", "sold")
    write_file("latin1", concat([long_ledger("sold"), " # ", [u8(0xe9)]]))

    expect run_command("good typo short latin1")
      == stopped(1, "typo:4002: 843,57 isn't a number such as 1200.5 or -4.3275")
    expect run_command("marked {each("missing", "short")}") == stopped(
      1,
      "marked:4002: expected scale, member, sale, bill, split, delivery, advance, reserve or minimum",
    )
    expect run_command("good latin1 typo") == run_command("latin1")
    expect run_command("good latin1 typo").exit_code == 2
  })
}

test "a file that can't be read, or isn't named, exits with 2" with scenarios {
  with_tool(() => {
    expect run_command("x") == stopped(2, "\"x\": no such file or folder")
    expect run_command("") == stopped(2, "FILE: name a ledger file (see --help)")

    write_file("latin1", [u8(0xe9)])
    expect run_command("latin1").exit_code == 2
  })
}

test "a ledger can't send escape codes to the terminal" with scenarios {
  with_tool(() => {
    write_file("odd", each("member \u{1b}[2J 1\nsplit \u{1b}[2J 1", "sale corn \u{1b}[2J"))
    ran = run_command(each("odd", "--payout odd"))
    expect not (ran.stdout + ran.stderr).contains("\u{1b}")
  })
}

test "a file that can't be read stops the reports before it" with scenarios {
  with_tool(() => {
    write_file("good", "sale corn 5\n")
    expect run_command("good missing") == stopped(2, "\"missing\": no such file or folder")
  })
}
