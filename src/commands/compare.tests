// What the command prints with `--compare`.
import server/scenarios { run_command, write_file }
import ../main { harvest_report, stopped, with_tool, year_payout }

// The simulated clock stands still, so test/run.sh checks the times.
test "--compare prints the report, and then the timings" with scenarios {
  with_tool(() => {
    ran = run_command("--compare harvest")
    expect ran.exit_code == 0
    expect ran.stdout.starts_with("{harvest_report}\nBoth forms gave the same digits.\n")
    expect ran.stdout.ends_with("For the whole job, neither form is clearly faster.\n")
  })
}

test "--compare with --payout prints the payout, and then the timings" with scenarios {
  with_tool(() => {
    ran = run_command("--payout --compare year")
    expect ran.exit_code == 0
    expect ran.stdout.starts_with("{year_payout}\nBoth forms gave the same digits.\n")
    expect ran.stdout.ends_with("For the whole job, neither form is clearly faster.\n")
  })
}

test "--compare times each ledger under its own name, after all the reports" with scenarios {
  with_tool(() => {
    write_file("eggs", "sale eggs 8 each for 1")
    (reports, timings) = run_command("--compare harvest eggs").stdout.cut_text("\nBoth forms")
    expect reports == run_command("harvest eggs").stdout
    rows = (timings else "").lines().filter(line => line.contains(" us "))
    expect rows.map(row => row.words().list()[..2].join(" "))
      == ["harvest 12", "harvest 12", "eggs 1", "eggs 1"]
  })
}

test "--compare refuses what a plain run does" with scenarios {
  with_tool(() => {
    write_file("huge", "sale corn {"9".repeat(36)} bu at 2")
    expect run_command("--compare huge")
      == stopped(1, "huge:1: the quantity times the price needs more than 36 digits")
  })
}
