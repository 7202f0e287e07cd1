// farm-ledger [--compare] FILE...
//
// Prints a report on each ledger. If any of them is refused, it prints none.
import cli
import io
import system
import ./ledger { Problem }
import ./race { Timing }
import ./report
import ./wide { Wide }

// Prints the exact totals, unit prices and members' parts of farm ledgers.
data Options {
  files: Files,
  compare: Bool,  // work in base-10^9 limbs and in 128-bit integers, and say which is faster
}

type Files = List<cli.File> where it.size > 0, "name a ledger file"

Options is cli.Cli { files as "FILE" }

// The ways that a run can fail. Each one holds the message for the user.
type Failure = refused(Text) | read_failed(Text) | write_failed(Text)

fn refusal(file_name: Str, problem: Problem) -> Failure {
  if problem.line_number is some(line) { return :refused("{file_name}:{line}: {problem.message}") }

  :refused("{file_name}: {problem.message}")
}

fn run(options: Options) {
  var sections = List<List<u8>>(), timings = List<Timing>()
  for file in options.files {
    text = io.read_text(file.path()) catch e { fail Failure.read_failed("{e}") }
    if options.files.size > 1 { sections.push(report.heading(file.text()).into_bytes()) }

    {
      if options.compare {
        sections.push(race.agreed_report(text))
        timings.append(race.time(file.text(), text))
      } else {
        sections.push(report.of<Wide>(text))
      }
    } catch problem {
      fail refusal(file.text(), problem)
    }
  }

  if options.compare { sections.push(race.summary(timings).into_bytes()) }

  io.write_stdout(sections.join("\n")) catch e {
    fail Failure.write_failed("the output is incomplete: {e}")
  }
}

// Prints the message on standard error, with any control characters escaped, and returns the code.
fn report_error(exit_code: u8, message: Str) -> u8 {
  io.report(exit_code, "farm-ledger: {system.unquoted_line(message)}")
}

fn main() -> u8 {
  options = cli.read<Options>("farm-ledger") catch e { return cli.report(e) }
  run(options) catch failure {
    return match failure {
      :refused(message) => report_error(1, message)
      :read_failed(message) => report_error(2, message)
      :write_failed(message) => report_error(3, message)
    }
  }

  0
}
