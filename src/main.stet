// farm-ledger [--payout] [--compare] FILE...
//
// Prints each ledger's report, or its payout. If any of them is refused, it prints none.
import cli
import cores
import io
import printf
import system
import ./ledger { Problem }
import ./output { Kind, Output }
import ./race { Timing }
import ./reading
import ./wide { Wide }

// About this much is written at a time. Shorter writes cost more for each byte.
const run_size = 240 * 1024

// Prints the exact totals, unit prices and members' parts of farm ledgers.
data Options {
  files: Files,
  payout: Bool,   // print what each member is paid, in place of the report
  compare: Bool,  // work in base-10^9 limbs and in 128-bit integers, and say which is faster
}

type Files = List<cli.File> where it.size > 0, "name a ledger file"

Options is cli.Cli { files as "FILE" }

// The ways that a run can fail. Each one holds the message for the user.
type Failure = refused(Text) | read_failed(Text) | write_failed(Text)

fn refusal(file_name: Str, problem: Problem) -> Failure {
  if problem.line_number is some(line) { return :refused("{file_name}:{line}: {problem.message}") }

  :refused("{file_name}: {problem.message}")
}

fn read_text(file: cli.File) -> Text {
  io.read_text(file.path()) catch e { fail Failure.read_failed("{e}") }
}

fn write(bytes: [u8]) {
  io.write_stdout(bytes) catch e { fail Failure.write_failed("the output is incomplete: {e}") }
}

// What comes before a file's output, which is nothing if it's the only file.
fn preface(files: Files, at: Int) -> Text {
  if files.size == 1 { return "" }

  name = printf.replace_control_chars(files[at].text())
  "{if at == 0 { "" } else { "\n" }}== {name} ==\n\n"
}

fn output_of_file(file: cli.File, kind: Kind) -> Output<Wide> {
  text = read_text(file)
  reading.output_of_text<Wide>(text, kind) catch problem { fail refusal(file.text(), problem) }
}

type Piece { file: Int, number: Int }
type Run { pieces: List<Piece> = [], size: Int = 0 }

// Groups the outputs' pieces into runs that are each worth a write.
fn runs_of(files: Files, outputs: [Output<Wide>]) -> List<Run> {
  var runs: List<Run> = [Run {}]
  for file, found in outputs {
    for number in 0..found.piece_count() {
      if runs[runs.size - 1].size >= run_size { runs.push(Run {}) }

      edit last = runs[runs.size - 1]
      last.pieces.push(Piece { file, number })
      last.size += found.piece_size(number)
        + (if number == 0 { preface(files, file).size } else { 0 })
    }
  }

  runs
}

// The outputs are laid out on all cores, a little ahead of what has been written.
fn print_outputs(files: Files, outputs: [Output<Wide>]) {
  _ = cores.fold(
    runs_of(files, outputs),
    :in_order,
    0,
    group => {
      var out = List<u8>()
      out.reserve_exact(group.size)
      for piece in group.pieces {
        if piece.number == 0 { out.extend(preface(files, piece.file)) }
        outputs[piece.file].add_piece(edit out, piece.number)
      }

      out
    },
    (edit _, take out) => write(out),
  )
}

fn compare(files: Files, kind: Kind) {
  // Timing is slow, so neither the output nor a problem with a file waits for it.
  claim before race.time(_, _, _) { write returned _ }
  claim if fails :refused(_) or fails :read_failed(_) {
    race.time never called and write never called
  }

  // The texts are kept, since a pipe can be read only once, and a file may change.
  var out = List<u8>(), texts = List<Text>()
  for at, file in files {
    text = read_text(file)
    out.extend(preface(files, at))
    out.extend(race.agreed_output(text, kind) catch problem { fail refusal(file.text(), problem) })
    texts.push(text)
  }

  write(out)
  var timings = List<Timing>()
  for at, text in texts {
    timings.append(race.time(files[at].text(), text, kind) catch _ {
      panic("the ledger was accepted")
    })
  }

  write("\n{race.summary(timings)}")
}

fn run(options: Options) {
  // What's timed is what was asked for.
  claim before race.time(_, _, timed) { (timed is :payout) == options.payout }

  kind: Kind = if options.payout { :payout } else { :report }
  if options.compare { return compare(options.files, kind) }

  outputs = reading.outputs_of_files(options.files, kind, file => output_of_file(file, kind))
  print_outputs(options.files, outputs)
}

// Prints the message on standard error, with any control characters escaped, and returns the code.
fn report_error(exit_code: u8, message: Str) -> u8 {
  io.report(exit_code, "farm-ledger: {system.unquoted_line(message)}")
}

fn main() -> u8 {
  options = cli.read<Options>("farm-ledger") catch e { return cli.report(e) }
  run(options) catch failure {
    return match failure {
      :refused(message) => report_error(1, message)
      :read_failed(message) => report_error(2, message)
      :write_failed(message) => report_error(3, message)
    }
  }

  0
}
