// Does a ledger's work in both forms, and says which is faster.
import unicode
import extra/timing { Comparison }
import ./figures { Figures }
import ./form { Form }
import ./ledger { Ledger, Problem }
import ./limbs { Limbs }
import ./output { Kind }
import ./payout { Payout }
import ./reading
import ./shares { Parts }
import ./wide { Wide }

// The whole job includes reading and printing digits, which costs more in one form than the other.
pub table Work | title: Str {
  arithmetic   | "arithmetic"
  whole_job    | "whole job"
}

// The times are medians. `wide_is` compares 128-bit integers with limbs.
pub type Timing {
  file_name: Text,
  lines: Size,
  work: Work,
  limbs_ns: F64,
  wide_ns: F64,
  wide_is: Comparison,
}
  // The form that's called faster took less.
  claim if @wide_is is :faster(_) { @wide_ns < @limbs_ns }
  claim if @wide_is is :slower(_) { @limbs_ns < @wide_ns }

  // Its lead is at least the 0.01 us that the table shows.
  claim if @wide_is is :faster(_) { @limbs_ns - @wide_ns >= 10.0 }
  claim if @wide_is is :slower(_) { @wide_ns - @limbs_ns >= 10.0 }

// Goes from a ledger's text to all that's printed of it, in one form.
fn whole_job<F: Form>(ledger_text: Str, kind: Kind) -> List<List<u8>> {
  reading.output_of_text<F>(ledger_text, kind).all_pieces()
}

type Outcome = printed(List<u8>) | refused(Problem)

fn outcome<F: Form>(ledger_text: Str, kind: Kind) -> Outcome {
  Outcome.printed(whole_job<F>(ledger_text, kind).flatten()) catch problem { :refused(problem) }
}

// Returns the report or payout that both forms give, or fails with the problem that both find.
pub fn agreed_output(ledger_text: Str, kind: Kind) -> List<u8> {
  claim if succeeds {
    outcome<Wide>(ledger_text, kind) == :printed(result)
      and outcome<Limbs>(ledger_text, kind) == :printed(result)
  }

  agreed = outcome<Wide>(ledger_text, kind)
  if outcome<Limbs>(ledger_text, kind) != agreed { panic("the two forms disagree about a ledger") }

  match agreed {
    :printed(text) => text
    :refused(problem) => fail problem
  }
}

type Answers<F: Form> = report(Figures<F>, List<Parts<F>>) | payout(Payout<F>)

fn arithmetic<F: Form>(books: Ledger<F>, kind: Kind) -> Answers<F> {
  match kind {
    :report => {
      found = figures.of(books)
      parts = found.all_parts()
      :report(found, parts)
    }
    :payout => :payout(payout.of(books))
  }
}

fn books_to_time<F: Form>(ledger_text: Str, kind: Kind) -> Ledger<F> {
  reading.work_out<F, Answers<F>>(
    ledger_text,
    keeps_entries: true,
    books => arithmetic(books, kind),
  ).0
}

// Takes about a second, or longer for a ledger so large that one pass takes 40 ms.
pub fn time(file_name: Str, ledger_text: Str, kind: Kind) -> List<Timing> {
  claim before time_case(_, _, timed, _, _) { timed == kind }

  in_limbs = timing.inputs([books_to_time<Limbs>(ledger_text, kind)])
  in_wide = timing.inputs([books_to_time<Wide>(ledger_text, kind)])
  as_text = timing.inputs([ledger_text])

  measured = measure(
    (edit bench, work) => time_case(edit bench, work, kind, in_limbs, as_text),
    (edit bench, work) => time_case(edit bench, work, kind, in_wide, as_text),
  )

  timings_in(measured, file_name, ledger_text.lines().size)
}

// This has to be even, or one form would go first more often than the other. A very slow ledger is
// stopped early, and then one of them may go first once more.
const rounds = 50

// Each function times one round of some work, in its own form.
//
// Whatever follows another kind of work is slower for a while, so each kind has a run to itself.
// Within that, the forms take turns to go first.
fn measure<E>(
  time_one: fn(edit timing.Bench, Work) fails E,
  time_other: fn(edit timing.Bench, Work) fails E,
) -> timing.Report {
  var cases = List<timing.Case>()
  for work in Work.all {
    var is_one_first = true
    found = timing.run(timing.Options { time_per_case: 250ms, rounds }, (edit bench) => {
      if is_one_first { time_one(edit bench, work) }
      time_other(edit bench, work)
      if not is_one_first { time_one(edit bench, work) }
      is_one_first = not is_one_first
    })

    cases.extend(found.cases)
  }

  timing.Report { cases }
}

fn case_name<F: Form>(work: Work) -> Text { "{F.name()} {work.name}" }

// A case is named for the form that does its work, so a time can't be filed under the other.
// Either kind of work calls `figures.of`, which shows the form that it's really done in.
fn time_case<F: Form>(
  edit bench: timing.Bench,
  work: Work,
  kind: Kind,
  as_books: timing.Inputs<Ledger<F>>,
  as_text: timing.Inputs<Str>,
) {
  claim figures.of.calls.size == figures.of<F>.calls.size
  claim before timing.Bench.time(_, name, _, _) { name == case_name<F>(work) }
  claim before arithmetic(_, done) { work is :arithmetic and done == kind }
  claim before whole_job(_, done) { work is :whole_job and done == kind }

  name = case_name<F>(work)
  match work {
    :arithmetic => bench.time(name, as_books, books => arithmetic(books, kind))
    :whole_job => bench.time(name, as_text, text => whole_job<F>(text, kind))
  }
}

fn timings_in(measured: timing.Report, file_name: Str, lines: Size) -> List<Timing> {
  Work.all.map(work => {
    limbs_case = measured.get(case_name<Limbs>(work)) else panic("every case was timed")
    wide_case = measured.get(case_name<Wide>(work)) else panic("every case was timed")
    (limbs_ns, wide_ns) = (limbs_case.median(), wide_case.median())

    // Rounds are compared in pairs, so if the machine's speed changes, the medians may disagree.
    wide_is: Comparison = match wide_case.compare(limbs_case) {
      :faster(ratio) => if leads(wide_ns, limbs_ns) { :faster(ratio) } else { :inconclusive(ratio) }
      :slower(ratio) => if leads(limbs_ns, wide_ns) { :slower(ratio) } else { :inconclusive(ratio) }
      undecided => undecided
    }

    Timing { file_name, lines, work, limbs_ns, wide_ns, wide_is }
  })
}

// A lead of less than the last place that's printed may not show in the table.
fn leads(time_ns: F64, other_ns: F64) -> Bool { other_ns - time_ns >= 10.0 }

// A table of the times, and a verdict for each kind of work.
pub fn summary(timings: [Timing]) -> Text {
  var rows: List<List<Text>> = [["Ledger", "Lines", "Work", "Limbs", "128-bit", "Faster"]]
  for row in timings {
    rows.push([
      row.file_name,
      "{row.lines}",
      row.work.title,
      microseconds(row.limbs_ns),
      microseconds(row.wide_ns),
      winner(row.wide_is),
    ])
  }

  var text = "Both forms gave the same digits.\n\n"
  text.add(unicode.format_table(rows, [:left, :right, :left, :right, :right, :left]))
  text.add("\n")
  for work in Work.all {
    text.add("For the {work.title}, {verdict(timings.filter(row => row.work == work))}.\n")
  }

  text
}

fn microseconds(nanoseconds: F64) -> Text { "{(nanoseconds / 1000.0).to_fixed(2)} us" }

fn winner(wide_is: Comparison) -> Text {
  match wide_is {
    :faster(ratio) => "128-bit, {ratio.to_fixed(2)}x"
    :slower(ratio) => "limbs, {(1.0 / ratio).to_fixed(2)}x"
    :inconclusive(_) => "too close to call"
    :too_short => "too short to time"
  }
}

fn verdict(timings: [Timing]) -> Text {
  wide_wins = timings.count(row => row.wide_is is :faster(_))
  limb_wins = timings.count(row => row.wide_is is :slower(_))
  of_all = "of {timings.size.with_noun("ledger", "ledgers")}"
  match (wide_wins, limb_wins) {
    (0, 0) => "neither form is clearly faster"
    (_, 0) => "128-bit integers are faster on {wide_wins} {of_all}"
    (0, _) => "limbs are faster on {limb_wins} {of_all}"
    else => "128-bit integers are faster on {wide_wins} {of_all}, and limbs on {limb_wins}"
  }
}
