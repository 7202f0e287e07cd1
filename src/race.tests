fn timed(work: Work, wide_is: Comparison) -> Timing {
  wide_ns = if wide_is is :slower(_) { 3750.0 } else { 1500.0 }
  Timing { file_name: "may", lines: 40, work, limbs_ns: 3000.0, wide_ns, wide_is }
}

fn verdict_on(comparisons: [Comparison]) -> Text {
  verdict(comparisons.map(wide_is => timed(:arithmetic, wide_is)))
}

test "the summary has a row and a verdict for each kind of work" {
  expect summary([timed(:arithmetic, :faster(2.0)), timed(:whole_job, :slower(0.8))]) == """
    Both forms gave the same digits.

    Ledger  Lines  Work          Limbs  128-bit  Faster
    may        40  arithmetic  3.00 us  1.50 us  128-bit, 2.00x
    may        40  whole job   3.00 us  3.75 us  limbs, 1.25x

    For the arithmetic, 128-bit integers are faster on 1 of 1 ledger.
    For the whole job, limbs are faster on 1 of 1 ledger.

    """
}

test "a difference within the noise isn't a win" {
  expect verdict_on([:inconclusive(1.04), :too_short]) == "neither form is clearly faster"
  expect verdict_on([:inconclusive(1.04), :slower(0.5)]) == "limbs are faster on 1 of 2 ledgers"
}

test "a verdict says so if the ledgers disagree" {
  expect verdict_on([:faster(2.0), :faster(1.2), :slower(0.5)])
    == "128-bit integers are faster on 2 of 3 ledgers, and limbs on 1"
}

// The samples are the nanoseconds that a call took in each round.
fn case_of<F: Form>(work: Work, samples_ns: [F64]) -> timing.Case {
  timing.Case { name: case_name<F>(work), samples_ns: copy samples_ns }
}

fn steady(micros: Int) -> List<F64> { List.filled(50, F64(micros) * 1000.0) }

// Any two of these are more than 5% apart.
type Micros = Int where 1 <= it <= 12
data Took { limbs: Micros, wide: Micros }

test "each time and each win is printed for the form that earned it" (sums: Took, job: Took) {
  works = [(Work.arithmetic, sums), (Work.whole_job, job)]
  var cases = List<timing.Case>()
  for (work, took) in works {
    cases.push(case_of<Wide>(work, steady(took.wide)))
    cases.push(case_of<Limbs>(work, steady(took.limbs)))
  }

  printed = summary(timings_in(timing.Report { cases }, "may", 40))
  lines = printed.lines().map(line => line.words().list().join(" "))
  expect lines.has("Ledger Lines Work Limbs 128-bit Faster")
  for (work, took) in works {
    ratio = (F64(max(took.limbs, took.wide)) / F64(min(took.limbs, took.wide))).to_fixed(2)
    (faster, in_all) = if took.limbs < took.wide {
      ("limbs, {ratio}x", "limbs are faster on 1 of 1 ledger")
    } else if took.wide < took.limbs {
      ("128-bit, {ratio}x", "128-bit integers are faster on 1 of 1 ledger")
    } else {
      ("too close to call", "neither form is clearly faster")
    }

    expect lines.has("may 40 {work.title} {took.limbs}.00 us {took.wide}.00 us {faster}")
    expect lines.has("For the {work.title}, {in_all}.")
  }
}

// What's printed if both kinds of work had these rounds.
fn summary_of(limbs_ns: [F64], wide_ns: [F64]) -> Text {
  cases = Work.all.flat_map(work => [case_of<Limbs>(work, limbs_ns), case_of<Wide>(work, wide_ns)])
  summary(timings_in(timing.Report { cases }, "may", 40))
}

// The machine slows to half its speed halfway through, and one form feels it two rounds sooner.
test "a form isn't called faster beside a longer time" {
  limbs_ns = steady(10)[..26] + steady(20)[..24]
  wide_ns = steady(9)[..24] + steady(18)[..26]
  expect summary_of(limbs_ns, wide_ns).contains("10.00 us  18.00 us  too close to call\n")
  expect summary_of(wide_ns, limbs_ns).contains("18.00 us  10.00 us  too close to call\n")
}

// A ledger with no numbers still has a net of 0 less 0 to work out.
test "a form isn't called faster beside the same time" {
  printed = summary_of(List.filled(50, 39.0), List.filled(50, 36.0))
  expect printed.contains("0.04 us  0.04 us  too close to call\n")
}

test "of two very short times, the lower wins if its lead is large enough to print" {
  limbs_ns = each(20..60)
  for wide_ns in 20..60 {
    printed = summary_of(List.filled(50, F64(limbs_ns)), List.filled(50, F64(wide_ns)))
    expect printed.contains("128-bit, ") == (limbs_ns - wide_ns >= 10)
    expect printed.contains("limbs, ") == (wide_ns - limbs_ns >= 10)
  }
}

// How many percent longer a form's turn takes on a made-up machine, for reasons that aren't its
// own.
type Extra = Int where 0 <= it <= 25

data Quirks {
  after_other_work: Extra = 0,
  after_other_form: Extra = 0,
  on_odd_turns: Extra = 0,
  on_even_turns: Extra = 0,
}

port Machine {
  // Returns how many percent of its usual time a call takes in this turn.
  start_turn(work: Work, form: Str) -> Int
  spend(nanoseconds: Int)
}

shared type FakeMachine {
  quirks: Quirks,
  now_ns: Int = 0,
  turns: Int = 0,
  last_work: Work? = none,
  last_form: Text = "",
}

FakeMachine is Machine {
  fn start_turn(edit self, work: Work, form: Str) -> Int {
    @turns += 1
    var percent = 100 + if @turns % 2 == 1 { @quirks.on_odd_turns } else { @quirks.on_even_turns }
    if @last_work != some(work) { percent += @quirks.after_other_work }
    if @last_form != form { percent += @quirks.after_other_form }
    @last_work = work
    @last_form = form
    percent
  }

  fn spend(edit self, nanoseconds: Int) { @now_ns += nanoseconds }
}

FakeMachine is FineClock {
  fn nanos(edit self) -> Int {
    @now_ns += 1
    @now_ns
  }
}

fn take_turn<F: Form>(edit bench: timing.Bench, work: Work, micros: Int) {
  nanoseconds = micros * 10 * Machine.start_turn(work, F.name())
  bench.time(case_name<F>(work), timing.inputs([nanoseconds]), cost => {
    Machine.spend(cost)
    cost
  })
}

fn timings_in_order<A: Form, B: Form>(quirks: Quirks, a_us: Int, b_us: Int) -> List<Timing> {
  with Machine, FineClock = FakeMachine { quirks } {
    measured = measure(
      (edit bench, work) => take_turn<A>(edit bench, work, a_us),
      (edit bench, work) => take_turn<B>(edit bench, work, b_us),
    )

    timings_in(measured, "may", 40)
  }
}

// Those of both kinds of work, with each form as the one that's given first.
fn timings_on(quirks: Quirks, limbs_us: Int, wide_us: Int) -> List<Timing> {
  timings_in_order<Limbs, Wide>(quirks, limbs_us, wide_us)
    + timings_in_order<Wide, Limbs>(quirks, wide_us, limbs_us)
}

test "forms that are as fast get the same time and no win, whichever is first" (quirks: Quirks) {
  for row in timings_on(quirks, 1000, 1000) {
    expect winner(row.wide_is) == "too close to call"
    expect microseconds(row.limbs_ns) == microseconds(row.wide_ns)
  }
}

test "a form that's twice as fast wins, whichever is first" (quirks: Quirks) {
  expect timings_on(quirks, 2000, 1000).all(row => row.wide_is is :faster(_))
  expect timings_on(quirks, 1000, 2000).all(row => row.wide_is is :slower(_))
}

test "a narrow win keeps its size, whatever it costs to change work" (after_other_work: Extra) {
  quirks = Quirks { after_other_work }
  for row in timings_on(quirks, 1080, 1000) { expect winner(row.wide_is) == "128-bit, 1.08x" }
  for row in timings_on(quirks, 1000, 1080) { expect winner(row.wide_is) == "limbs, 1.08x" }
}

test "the arithmetic that's timed is that of what's printed" {
  text = "member Ana 1\nsale corn 8\nreserve 25"
  expect arithmetic(books_to_time<Limbs>(text, :report), :report) is :report(_, [_])
  expect arithmetic(books_to_time<Limbs>(text, :payout), :payout) is :payout(paid)
    and paid.pay.total.text(0) == "6"
}

const harvest: Str = embed "../examples/harvest.ledger"

test "both forms treat a damaged ledger alike" (position: u16, new_byte: u8?) {
  var bytes = copy harvest.bytes
  index = Int(position) % bytes.size
  if new_byte is some(byte) { bytes[index] = byte } else { bytes.truncate(index) }
  text = bytes.utf8_lossy()
  expect outcome<Limbs>(text, :report) == outcome<Wide>(text, :report)
}
