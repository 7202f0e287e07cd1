fn timed(work: Work, wide_is: Comparison) -> Timing {
  Timing { file_name: "may", lines: 40, work, limbs_ns: 3000.0, wide_ns: 1500.0, wide_is }
}

fn verdict_on(comparisons: [Comparison]) -> Text {
  verdict(comparisons.map(wide_is => timed(:arithmetic, wide_is)))
}

test "the summary has a row and a verdict for each kind of work" {
  slower = Timing { ..timed(:whole_job, :slower(0.8)), wide_ns: 3750.0 }
  expect summary([timed(:arithmetic, :faster(2.0)), slower]) == """
    Both forms gave the same digits.

    Ledger  Lines  Work          Limbs  128-bit  Faster
    may        40  arithmetic  3.00 us  1.50 us  128-bit, 2.00x
    may        40  whole job   3.00 us  3.75 us  limbs, 1.25x

    For the arithmetic, 128-bit integers are faster on 1 of 1 ledger.
    For the whole job, limbs are faster on 1 of 1 ledger.

    """
}

test "a difference within the noise isn't a win" {
  expect verdict_on([:inconclusive(1.04), :too_short]) == "neither form is clearly faster"
  expect verdict_on([:inconclusive(1.04), :slower(0.5)]) == "limbs are faster on 1 of 2 ledgers"
}

test "a verdict says so if the ledgers disagree" {
  expect verdict_on([:faster(2.0), :faster(1.2), :slower(0.5)])
    == "128-bit integers are faster on 2 of 3 ledgers, and limbs on 1"
}
