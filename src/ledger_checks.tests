// Helpers for the tests that start from a whole ledger's text.
import ./form { Form }
import ./ledger { Ledger, Problem }
import ./limbs { Limbs }
import ./model_ledger
import ./output { Kind }
import ./plain
import ./plain_report
import ./reading
import ./wide { Wide }

pub fn printed<F: Form>(text: Str, kind: Kind = :report) -> Text {
  reading.output_of_text<F>(text, kind).all_pieces().flatten().utf8_lossy()
}

// What's printed, without its layout. Returns none if the ledger is refused.
pub fn words_printed<F: Form>(text: Str, kind: Kind = :report) -> Text? {
  some(model_ledger.squeezed(printed<F>(text, kind))) catch _ { none }
}

// A comment makes any ledger long enough to be read quickly.
pub fn lengthened(text: Str) -> Text { "#{"-".repeat(reading.min_quick_size)}\n{text}" }

pub fn check_as_plain(text: Str) {
  wanted = plain_report.of<Wide>(text) catch problem { "{problem}" }
  expect (printed<Wide>(text) catch problem { "{problem}" }) == wanted
  expect (printed<Limbs>(text) catch problem { "{problem}" }) == wanted
}

// The ledger is read both the plain way and the quick way.
pub fn check_with_model(text: Str, kind: Kind = :report) {
  wanted = match kind {
    :report => model_ledger.report(text)
    :payout => model_ledger.payout(text)
  }

  expect words_printed<Limbs>(text, kind) == wanted
  expect words_printed<Wide>(lengthened(text), kind) == wanted
}

// Returns the figures that both forms list for a ledger, or the line and the problem that both
// name.
pub fn listed_by_both(
  text: Str,
  in_limbs: fn(Ledger<Limbs>) -> Text fails Problem,
  in_wide: fn(Ledger<Wide>) -> Text fails Problem,
) -> Text {
  found = in_wide(plain.parse<Wide>(text)) catch problem { described(problem) }
  expect (in_limbs(plain.parse<Limbs>(text)) catch problem { described(problem) }) == found
  found
}

// Returns "none" if the ledger can be read.
pub fn problem_in(text: Str) -> Text {
  _ = plain.parse<Wide>(text) catch problem { return described(problem) }
  "none"
}

// A problem that has no line is put at line 0.
fn described(problem: Problem) -> Text { "{problem.line_number else 0}: {problem.message}" }
