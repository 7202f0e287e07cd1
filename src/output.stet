// What's printed of a ledger, which is either its report or its payout.
import parallel
import ./figures
import ./form { Form }
import ./ledger { Ledger }
import ./payout
import ./payout_tables
import ./report { Report }

// A shorter output is laid out before other cores could start on it.
const min_parallel_size = 64 * 1024

pub type Kind = report | payout

// It's printed in pieces, which can be laid out on several cores. A payout is a single piece.
pub type Output<F: Form> = report(Report<F>) | payout(Text)

// Works out the figures. Once that has succeeded, nothing can get the ledger refused.
pub fn of<F: Form>(books: Ledger<F>, kind: Kind) -> Output<F> {
  match kind {
    :report => :report(report.of(books, figures.of(books)))
    :payout => :payout(payout_tables.text_of(books, payout.of(books)))
  }
}

pub fn Output.piece_count(self) -> Int {
  match self {
    :report(found) => found.piece_count()
    :payout(_) => 1
  }
}

// Roughly how many bytes a piece has.
pub fn Output.piece_size(self, number: Int) -> Int {
  match self {
    :report(found) => found.piece_size(number)
    :payout(text) => text.size
  }
}

pub fn Output.add_piece(self, edit out: List<u8>, number: Int) {
  match self {
    :report(found) => found.add_piece(edit out, number)
    :payout(text) => out.extend(text)
  }
}

// Lays out every piece, and holds them all in memory.
pub fn Output.all_pieces(self) -> List<List<u8>> {
  count = @piece_count()
  if count * @piece_size(count - 1) < min_parallel_size {
    return List.filled_by(count, number => @piece(number))
  }

  parallel.filled_by(count, number => @piece(number))
}

fn Output.piece(self, number: Int) -> List<u8> {
  var out = List<u8>()
  @add_piece(edit out, number)
  out
}
