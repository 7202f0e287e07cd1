// Chooses how a ledger is read: the plain way or the quick way, and whole or in chunks. Whichever
// it is, the output is the same.
import cli
import cores
import io
import ./form { Form }
import ./ledger { Ledger, Problem }
import ./output { Kind, Output }
import ./plain
import ./quick

// A shorter ledger has too few entries of each shape to repay learning them.
pub const min_quick_size = 16 * 1024

// This much of a file is read at a time, so that it's still in the cache when it's parsed.
const chunk_size = 96 * 1024

const min_shared_files = 32

// Reads a ledger and does some work on it. `keeps_entries` leaves all the arithmetic to that work,
// so that it can be done again.
pub fn work_out<F: Form, R: Owned>(
  text: Str,
  keeps_entries: Bool,
  work: fn(Ledger<F>) -> R fails Problem,
) -> (Ledger<F>, R) {
  if text.size >= min_quick_size {
    {
      books = quick.parse<F>(text, keeps_entries)
      found = work(books)
      return (books, found)
    } catch _ {}  // Only the plain way can tell if there's really a problem, and which is first.
  }

  books = plain.parse<F>(text)
  found = work(books)
  (books, found)
}

pub fn output_of_text<F: Form>(text: Str, kind: Kind) -> Output<F> {
  work_out<F, Output<F>>(text, keeps_entries: false, books => output.of(books, kind)).1
}

// Gives each file to a core. `read_whole` makes the output of a file that's short or has any
// problem. If several fail, so does this, as the first of them does.
pub fn outputs_of_files<F: Form, E: Copy>(
  files: [cli.File],
  kind: Kind,
  read_whole: concurrent fn(cli.File) -> Output<F> fails E,
) -> List<Output<F>> {
  if files.size == 1 or not are_worth_sharing(files) { return files.map(file => read_whole(file)) }

  cores.fold(
    files,
    :in_order,
    List<Output<F>>(),
    file => streamed_output<F>(file.path(), kind) else read_whole(file),
    (edit outputs, take found) => outputs.push(found),
  )
}

// A pipe can be read only once, and isn't opened until the files before it have been accepted. And
// a few short files are done before other cores could start.
fn are_worth_sharing(files: [cli.File]) -> Bool {
  var is_much = files.size >= min_shared_files
  for file in files {
    stat = (io.stat(file.path()) catch _ { none }) else return false
    if stat.kind != :file { return false }
    if stat.size >= chunk_size { is_much = true }
  }

  is_much
}

fn streamed_output<F: Form>(path: Path, kind: Kind) -> Output<F>? {
  {
    file = io.open(path)
    if file.size() < chunk_size { return none }

    books = file.fail_if_changed(() => read_in_chunks<F>(file))
    output.of(books, kind)
  } catch _ {
    none  // The problem is found again, and named, when the file is read whole.
  }
}

fn read_in_chunks<F: Form>(file: io.File) -> Ledger<F> {
  var reader = quick.reader<F>(keeps_entries: false), buffer = List.filled(chunk_size, u8(0))
  var at = 0
  loop {
    size = file.read_at(at, edit buffer)
    is_last = size < buffer.size

    // A line that's cut off is read again with the next chunk.
    end = if is_last { size } else { (buffer.find_last('\n') else -1) + 1 }
    text = buffer[..end]
    reader.read(if at == 0 { text.strip_prefix(plain.byte_order_mark) else text } else { text })
    if is_last { return reader.into_plain().finish() }

    if end == 0 { buffer.grow_by(buffer.size, 0) }
    at += end
  }
}
