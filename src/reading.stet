// Makes the reports on several ledger files at once.
import cli
import cores
import io
import ./form { Form }
import ./ledger { Ledger }
import ./plain
import ./quick
import ./report { Kind, Report }

// This much of a file is read at a time, so that it's still in the cache when it's parsed.
const chunk_size = 96 * 1024

const min_shared_files = 32

// Gives each file to a core. `read_whole` makes the report on a file that's short or has any
// problem. If several fail, so does this, as the first of them does.
pub fn reports_on<F: Form, E: Copy>(
  files: [cli.File],
  kind: Kind,
  read_whole: concurrent fn(cli.File) -> Report<F> fails E,
) -> List<Report<F>> {
  if files.size == 1 or not are_worth_sharing(files) { return files.map(file => read_whole(file)) }

  cores.fold(
    files,
    :in_order,
    List<Report<F>>(),
    file => streamed_report<F>(file.path(), kind) else read_whole(file),
    (edit reports, take found) => reports.push(found),
  )
}

// A pipe can be read only once, and isn't opened until the files before it have been accepted. And
// a few short files are done before other cores could start.
fn are_worth_sharing(files: [cli.File]) -> Bool {
  var is_much = files.size >= min_shared_files
  for file in files {
    stat = (io.stat(file.path()) catch _ { none }) else return false
    if stat.kind != :file { return false }
    if stat.size >= chunk_size { is_much = true }
  }

  is_much
}

fn streamed_report<F: Form>(path: Path, kind: Kind) -> Report<F>? {
  {
    file = io.open(path)
    if file.size() < chunk_size { return none }

    books = file.fail_if_changed(() => read_in_chunks<F>(file))
    report.from(books, kind)
  } catch _ {
    none  // The problem is found again, and named, when the file is read whole.
  }
}

fn read_in_chunks<F: Form>(file: io.File) -> Ledger<F> {
  var reader = quick.reader<F>(keeps_entries: false), buffer = List.filled(chunk_size, u8(0))
  var at = 0
  loop {
    size = file.read_at(at, edit buffer)
    is_last = size < buffer.size

    // A line that's cut off is read again with the next chunk.
    end = if is_last { size } else { (buffer.find_last('\n') else -1) + 1 }
    text = buffer[..end]
    reader.read(if at == 0 { text.strip_prefix(plain.byte_order_mark) else text } else { text })
    if is_last { return reader.finish().finish() }

    if end == 0 { buffer.grow_by(buffer.size, 0) }
    at += end
  }
}
