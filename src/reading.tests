import system { FakeDisk }
import ./figures
import ./wide { Wide }

with Fs, Disk, FileInfo, FileControl = FakeDisk.new()

fn sales_in_chunks(text: Str) -> Text {
  io.save("ledger", text)
  file = io.open("ledger")
  figures.of(read_in_chunks<Wide>(file)).sales.text(0) catch _ { "refused" }
}

// A comment that leaves `room` bytes of the first chunk.
fn filler(room: Int) -> Text { "#{"-".repeat(chunk_size - room - 2)}\n" }

test "a line is read once and whole, wherever a chunk ends" {
  set_time_limit(120s)
  entries = "sale corn 12\nsale corn 34{each("", "\n", " # é")}"
  for room in 0..=entries.size + 1 { expect sales_in_chunks(filler(room) + entries) == "46" }
}

test "a byte-order mark is passed over only at the start of the file" {
  marked = "{plain.byte_order_mark}sale corn 12\n"
  expect sales_in_chunks(marked + filler(0)) == "12"
  expect sales_in_chunks(filler(each(0, 1, 3, 20)) + marked) == "refused"
}
