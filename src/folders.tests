import clock { FakeRandom }
import system { FakeDisk, FakeLog }

with Fs, Disk, FileInfo, FileControl = FakeDisk.new(),
  Log = FakeLog.new(),
  Random = FakeRandom.new()

const huila = Party.warehouse("huila")
const feed = "warehouses/huila/reports.jsonl"

fn read_on(edit position: Position) -> (Text, Text) {
  var lines = List<u8>()
  loop {
    piece = read_reports(".", huila, position)
    position = piece.next
    lines.extend(piece.lines)
    if piece.is_last { return (lines.utf8_lossy(), piece.unfinished.utf8_lossy()) }
  }
}

test "a feed is read as it grows, and again from its top once it's rewritten" {
  var position = Position.start()
  expect read_on(edit position) == ("", "")
  Fs.files[feed] = copy "one\ntw".bytes
  expect read_on(edit position) == ("one\n", "tw")
  expect read_on(edit position) == ("", "")
  Fs.files[feed].extend("o\n")
  expect read_on(edit position) == ("two\n", "")

  text = each("new\n", "new\nand longer\n")
  Fs.files[feed] = copy text.bytes
  expect read_on(edit position) == (text, "")
}

test "a long feed comes in pieces, and a line may be longer than one" {
  text = "short\n".repeat(100_000) + "x".repeat(600_000) + "\nend\n"
  Fs.files[feed] = copy text.bytes
  var position = Position.start()
  expect not read_reports(".", huila, position).is_last
  expect read_on(edit position) == (text, "")
}

test "notices begin on a line of their own" {
  add_notices(".", huila, "one\ntw")
  add_notices(".", huila, "two\n")
  expect io.read_text("warehouses/huila/notices.jsonl") == "one\ntw\ntwo\n"
}

test "hidden names aren't parties" {
  create(".")
  for name in [".git", "huila"] { io.make_folders("warehouses/{name}") }
  expect parties(".") == [huila]
}
