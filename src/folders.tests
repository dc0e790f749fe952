import clock { FakeRandom }
import random
import system { FakeDisk, FakeLog }

with Fs, Disk, FileInfo, FileControl = FakeDisk.new(),
  Log = FakeLog.new(),
  Random = FakeRandom.new()

const huila = Party.warehouse("huila")
const feed = "warehouses/huila/reports.jsonl"

fn read_on(edit position: Position) -> (Text, Text) {
  var lines = List<u8>()
  loop {
    piece = read_reports(".", huila, position)
    position = piece.next
    lines.extend(piece.lines)
    if piece.is_last { return (lines.utf8_lossy(), piece.unfinished.utf8_lossy()) }
  }
}

test "a feed is read as it grows, and again from its top once it's rewritten" {
  var position = Position.start()
  expect read_on(edit position) == ("", "")
  Fs.files[feed] = copy "one\ntw".bytes
  expect read_on(edit position) == ("one\n", "tw")
  expect read_on(edit position) == ("", "")
  Fs.files[feed].extend("o\n")
  expect read_on(edit position) == ("two\n", "")

  text = each("new\n", "new\nand longer\n")
  Fs.files[feed] = copy text.bytes
  expect read_on(edit position) == (text, "")
}

// These are all as long as each other, so that one often takes another's place.
fn any_line(edit rng: random.Rng) -> Text {
  ["\{1\}\n", "\{2\}\n", "\{3\}\n", "\n\n\n\n", "  \r\n", "\u{feff}\n"][rng.below(6)]
}

test "whatever overwrites a feed is all read, unless the last report stays in its place" (
  seed: u64,
) {
  var rng = random.new(seed), position = Position.start(), text = ""
  for _ in 0..20 {
    earlier = copy text
    text = List.filled_by(rng.below(5), _ => any_line(edit rng)).join("")
    text.add(any_line(edit rng).trim_end())
    is_appended = rng.below(3) == 0
    if is_appended { text = "{earlier}\n{text}" }

    // The file's time stays as it was, as it does within a tick of the disk's clock.
    Fs.files[feed] = copy text.bytes
    (lines, unfinished) = read_on(edit position)
    if earlier.find_last('{') is some(at) and text.slice(at, at + 3) == earlier[at..at + 3] {
      if not is_appended { continue }

      // A feed that has only grown isn't read again.
      expect "{lines}{unfinished}".count("\{") <= text[at..].count("\{")
      expect "{lines}{unfinished}".count("\{") >= text[earlier.size..].count("\{")
    } else {
      expect "{lines}{unfinished}".count("\{") == text.count("\{")
    }
  }
}

test "an overwritten feed is read again, though it ends in the same trailer or very long line" {
  (earlier, later) = each(
    ("one\n---\n", "two\n---\n"),
    ("one\n" + "\n".repeat(600_000), "two\n" + "\n".repeat(600_000)),
    ("one" + "x".repeat(600_000) + "\n", "two" + "x".repeat(600_000) + "\n"),
  )
  var position = Position.start()
  for text in [earlier, later] {
    Fs.files[feed] = copy text.bytes
    expect read_on(edit position).0.trim() == text.trim()
  }
}

test "a long feed comes in pieces, and a line may be longer than one" {
  text = "short\n".repeat(100_000) + "x".repeat(600_000) + "\nend\n"
  Fs.files[feed] = copy text.bytes
  var position = Position.start()
  expect not read_reports(".", huila, position).is_last
  expect read_on(edit position) == (text, "")
}

test "a stray file among the parties has an empty feed" {
  Fs.files["warehouses/huila"] = []
  var position = Position.start()
  expect read_on(edit position) == ("", "")
}

test "notices begin on a line of their own" {
  add_notices(".", huila, "one\ntw")
  add_notices(".", huila, "two\n")
  expect io.read_text("warehouses/huila/notices.jsonl") == "one\ntw\ntwo\n"
}

test "hidden names aren't parties" {
  create(".")
  for name in [".git", "huila"] { io.make_folders("warehouses/{name}") }
  expect parties(".") == [huila]
}
