import clock { FakeRandom }
import system { FakeDisk, FakeLog }
import ./feeds { reports_of }
import ./lines { purchase }

with Fs, Disk, FileInfo, FileControl = FakeDisk.new(),
  Log = FakeLog.new(),
  Random = FakeRandom.new()

fn buy(lots: [Text]) {
  var journal = open(".").0
  for lot in lots {
    journal.add(
      reports_of(Party.warehouse("huila"), purchase(lot, 1)).map(report => :report(report))
    )
  }
}

fn lots_in_stock() -> List<Text> { read(".").ledger.stock.grams.map((lot, _) => lot) }

test "a last batch that's cut anywhere is dropped, and the next one takes its place" {
  buy(["A"])
  whole = Fs.files["journal"].size
  buy(["B"])
  size = Fs.files["journal"].size
  cut = each(whole..size)
  Fs.files["journal"].truncate(cut)
  expect lots_in_stock() == ["A"]
  buy(["C"])
  expect lots_in_stock() == ["A", "C"]
}

test "damage before the last batch stops the worker, and is left for someone to look at" {
  buy(["A", "B", "C"])
  damaged = Fs.files["journal"].replace(`"lot":"B"`, `"lot":"X"`)
  Fs.files["journal"] = damaged
  expect open(".") fails Damaged { line: 3 }  // The first line sets the rules.
  expect Fs.files["journal"] == damaged
}

test "damage that runs on to the last batch isn't taken for a crash's" {
  buy(["A", "B", "C"])
  (from, to, line) = each((`"grams":1`, `"grams":2`, 2), ("\n", "\r\n", 1))
  damaged = Fs.files["journal"].replace(from, to)
  Fs.files["journal"] = damaged
  expect open(".") fails Damaged { line } and read(".") fails Damaged { line }
  expect Fs.files["journal"] == damaged
}

test "a lost line feed doesn't make the last two batches pass for a crash's" {
  buy(["A", "B"])
  edit bytes = Fs.files["journal"]
  bytes[bytes[..bytes.size - 1].find_last('\n') else panic("it has three lines")] = 'x'
  expect open(".") fails Damaged { line: 2 }
}

test "damage to any byte before the last batch stops the worker" {
  set_time_limit(120s)
  buy(["A"])
  at = each(0..Fs.files["journal"].size)
  buy(["B"])
  var damaged = copy Fs.files["journal"]
  byte: u8 = each(0, '\n', '\r', '~')
  if damaged[at] == byte { return }
  damaged[at] = byte
  Fs.files["journal"] = damaged
  expect open(".") fails Damaged { .. } and Fs.files["journal"] == damaged
}

test "a last batch that quotes another is still dropped when it's garbled" {
  buy([`A {"entries":[]}`])
  Fs.files["journal"] = Fs.files["journal"].replace(`"grams":1`, `"grams":2`)
  expect lots_in_stock() == []
}

test "a last batch that's whole but garbled is dropped" {
  buy(["A", "B"])
  Fs.files["journal"] = Fs.files["journal"].replace(`"lot":"B"`, `"lot":"X"`)
  buy(["C"])
  expect lots_in_stock() == ["A", "C"]
}

test "a last batch that's sound but can't be understood stops the worker" {
  buy(["A"])
  text = `{"entries":[{"from_a_later_version":1}]}`
  Fs.files["journal"].extend("{checksum(text)} {text}\n")
  expect open(".") fails Damaged { line: 3 }
}

test "a new journal begins by setting the rules, in the words that earlier versions used" {
  buy([])
  expect Fs.files["journal"].utf8()
    == `d8190ceb {"entries":[{"tracing":"all_reports"},"heed_refills"]}` + "\n"
}

test "only one worker has the journal at a time" {
  _first = open(".")
  expect open(".") fails io.Error { reason: :busy, .. }
  expect lots_in_stock() == []
}

test "any batch reads back as it was written, and is one line" (batch: SavedBatch) {
  text = json.encode(batch)
  expect json.decode<SavedBatch>(text) == batch and not text.has('\n')
}
