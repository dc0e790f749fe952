import clock { FakeRandom }
import system { FakeDisk, FakeLog }
import ./lines { purchase }

with Fs, Disk, FileInfo, FileControl = FakeDisk.new(),
  Log = FakeLog.new(),
  Random = FakeRandom.new()

fn buy(lots: [Text]) {
  var journal = open(".").0
  for lot in lots {
    journal.add(
      reports.parse(Party.warehouse("huila"), purchase(lot, 1)).map(report => :report(report))
    )
  }
}

fn lots_in_stock() -> List<Text> { read(".").ledger.stock.grams.map((lot, _) => lot) }

test "a last batch that's cut anywhere is dropped, and the next one takes its place" {
  buy(["A"])
  whole = Fs.files["journal"].size
  buy(["B"])
  size = Fs.files["journal"].size
  cut = each(whole..size)
  Fs.files["journal"].truncate(cut)
  expect lots_in_stock() == ["A"]
  buy(["C"])
  expect lots_in_stock() == ["A", "C"]
}

test "damage before the last batch stops the worker, and is left for someone to look at" {
  buy(["A", "B", "C"])
  damaged = Fs.files["journal"].replace(`"lot":"B"`, `"lot":"X"`)
  Fs.files["journal"] = damaged
  expect open(".") fails Damaged { line: 3 }  // The first line sets the tracing.
  expect Fs.files["journal"] == damaged
}

test "only one worker has the journal at a time" {
  _first = open(".")
  expect open(".") fails io.Error { reason: :busy, .. }
  expect lots_in_stock() == []
}

test "any batch reads back as it was written, and is one line" (batch: Batch) {
  text = json.encode(batch)
  expect json.decode<Batch>(text) == batch and not text.has('\n')
}
