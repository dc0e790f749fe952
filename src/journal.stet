// What the worker has taken in, in order. Replaying it rebuilds the desk, with the same answers
// and notice numbers. So a change to the desk's rules has to leave old entries' outcomes alone.
//
// Each line is one batch: a CRC-32 in hex, a space and the entries as JSON. A batch is synced
// before the next is begun, so a crash can only damage the last.
import crc
import io
import json { Json }
import ./desk { Desk }
import ./reports { Party, Report }
import ./upgrades { Evidence, Rules, current_rules, first_rules }

// The last two each change one of the rules, for the entries that follow.
pub type Entry = report(Report) | sent(Party, List<Int>) | judge_by(Evidence) | heed_refills

pub Entry is Json { judge_by as "tracing" }

pub spec fn sets_no_evidence(entries: [Entry]) -> Bool {
  every entry in entries { entry is not :judge_by(_) }
}

data SavedBatch { entries: List<Entry> }
SavedBatch is Json { is_saved = true }

pub data Damaged { line: Int }

Damaged is Shown {
  fn text(self) -> LogLine { "line {@line} of the journal is damaged" }
}

// While this exists, no other worker can open the journal.
pub type Journal { log: io.Appender }

pub fn apply(edit state: Desk, entry: Entry) {
  spec earlier = old state.ledger.ancestry.rules
  claim state.ledger.ancestry.rules == Rules {
    evidence: if entry is :judge_by(evidence) { evidence } else { earlier.evidence },
    heeds_refills: earlier.heeds_refills or entry is :heed_refills,
  }

  match entry {
    :report(report) => state.receive(report)
    :sent(party, numbers) => state.mark_sent(party, numbers)
    :judge_by(evidence) => state.set_rules(Rules { ..state.ledger.rules(), evidence })
    :heed_refills => state.set_rules(Rules { ..state.ledger.rules(), heeds_refills: true })
  }
}

pub fn open(folder: Path) -> (Journal, Desk) {
  // However old the folder is, refused movements and purchases count for new requests, and refilled
  // lots get holds.
  claim if succeeds { result.1.has_current_rules() }

  // What it replayed will outlast a power cut.
  claim if succeeds {
    after replay returned _ { io.Appender.sync returned _ }
  }

  var log = io.open_appender("{folder}/journal", wait: 0s)
  var (state, end) = replay(log.file)
  if end < log.size { Log.line("dropping the journal's unfinished last line") }
  log.cut_to(end)

  // A worker that was killed may have written a batch and not synced it.
  log.sync()
  var journal = Journal { log }
  if state.ledger.rules() != current_rules {
    (evidence, refills) = (Entry.judge_by(current_rules.evidence), Entry.heed_refills)
    journal.add([evidence, refills])
    apply(edit state, evidence)
    apply(edit state, refills)
  }

  (journal, state)
}

// This takes no lock, so it works beside a running worker.
pub fn read(folder: Path) -> Desk { replay(io.open("{folder}/journal")).0 }

pub fn Journal.add(edit self, entries: [Entry]) {
  // Nothing is written that would put an old rule back at the next start.
  proved require every entry in entries {
    if entry is :judge_by(evidence) { evidence is :all_reports }
  }

  // A batch that was added will outlast a power cut.
  claim if succeeds { io.Appender.sync returned _ }
  claim if succeeds {
    after io.Appender.add returned _ { io.Appender.sync returned _ }
  }

  text = json.encode(SavedBatch { entries })
  @log.add("{checksum(text)} {text}\n")
  @log.sync()
}

fn checksum(text: [u8]) -> Text { Int(crc.crc32(0, text)).hex(8) }

// A batch's first words can't occur inside one, where quotes are escaped. So if they come after
// the place for the line's own, a line feed has been lost.
fn begins_second_batch(line: [u8]) -> Bool {
  line.slice(checksum("").size + 2, line.size) is some(rest) and rest.contains(`{"entries":`)
}

// Also returns where the last whole batch ends.
fn replay(file: io.File) -> (Desk, Size) {
  var state = Desk.new()
  state.set_rules(first_rules)
  var reader = file.reader(max_bytes: file.size())
  var end: Size = 0
  var line_number = 0
  var is_torn = false
  while reader.read_until('\n') is some(line) {
    // A batch with another after it was synced, and its answers may have been sent.
    if is_torn { fail Damaged { line: line_number } }
    line_number += 1
    (sum, rest) = line.cut(' ')
    if rest is some(text) and sum == checksum(text).bytes {
      if reader.position() == end + line.size { break }  // Its line feed is missing.
      batch = json.decode<SavedBatch>(text) catch _ { fail Damaged { line: line_number } }
      for entry in batch.entries { apply(edit state, entry) }
      end += line.size + 1
    } else if begins_second_batch(line) {
      fail Damaged { line: line_number }
    } else {
      is_torn = true
    }
  }

  (state, end)
}
