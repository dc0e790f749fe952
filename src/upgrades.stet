// What exists only for the folders that earlier versions wrote. An upgrade mustn't change an answer
// that was given, and that takes two things:
//
// - Each part of a journal is replayed by the `Rules` that were in force when it was written.
// - The feeds are read again at each start, and today's version finds more in some lines than an
//   earlier one did. `RefusedLines` says what that may add to a line that was refused.
import ./parking { Origin }
import ./reports { Party, Report }

// Which reports a request is judged by: those on the books, the refused movements too, or the
// refused purchases as well. These words are in the journal.
pub type Evidence = booked_only | booked_and_refused | all_reports

// With `heeds_refills`, a lot that a second report has filled gets holds even if it's used up.
pub data Rules { evidence: Evidence, heeds_refills: Bool }

// A journal begins under these, and has an entry wherever they changed.
pub const first_rules = Rules { evidence: :booked_only, heeds_refills: false }

// A worker puts these in force as it starts.
pub const current_rules = Rules { evidence: :all_reports, heeds_refills: true }

pub spec fn Rules.are_current(self) -> Bool { @evidence is :all_reports and @heeds_refills }

pub fn Rules.counts_refused_movements(self) -> Bool { @evidence is not :booked_only }
pub fn Rules.counts_refused_purchases(self) -> Bool { @evidence is :all_reports }

// The lines that couldn't be read, and which movements came after each.
//
// An earlier version took nothing from a mistyped movement but its refusal. So the movement can be
// found in its feed long after the line was refused, and after its correction was taken in.
pub type RefusedLines { by_sender: Map<Party, History> = Map() }

data History {
  // Lines are numbered from 1.
  numbers: Map<Text, Int> = Map(),
  // For each id, the number of the last line that had been refused when its latest movement came.
  latest: Map<Text, Int> = Map(),
}

pub fn RefusedLines.new() -> RefusedLines { RefusedLines {} }

pub fn RefusedLines.add(edit self, sender: Party, line: Text) {
  edit numbers = @by_sender.get_or_insert(sender, History {}).numbers
  next = numbers.size + 1
  _ = numbers.get_or_insert(line, next)
}

fn RefusedLines.has(self, sender: Party, line: [u8]) -> Bool {
  @by_sender.get(sender) is some(history) and history.numbers.has(line.utf8_lossy())
}

// An earlier version refused the whole of a line in which reports had run together, and they may
// have been sent again since. So a line that was refused is never cut up.
pub fn RefusedLines.keeps_whole(self, sender: Party, line: [u8]) -> Bool { @has(sender, line) }

// A line that was refused gets no second answer. An earlier version may have refused it in other
// words, or because it didn't know of withdrawals or returns. A recall counts even if it was once
// refused, and so does all that can be salvaged.
pub fn RefusedLines.has_answered(self, sender: Party, line: [u8], report: Report) -> Bool {
  report is :unreadable(_, _) | :warehouse(_, :withdraw(_) | :take_back(_)) and @has(sender, line)
}

// Notes a split or a blend. A mistyped one takes its place at the time that its line was refused.
pub fn RefusedLines.add_movement(edit self, origin: Origin, line: Text? = none) {
  edit history = @by_sender.get(Party.warehouse(origin.warehouse)) else return
  number = if line is some(text) { history.numbers.get(text) } else { none }
  history.latest[origin.id] = number else history.numbers.size
}

// Returns true if a movement of this origin has come since the line was refused.
pub fn RefusedLines.is_corrected(self, origin: Origin, line: Text) -> Bool {
  @by_sender.get(Party.warehouse(origin.warehouse)) is some(history)
    and history.numbers.get(line) is some(number)
    and history.latest.get(origin.id) is some(latest)
    and latest >= number
}
