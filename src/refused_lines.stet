// The lines that couldn't be read, and which movements came after each.
//
// An earlier version took nothing from a mistyped movement but its refusal. So the movement can be
// found in its feed long after the line was refused, and after its correction was taken in.
import ./parking { Origin }
import ./reports { Party }

pub type RefusedLines { by_sender: Map<Party, History> = Map() }

data History {
  // Lines are numbered from 1.
  numbers: Map<Text, Int> = Map(),
  // For each id, the number of the last line that had been refused when its latest movement came.
  latest: Map<Text, Int> = Map(),
}

pub fn RefusedLines.new() -> RefusedLines { RefusedLines {} }

pub fn RefusedLines.add(edit self, sender: Party, line: Text) {
  edit numbers = @by_sender.get_or_insert(sender, History {}).numbers
  next = numbers.size + 1
  _ = numbers.get_or_insert(line, next)
}

pub fn RefusedLines.has(self, sender: Party, line: Str) -> Bool {
  @by_sender.get(sender) is some(history) and history.numbers.has(line)
}

// Notes a split or a blend. A mistyped one takes its place at the time that its line was refused.
pub fn RefusedLines.add_movement(edit self, origin: Origin, line: Text? = none) {
  edit history = @by_sender.get(Party.warehouse(origin.warehouse)) else return
  number = if line is some(text) { history.numbers.get(text) } else { none }
  history.latest[origin.id] = number else history.numbers.size
}

// Returns true if a movement of this origin has come since the line was refused.
pub fn RefusedLines.is_corrected(self, origin: Origin, line: Text) -> Bool {
  @by_sender.get(Party.warehouse(origin.warehouse)) is some(history)
    and history.numbers.get(line) is some(number)
    and history.latest.get(origin.id) is some(latest)
    and latest >= number
}
