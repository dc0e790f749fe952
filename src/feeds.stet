// Cuts what a party has written into lines, and gathers the reports in each.
//
// A line may be read many times: as it grows, and at every start. What it gives then depends on
// what the desk has already made of it.
import ./braces { first_object_size }
import ./desk { Desk }
import ./reports { Party, Report }
import ./salvage

// Reads whole lines, and then a last one that has no line feed yet.
pub fn reports_in(state: Desk, sender: Party, lines: [u8], unfinished: [u8]) -> List<Report> {
  var found = List<Report>()
  for line in lines.split('\n') {
    for part in parts_of(state, sender, trim(line)) {
      read_part(state, sender, part, has_ended: true, edit found)
    }
  }

  // A whole object doesn't have to wait for its line feed.
  for part in parts_of(state, sender, trim(unfinished)) {
    read_part(state, sender, part, has_ended: first_object_size(part) == part.size, edit found)
  }

  found
}

fn parts_of(state: Desk, sender: Party, line: [u8]) -> List<[u8]> {
  parts = cut(sender, line)
  is_cut = parts.first() is some(first) and first.size < line.size
  if is_cut and state.refused_lines.keeps_whole(sender, line) { [line] } else { parts }
}

// In a warehouse's line, a sound report counts whatever follows it, since it may have been booked
// before that was written. So it's cut off, and the rest is read as the next line.
fn cut(sender: Party, line: [u8]) -> List<[u8]> {
  var parts = List<[u8]>(), rest = line
  while sender.role is :warehouse
      and first_object_size(rest) is some(size)
      and size < rest.size
      and reports.is_sound(sender, rest[..size]) {
    parts.push(rest[..size])
    rest = trim(rest[size..])
  }

  if not rest.is_empty() { parts.push(rest) }
  parts
}

// Adds the part's report. If it can't be read, that's its refusal, and what's salvaged follows.
fn read_part(state: Desk, sender: Party, part: [u8], has_ended: Bool, edit found: List<Report>) {
  if has_ended {
    report = reports.from_line(sender, part)
    is_flawed = report is :unreadable(_, _)
    if not state.refused_lines.has_answered(sender, part, report) { found.push(report) }
    if not is_flawed { return }
  }

  for each in take salvage.from_line(sender, part, has_ended) {
    found.push(
      if each.alias is some(alias) and state.has_seen(alias) { alias } else { each.report }
    )
  }
}

// Some programs begin a file with a byte-order mark.
pub fn trim(line: [u8]) -> [u8] { (line.strip_prefix("\u{feff}") else line).trim() }
