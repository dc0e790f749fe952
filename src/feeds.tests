pub const huila = Party { role: :warehouse, name: "huila" }
pub const cenicafe = Party { role: :lab, name: "cenicafe" }

// Returns what a line gives the first time that it's read, if it isn't cut up.
pub fn reports_of(sender: Party, line: [u8]) -> List<Report> {
  var found = List<Report>()
  read_part(Desk.new(), sender, line, has_ended: true, edit found)
  found
}

pub fn is_unreadable(sender: Party, line: Str) -> Bool {
  reports_of(sender, line) is [:unreadable(_, _)]
}

pub fn read_feed(sender: Party, lines: [u8], unfinished: [u8]) -> List<Report> {
  reports_in(Desk.new(), sender, lines, unfinished)
}

test "any line gives some report" (sender: Party, line: List<u8>) {
  expect not reports_of(sender, line).is_empty()
}

test "a last line is read without its line feed, but not before it's whole" {
  line = `{"type":"failed","id":"1","lot":"A"}`
  expect read_feed(cenicafe, "", line) == reports_of(cenicafe, line)
  expect read_feed(cenicafe, "", line[..each(0..line.size)]) == []
  expect read_feed(cenicafe, "\u{feff}{line}\r\n\r\n", "") == reports_of(cenicafe, line)
}

test "what follows a warehouse's sound report is a line of its own, but not a laboratory's" {
  bought = `{"type":"purchase","id":"1","lot":"A","grams":1}`
  mistyped = `{"type":"blend","id":"1","from":[{"lot":"A"}],"into":{"lot":"B"}}`
  expect read_feed(huila, bought + mistyped + "\n", "")
    == reports_of(huila, bought) + reports_of(huila, mistyped)
  expect read_feed(cenicafe, `{"type":"passed","id":"1","lot":"A"}`.repeat(2) + "\n", "")
    is [:unreadable(_, _)]
}
