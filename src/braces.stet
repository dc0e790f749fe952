// Finds objects in a line by their braces, so the line needn't be sound JSON.

// Returns none unless the text begins with a brace that has been closed.
pub fn first_object_size(text: [u8]) -> Int? {
  if not text.starts_with("\{") { return none }
  var depth = 0, is_quoted = false, is_escaped = false
  for at, byte in text {
    match byte {
      _ if is_escaped => is_escaped = false
      '\\' => is_escaped = true
      '"' => is_quoted = not is_quoted
      '{' if not is_quoted => depth += 1
      '}' if not is_quoted => depth -= 1
      else => {}
    }

    if depth == 0 { return at + 1 }
  }

  none
}

pub data Span { start: Int, end: Int }

// The objects that have begun, innermost last, and their text so far.
data Nest { open: List<Opening> = [], text: List<u8> = [] }
data Opening { in_line: Int, in_text: Int }

// Passes on each object, wherever it begins, with the objects inside it emptied. So a flaw in those
// doesn't hide it, and a deep line takes no longer than a flat one.
pub fn each_object(line: [u8], found: fn(Span, [u8])) {
  // After half a line there's no telling what's quoted, so both guesses are followed. Each quote
  // swaps them, and the first is the one by which braces count.
  var nest = Nest {}, other = Nest {}, is_escaped = false
  var last_opened: Int? = none
  for at, byte in line {
    if byte == '{' {
      nest.open.push(Opening { in_line: at, in_text: nest.text.size })
      last_opened = at
    }

    nest.text.push(byte)
    other.text.push(byte)
    if byte == '"' and not is_escaped { swap(edit nest, edit other) }
    if byte == '}' {
      closed = if is_escaped { none } else { nest.open.pop() }
      if closed is some(Opening { in_line, in_text }) {
        found(Span { start: in_line, end: at + 1 }, nest.text[in_text..])
        nest.text.truncate(in_text + 1)
        nest.text.push('}')
      }

      // A quote in a comment makes both guesses wrong.
      if last_opened.take() is some(start) and closed?.in_line != start {
        found(Span { start, end: at + 1 }, line[start..=at])
      }
    }

    is_escaped = byte == '\\' and not is_escaped
  }
}
