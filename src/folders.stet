// Each party's folder, with the reports that it writes and the notices that it's sent.
//
// Other people write in these folders, so no link in them is followed. Calls on them are made off
// this thread, so that one stuck disk holds up only the party that it belongs to.
import cores
import io
import ./feeds
import ./reports { Party, PartyName, Role }

// How much of a feed is read at a time, unless one line is longer.
const piece_bytes = 256 * 1024

// A feed is known by at least this much of its end, since its last lines may be a trailer that's
// always the same.
const min_known_bytes = 4096

fn group(role: Role) -> Str {
  match role {
    :warehouse => "warehouses"
    :lab => "labs"
  }
}

fn folder_of(party: Party) -> Text { "{group(party.role)}/{party.name}" }

pub fn create(top: Path) {
  folder = io.Folder.open_or_create(top)
  for role in Role.all { folder.make_folders(group(role)) }
}

pub fn parties(top: Path) -> List<Party> {
  folder = io.Folder.open_to_read(top)
  Role.all.flat_map(role => {
    folder.list_names(group(role)).filter_map(name => Party { role, name: try PartyName.of(name) })
  })
}

// How far a feed has been read, which is to the end of its last whole line that isn't blank.
pub type Position {
  at: Size = 0,
  // What came just before that place, including all of that line, and what came after it. These
  // tell a file that has grown from one that was written again.
  behind: List<u8> = [],
  ahead: List<u8> = [],
  // The file as it was when it was last read to its end.
  finished: io.Stat? = none,
  identity: io.Stat? = none,
}

pub fn Position.start() -> Position { Position {} }

// `unfinished` follows the last line feed, and its writer may still be adding to it.
pub data Piece {
  lines: List<u8> = [],
  unfinished: List<u8> = [],
  is_last: Bool = true,
  next: Position,
}

// A feed that was replaced, cut or overwritten is read again from its top.
pub fn read_reports(top: Path, party: Party, position: Position) -> Piece {
  cores.without_blocking(
    () => read_piece(io.Folder.open_to_read(top), "{folder_of(party)}/reports.jsonl", position)
  )
}

fn read_piece(folder: io.Folder, name: Str, position: Position) -> Piece {
  file = folder.open(name) catch io.Error { reason: :missing | :not_folder, .. } {
    return Piece { next: Position.start() }
  }

  stat = file.stat()
  piece = if position.finished == stat {
    Piece { next: position }
  } else {
    position.read_on(file, stat)
  }

  // This comes second, since the feed may be overwritten as it's read. It's needed even if the
  // file's size and time are the same, since an overwrite can keep both.
  if position.is_in(file, stat) { piece } else { Position.start().read_on(file, stat) }
}

fn Position.read_on(self, file: io.File, stat: io.Stat) -> Piece {
  var bytes = List<u8>(), is_last = false
  var start = 0, end = 0, searched = 0
  while not is_last and (bytes.size < piece_bytes or end == 0) {
    is_last = not file.read_more(@at + bytes.size, edit bytes)
    if last_report(bytes[searched..]) is some((from, to)) {
      (start, end) = (searched + from, searched + to)
    }

    searched += (bytes[searched..].find_last('\n') else -1) + 1
  }

  unfinished = if is_last { copy bytes[searched..] } else { [] }
  ahead = bytes.split_off(end)
  known = if end == 0 { @behind.size } else { max(end - start, min_known_bytes) }
  next = Position {
    at: @at + end,
    behind: copy (@behind + bytes).last_items(known),
    ahead,
    finished: if is_last { stat } else { none },
    identity: stat,
  }

  Piece { lines: bytes, unfinished, is_last, next }
}

// Returns where the last whole line that isn't blank begins and ends.
fn last_report(bytes: [u8]) -> (Int, Int)? {
  var end = 1 + try bytes.find_last('\n')
  while end > 0 {
    start = (bytes[..end - 1].find_last('\n') else -1) + 1
    if not feeds.trim(bytes[start..end]).is_empty() { return (start, end) }
    end = start
  }

  none
}

fn Position.is_in(self, file: io.File, stat: io.Stat) -> Bool {
  identity = @identity else return true
  identity.is_same_file(stat)
    and file.read_exact(@at - @behind.size, @behind.size) == @behind
    and file.read_exact(@at, @ahead.size) == @ahead
}

// The notices are on the disk when this returns. It fails at once if someone has locked the file.
pub fn add_notices(top: Path, party: Party, lines: Str) {
  claim if succeeds { io.Appender.sync returned _ }
  claim if succeeds {
    after io.Appender.add returned _ { io.Appender.sync returned _ }
  }

  cores.without_blocking(() => {
    folder = io.Folder.open_to_edit(top)
    folder.make_folders(folder_of(party))
    var file = folder.open_appender("{folder_of(party)}/notices.jsonl", wait: 0s, append_only: true)

    // A crash may have left half a line, which the party may already have read.
    if file.size > 0 and file.file.read_exact(file.size - 1, 1) != "\n".bytes { file.add("\n") }
    file.add(lines)
    file.sync()
  })
}
