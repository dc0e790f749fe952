// What warehouses and laboratories tell the worker, one JSON object to a line.
import json { Json }
import ./braces { first_object_size }
import ./salvage

pub type LotName = Text where not it.is_empty(), "can't be empty"
pub type Grams = Int where it >= 1
pub type Loss = Int where it >= 0

// A warehouse or a laboratory has a folder of its name.
pub type PartyName = Text where is_party_name(it), "isn't a name that a folder can have"

fn is_party_name(name: Str) -> Bool {
  1 <= name.size <= 255 and not name.starts_with(".") and name.bytes.all(b => b >= ' ' and b != '/')
}

pub type Role = warehouse | lab
pub data Party { role: Role, name: PartyName }

pub fn Party.warehouse(name: PartyName) -> Party { Party { role: :warehouse, name } }

// Some grams of a lot. `to` names another warehouse that they're sent to.
pub data Part { lot: LotName, grams: Grams, to: PartyName? = none }

// Which lots a split or a blend names, and where they're sent. Holds and requests need no more.
pub data Mixing { from: List<Mention>, into: List<Mention> }
pub data Mention { lot: LotName, to: PartyName? = none }

pub spec fn Mixing.draws_on(self, lot: LotName) -> Bool {
  any part in @from { part.lot == lot }
}

pub spec fn Mixing.makes(self, lot: LotName) -> Bool {
  any part in @into { part.lot == lot }
}

pub data Purchase { id: Text, lot: LotName, grams: Grams }
pub data Split { id: Text, from: Part, into: Parts, loss: Loss = 0 }
pub data Blend { id: Text, from: Parts, into: Part, loss: Loss = 0 }
pub data Request { id: Text, lot: LotName, grams: Grams }
pub data Ack { id: Text, notice: Int }

// Says that none of the coffee of the refused purchases with the id `purchase` is in their lots.
pub data Withdrawal { id: Text, purchase: Text }

// Says that some grams of the latest cleared request with the id `request` are back in stock.
pub data Return { id: Text, request: Text, grams: Grams }

pub type Parts = List<Part> where not it.is_empty(), "can't be empty"

pub type WarehouseReport =
  | purchase(Purchase)
  | split(Split)
  | blend(Blend)
  | ship(Request)
  | ack(Ack)
  | withdraw(Withdrawal)
  | take_back(Return)

// `retest_of` names the failed tests of the same lot that this one overturns, each as LAB/ID.
pub data Pass { id: Text, lot: LotName, retest_of: List<Text> = [] }
pub data Sample { id: Text, lot: LotName }

// A recall is a failed test that also makes suspects of its lot's relatives.
pub type LabReport = passed(Pass) | failed(Sample) | recall(Sample)

pub data Unreadable { line: Text, why: Text }

// A split or a blend in a line that can't be read.
pub data Mistyped { id: Text?, mixing: Mixing, line: Text }

// A failed test with no id. The fingerprint tells a repeat from another test of the same lot.
pub data Unnamed { lot: LotName, fingerprint: Text, is_recall: Bool = false }

// One line of a feed, or what was picked out of one, with its sender.
pub type Report =
  | warehouse(PartyName, WarehouseReport)
  | lab(PartyName, LabReport)
  | unreadable(Party, Unreadable)
  | mistyped(PartyName, Mistyped)
  | unnamed(PartyName, Unnamed)

pub WarehouseReport is Json {
  tag = :member("type")
  take_back as "return"
}

pub LabReport is Json { tag = :member("type") }
pub Sample is Json

fn known_as(each: salvage.Salvaged, has_seen: fn(Report) -> Bool) -> Report {
  if each.alias is some(alias) and has_seen(alias) { alias } else { each.report }
}

pub fn never_seen(_report: Report) -> Bool { false }

pub fn parse(sender: Party, line: [u8], has_seen: fn(Report) -> Bool = never_seen) -> List<Report> {
  [decode(sender, line)] catch e {
    text = line.utf8_lossy()
    [Report.unreadable(sender, Unreadable { line: text, why: "{e}" })]
      + salvage.from_line(sender, line, has_ended: true).map(each => known_as(each, has_seen))
  }
}

fn decode(sender: Party, line: [u8]) -> Report {
  match sender.role {
    :warehouse => :warehouse(sender.name, json.decode<WarehouseReport>(line))
    :lab => :lab(sender.name, json.decode<LabReport>(line))
  }
}

// Reads whole lines, and then a last one that has no line feed yet, if it's a whole object.
pub fn parse_feed(
  sender: Party,
  lines: [u8],
  unfinished: [u8],
  was_refused: fn(Str) -> Bool,
  has_seen: fn(Report) -> Bool,
) -> List<Report> {
  var found = List<Report>()
  for line in lines.split('\n') {
    rest = read_leading(sender, trim(line), was_refused, edit found)
    if not rest.is_empty() {
      found.append(parse_again(sender, rest, was_refused, has_seen))
    }
  }

  last = read_leading(sender, trim(unfinished), was_refused, edit found)
  if first_object_size(last) == last.size {
    found.append(parse_again(sender, last, was_refused, has_seen))
  } else {
    salvaged = salvage.from_line(sender, last, has_ended: false)
    found.append(salvaged.map(each => known_as(each, has_seen)))
  }

  found
}

// In a warehouse's line, a sound report counts whatever follows it, since it may have been booked
// before that was written. Returns what's left to be read as a line.
fn read_leading(
  sender: Party,
  line: [u8],
  was_refused: fn(Str) -> Bool,
  edit found: List<Report>,
) -> [u8] {
  if sender.role is :lab { return line }
  var rest = line
  while first_object_size(rest) is some(size) and size < rest.size {
    _ = decode(sender, rest[..size]) catch _ { break }

    // An earlier version refused such a line whole, and its reports may have been sent again.
    if rest.size == line.size and was_refused(line.utf8_lossy()) { break }
    found.append(parse_again(sender, rest[..size], was_refused, never_seen))
    rest = trim(rest[size..])
  }

  rest
}

// A line that was refused gets no second answer. An earlier version may have refused it in other
// words, or because it didn't know of withdrawals or returns. A recall counts even if it was once
// refused.
fn parse_again(
  sender: Party,
  line: [u8],
  was_refused: fn(Str) -> Bool,
  has_seen: fn(Report) -> Bool,
) -> List<Report> {
  var found = parse(sender, line, has_seen)
  if found[0] is :unreadable(_, _) | :warehouse(_, :withdraw(_) | :take_back(_))
      and was_refused(line.utf8_lossy()) {
    _ = found.remove(0)
  }

  found
}

// Some programs begin a file with a byte-order mark.
pub fn trim(line: [u8]) -> [u8] { (line.strip_prefix("\u{feff}") else line).trim() }
