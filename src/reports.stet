// What warehouses and laboratories tell the worker, one JSON object to a line.
import codec
import json { Json }
import sha256
import ./braces { Span, first_object_size }

pub type LotName = Text where not it.is_empty(), "can't be empty"
pub type Grams = Int where it >= 1
pub type Loss = Int where it >= 0

// A warehouse or a laboratory has a folder of its name.
pub type PartyName = Text where is_party_name(it), "isn't a name that a folder can have"

fn is_party_name(name: Str) -> Bool {
  1 <= name.size <= 255 and not name.starts_with(".") and name.bytes.all(b => b >= ' ' and b != '/')
}

pub type Role = warehouse | lab
pub data Party { role: Role, name: PartyName }

pub fn Party.warehouse(name: PartyName) -> Party { Party { role: :warehouse, name } }

// Some grams of a lot. `to` names another warehouse that they're sent to.
pub data Part { lot: LotName, grams: Grams, to: PartyName? = none }

// Which lots a split or a blend names, and where they're sent. Holds and requests need no more.
pub data Mixing { from: List<Mention>, into: List<Mention> }
pub data Mention { lot: LotName, to: PartyName? = none }

pub spec fn Mixing.draws_on(self, lot: LotName) -> Bool {
  any part in @from { part.lot == lot }
}

pub spec fn Mixing.makes(self, lot: LotName) -> Bool {
  any part in @into { part.lot == lot }
}

pub data Purchase { id: Text, lot: LotName, grams: Grams }
pub data Split { id: Text, from: Part, into: Parts, loss: Loss = 0 }
pub data Blend { id: Text, from: Parts, into: Part, loss: Loss = 0 }
pub data Request { id: Text, lot: LotName, grams: Grams }
pub data Ack { id: Text, notice: Int }

// Says that none of the coffee of the refused purchases with the id `purchase` is in their lots.
pub data Withdrawal { id: Text, purchase: Text }

// Says that some grams of the latest cleared request with the id `request` are back in stock.
pub data Return { id: Text, request: Text, grams: Grams }

pub type Parts = List<Part> where not it.is_empty(), "can't be empty"

pub type WarehouseReport =
  | purchase(Purchase)
  | split(Split)
  | blend(Blend)
  | ship(Request)
  | ack(Ack)
  | withdraw(Withdrawal)
  | take_back(Return)

// `retest_of` names the failed tests of the same lot that this one overturns, each as LAB/ID.
pub data Pass { id: Text, lot: LotName, retest_of: List<Text> = [] }
pub data Sample { id: Text, lot: LotName }

// A recall is a failed test that also makes suspects of its lot's relatives.
pub type LabReport = passed(Pass) | failed(Sample) | recall(Sample)

pub data Unreadable { line: Text, why: Text }

// A split or a blend in a line that can't be read.
pub data Mistyped { id: Text?, mixing: Mixing, line: Text }

// A failed test with no id. The fingerprint tells a repeat from another test of the same lot.
pub data Unnamed { lot: LotName, fingerprint: Text, is_recall: Bool = false }

// One line of a feed, or what was picked out of one, with its sender.
pub type Report =
  | warehouse(PartyName, WarehouseReport)
  | lab(PartyName, LabReport)
  | unreadable(Party, Unreadable)
  | mistyped(PartyName, Mistyped)
  | unnamed(PartyName, Unnamed)

pub WarehouseReport is Json {
  tag = :member("type")
  take_back as "return"
}

pub LabReport is Json { tag = :member("type") }
Sample is Json

pub fn never_seen(_report: Report) -> Bool { false }

pub fn parse(sender: Party, line: [u8], has_seen: fn(Report) -> Bool = never_seen) -> List<Report> {
  [decode(sender, line)] catch e {
    text = line.utf8_lossy()
    [Report.unreadable(sender, Unreadable { line: text, why: "{e}" })]
      + salvage(sender, text, has_seen)
  }
}

// Returns what can be picked out of a line that can't be read.
fn salvage(sender: Party, line: Str, has_seen: fn(Report) -> Bool) -> List<Report> {
  match sender.role {
    :warehouse => {
      movement = mistyped_movement(line) else return []
      [:mistyped(sender.name, movement)]
    }
    :lab => failures_in(sender.name, line, has_ended: true, has_seen)
  }
}

fn failures_in(
  lab: PartyName,
  line: Str,
  has_ended: Bool,
  has_seen: fn(Report) -> Bool,
) -> List<Report> {
  // Results may have run together, or into what a crash left, or be inside something else.
  var picked = List<(Span, FlawedFailure)>()
  braces.each_object(line, (span, object) => {
    if flawed_failure(object) is some(failure) { picked.push((span, failure)) }
  })

  picked.sort_by(((span, _)) => span.start)
  var named = Set<LabReport>()
  if line_as_failure(line) is some(failure) { named.add(failure) }
  named.extend(picked.filter_map(((_, failure)) => failure.named()))
  picked.retain(((_, failure)) => failure.id is none)
  named.map(failure => Report.lab(lab, failure))
    + unnamed_failures(lab, line, picked, has_ended, has_seen)
}

fn line_as_failure(line: Str) -> LabReport? {
  if flawed_failure(line)?.named() is some(failure) { return failure }

  // Whatever its type, a result may be a failure, so it counts as one if it names its lot.
  :failed(try json.try_decode<Sample>(line))
}

// A failure with no id is known by its own text and its line's first object, or the whole line if
// that never closes. If it's read before either has ended, it's known by the text before it.
fn unnamed_failures(
  lab: PartyName,
  line: Str,
  picked: [(Span, FlawedFailure)],
  has_ended: Bool,
  has_seen: fn(Report) -> Bool,
) -> List<Report> {
  size = first_object_size(line)
  var first = sha256.Sha256.new(), preceding = sha256.Sha256.new()
  first.add(line[..size else line.size])

  var found = List<Report>(), objects = Set<Text>()
  for (span, failure) in picked {
    object = line[span.start..span.end]
    if not objects.add(object) { continue }
    preceding.add(line[preceding.size()..span.start])
    early = Report.unnamed(lab, failure.unnamed(preceding.digest_with(object)))
    is_early = (size is none and not has_ended) or has_seen(early)
    found.push(
      if is_early { early } else { :unnamed(lab, failure.unnamed(first.digest_with(object))) }
    )
  }

  found
}

fn parse_any(text: [u8]) -> json.Doc? {
  options = json.Options { allow_duplicates: true, keep_deeper_raw: true }
  json.parse_with(text, options) catch _ { return none }
}

fn mistyped_movement(line: Str) -> Mistyped? {
  // Only NaN and Infinity are forgiven, and `make_strict` would also drop comments and commas.
  _ = try parse_any(line.replace("NaN", "0").replace("Infinity", "0"))
  object = try parse_any(json.make_strict(line, :null))
  if object.at("type").as_text() is not some("split" | "blend") { return none }
  mixing = Mixing { from: mentions_in(object.at("from")), into: mentions_in(object.at("into")) }
  if mixing.from.is_empty() or mixing.into.is_empty() { return none }
  Mistyped { id: name_in(object.at("id")), mixing, line }
}

// Reads a part, or a list of parts.
fn mentions_in(node: json.Node) -> List<Mention> {
  parts = if node.as_list() is some(items) { items.list() } else { [node] }
  parts.filter_map(part => Mention {
    lot: try lot_in(part),
    to: if part.at("to").as_text() is some(name) { PartyName.of(name) } else { none },
  })
}

data FlawedFailure { id: Text?, lot: LotName, is_recall: Bool }

fn FlawedFailure.named(self) -> LabReport? {
  sample = Sample { id: try @id, lot: @lot }
  if @is_recall { :recall(sample) } else { :failed(sample) }
}

fn FlawedFailure.unnamed(self, digest: [u8]) -> Unnamed {
  Unnamed { lot: @lot, fingerprint: codec.hex(digest), is_recall: @is_recall }
}

// Reads an object that says it's a failure or a recall, and forgives what other programs' JSON
// often gets wrong.
fn flawed_failure(text: [u8]) -> FlawedFailure? {
  object = try parse_any(json.make_strict(text, :null))
  kind = try object.at("type").as_text()
  if kind is not "failed" | "recall" { return none }
  lot = try lot_in(object.root())
  FlawedFailure { id: name_in(object.at("id")), lot, is_recall: kind == "recall" }
}

fn lot_in(object: json.Node) -> LotName? { LotName.of(try name_in(object.at("lot"))) }

fn name_in(node: json.Node) -> Text? {
  match node.value() {
    :text(name) | :number(name) => name
    else => none
  }
}

fn decode(sender: Party, line: [u8]) -> Report {
  match sender.role {
    :warehouse => :warehouse(sender.name, json.decode<WarehouseReport>(line))
    :lab => :lab(sender.name, json.decode<LabReport>(line))
  }
}

// Reads whole lines, and then a last one that has no line feed yet, if it's a whole object.
pub fn parse_feed(
  sender: Party,
  lines: [u8],
  unfinished: [u8],
  was_refused: fn(Str) -> Bool,
  has_seen: fn(Report) -> Bool,
) -> List<Report> {
  var found = List<Report>()
  for line in lines.split('\n') {
    rest = read_leading(sender, trim(line), was_refused, edit found)
    if not rest.is_empty() {
      found.append(parse_again(sender, rest, was_refused, has_seen))
    }
  }

  last = read_leading(sender, trim(unfinished), was_refused, edit found)
  if first_object_size(last) == last.size {
    found.append(parse_again(sender, last, was_refused, has_seen))
  } else if sender.role is :lab {
    // The line is only refused once it ends, but its failures can't wait for that.
    found.append(failures_in(sender.name, last.utf8_lossy(), has_ended: false, has_seen))
  }

  found
}

// In a warehouse's line, a sound report counts whatever follows it, since it may have been booked
// before that was written. Returns what's left to be read as a line.
fn read_leading(
  sender: Party,
  line: [u8],
  was_refused: fn(Str) -> Bool,
  edit found: List<Report>,
) -> [u8] {
  if sender.role is :lab { return line }
  var rest = line
  while first_object_size(rest) is some(size) and size < rest.size {
    _ = decode(sender, rest[..size]) catch _ { break }

    // An earlier version refused such a line whole, and its reports may have been sent again.
    if rest.size == line.size and was_refused(line.utf8_lossy()) { break }
    found.append(parse_again(sender, rest[..size], was_refused, never_seen))
    rest = trim(rest[size..])
  }

  rest
}

// A line that was refused gets no second answer. An earlier version may have refused it in other
// words, or because it didn't know of withdrawals or returns. A recall counts even if it was once
// refused.
fn parse_again(
  sender: Party,
  line: [u8],
  was_refused: fn(Str) -> Bool,
  has_seen: fn(Report) -> Bool,
) -> List<Report> {
  var found = parse(sender, line, has_seen)
  if found[0] is :unreadable(_, _) | :warehouse(_, :withdraw(_) | :take_back(_))
      and was_refused(line.utf8_lossy()) {
    _ = found.remove(0)
  }

  found
}

// Some programs begin a file with a byte-order mark.
pub fn trim(line: [u8]) -> [u8] { (line.strip_prefix("\u{feff}") else line).trim() }
