// Picks what still has to count out of a line that can't be read: a warehouse's mistyped movement,
// or a laboratory's failures.
import codec
import json
import sha256
import ./braces { Span, first_object_size }
import ./reports {
  LabReport, LotName, Mention, Mistyped, Mixing, Party, PartyName, Report, Sample, Unnamed,
}

// `alias` is the report that the same failure gave if it was read before its line had ended.
pub data Salvaged { report: Report, alias: Report? = none }

// A line is only refused once it has ended, but its failures can't wait for that.
pub fn from_line(sender: Party, line: [u8], has_ended: Bool) -> List<Salvaged> {
  match sender.role {
    :warehouse if has_ended and mistyped_movement(line.utf8_lossy()) is some(movement) => [
      Salvaged { report: :mistyped(sender.name, movement) },
    ]
    :warehouse => []
    :lab => all_failures(sender.name, line.utf8_lossy(), has_ended)
  }
}

fn mistyped_movement(line: Str) -> Mistyped? {
  // Only NaN and Infinity are forgiven, and `make_strict` would also drop comments and commas.
  _ = try parse_any(line.replace("NaN", "0").replace("Infinity", "0"))
  object = try parse_any(json.make_strict(line, :null))
  if object.at("type").as_text() is not some("split" | "blend") { return none }
  mixing = Mixing { from: mentions_in(object.at("from")), into: mentions_in(object.at("into")) }
  if mixing.from.is_empty() or mixing.into.is_empty() { return none }
  Mistyped { id: name_in(object.at("id")), mixing, line }
}

// Reads a part, or a list of parts.
fn mentions_in(node: json.Node) -> List<Mention> {
  parts = if node.as_list() is some(items) { items.list() } else { [node] }
  parts.filter_map(part => Mention {
    lot: try lot_in(part),
    to: if part.at("to").as_text() is some(name) { PartyName.of(name) } else { none },
  })
}

// Those with an id come first.
fn all_failures(lab: PartyName, line: Str, has_ended: Bool) -> List<Salvaged> {
  // Results may have run together, or into what a crash left, or be inside something else.
  var objects = List<(Span, FailureObject)>()
  braces.each_object(line, (span, text) => {
    if FailureObject.parse(text) is some(object) { objects.push((span, object)) }
  })

  objects.sort_by(((span, _)) => span.start)
  var named = Set<LabReport>()
  if (FailureObject.parse(line)?.named() else presumed_failure(line)) is some(whole_line) {
    named.add(whole_line)
  }

  named.extend(objects.filter_map(((_, object)) => object.named()))
  objects.retain(((_, object)) => object.id is none)
  named.map(failure => Salvaged { report: :lab(lab, failure) })
    + with_fingerprints(lab, line, objects, has_ended)
}

// Whatever its type, a result may be a failure, so it counts as one if it names its lot.
fn presumed_failure(line: Str) -> LabReport? { :failed(try json.try_decode<Sample>(line)) }

// A failure with no id is known by its own text and its line's first object, or the whole line if
// that never closes. If it's read before either has ended, it's known by the text before it.
fn with_fingerprints(
  lab: PartyName,
  line: Str,
  objects: [(Span, FailureObject)],
  has_ended: Bool,
) -> List<Salvaged> {
  size = first_object_size(line)
  var first = sha256.Sha256.new(), preceding = sha256.Sha256.new()
  first.add(line[..size else line.size])

  var found = List<Salvaged>(), texts = Set<Text>()
  for (span, object) in objects {
    text = line[span.start..span.end]
    if not texts.add(text) { continue }
    preceding.add(line[preceding.size()..span.start])
    early = Report.unnamed(lab, object.unnamed(preceding.digest_with(text)))
    if size is none and not has_ended {
      found.push(Salvaged { report: early })
    } else {
      report = Report.unnamed(lab, object.unnamed(first.digest_with(text)))
      found.push(Salvaged { report, alias: early })
    }
  }

  found
}

// One object whose type is `failed` or `recall`.
data FailureObject { id: Text?, lot: LotName, is_recall: Bool }

// Forgives what other programs' JSON often gets wrong.
fn FailureObject.parse(text: [u8]) -> FailureObject? {
  object = try parse_any(json.make_strict(text, :null))
  kind = try object.at("type").as_text()
  if kind is not "failed" | "recall" { return none }
  lot = try lot_in(object.root())
  FailureObject { id: name_in(object.at("id")), lot, is_recall: kind == "recall" }
}

fn FailureObject.named(self) -> LabReport? {
  sample = Sample { id: try @id, lot: @lot }
  if @is_recall { :recall(sample) } else { :failed(sample) }
}

fn FailureObject.unnamed(self, digest: [u8]) -> Unnamed {
  Unnamed { lot: @lot, fingerprint: codec.hex(digest), is_recall: @is_recall }
}

fn parse_any(text: [u8]) -> json.Doc? {
  options = json.Options { allow_duplicates: true, keep_deeper_raw: true }
  json.parse_with(text, options) catch _ { return none }
}

fn lot_in(object: json.Node) -> LotName? { LotName.of(try name_in(object.at("lot"))) }

fn name_in(node: json.Node) -> Text? {
  match node.value() {
    :text(name) | :number(name) => name
    else => none
  }
}
