import random
import ./feeds { reports_of }
import ./views
import ./lines {
  ack, blend, failed, passed, purchase, recall, send_back, ship, split, transfer, withdraw,
}

fn party(name: PartyName) -> Party {
  Party { role: if name == "lab" { :lab } else { :warehouse }, name }
}

fn Desk.hear(edit self, sender: PartyName, lines: [Text]) {
  for line in lines { @hear_feed(sender, "{line}\n") }
}

// Reads a feed from its top, as the worker does.
fn Desk.hear_feed(edit self, sender: PartyName, feed: Str) {
  end = (feed.find_last('\n') else -1) + 1
  found = feeds.reports_in(self, party(sender), feed[..end], feed[end..])
  for report in found { @receive(report) }
}

// Sends the party's mail, and returns it in brief.
fn Desk.mail(edit self, to: PartyName) -> List<Text> {
  due = @due(party(to), 0)
  @mark_sent(party(to), due.map(each => each.number))
  due.map(each => match each.message {
    :hold(hold) => "hold {hold.lot}: {holds.describe(hold.failed)}, {hold.shipped} g shipped"
    :lift(lift) => "lift {lift.lot}"
    :cleared(cleared) => "cleared {cleared.id}"
    :denied(denied) => "denied {denied.id}: {denied.why}"
    :refused(refused) => "refused {refused.id else "a line"}: {refused.why}"
  })
}

// Has huila ask to ship, and returns "cleared", or why not.
fn Desk.ask(edit self, lot: Str, grams: Int) -> Text {
  count = @post.bags.get(party("huila"))?.count else 0
  @hear("huila", [ship("s{count}", lot, grams)])
  match @post.bags[party("huila")].pending[count + 1] {
    :cleared(_) => "cleared"
    :denied(denied) => denied.why
    else => "no answer"
  }
}

test "a late failure reaches each warehouse that has or shipped some, and no other" {
  var desk = Desk.new()
  desk.hear("lab", [passed("A"), passed("B")])
  desk.hear("huila", [purchase("A", 10), transfer("A", "A1", 10, "armenia")])
  desk.hear("cauca", [purchase("B", 10)])
  desk.hear("armenia", [
    blend([("A1", 10), ("B", 5)], "C", 14, loss: 1),
    transfer("C", "D", 4, "port"),
  ])
  desk.hear("port", [ship("s1", "D", 4)])
  expect desk.mail("port") == ["cleared s1"]

  desk.hear("lab", [failed("9", "A")])
  expect desk.mail("armenia") == ["hold C: lab/9 on A, 0 g shipped"]
  expect desk.mail("port") == ["hold D: lab/9 on A, 4 g shipped"]
  expect desk.mail("huila") == [] and desk.mail("cauca") == []
}

test "a lift is sent only once no hold is left" {
  var desk = Desk.new()
  desk.hear("huila", [purchase("A", 1), purchase("B", 1), blend([("A", 1), ("B", 1)], "C", 2)])
  desk.hear("lab", [failed("1", "A"), failed("2", "B"), passed("A", ["lab/1"])])
  desk.hear("huila", [ship("s1", "C", 2)])
  expect desk.mail("huila") == ["hold C: lab/2 on B, 0 g shipped", "denied s1: held by lab/2 on B"]

  desk.hear("lab", [passed("B", ["lab/2"])])
  desk.hear("huila", [ship("s2", "C", 2)])
  expect desk.mail("huila") == ["lift C", "cleared s2"]
}

test "a clearance that hasn't been sent waits while its lot is held" {
  var desk = Desk.new()
  desk.hear("lab", [passed("C")])
  desk.hear("huila", [purchase("C", 5), ship("9", "C", 5)])
  desk.hear("lab", [failed("1", "C")])
  expect desk.due(party("huila"), 0).map(due => due.number) == [2]
  desk.hear("lab", [passed("C", ["lab/1"])])
  expect desk.due(party("huila"), 0).map(due => due.number) == [3, 1]
}

test "a repeated report counts once" {
  var desk = Desk.new()
  desk.hear("lab", [passed("A")])
  for _ in 0..2 { desk.hear("huila", [purchase("A", 10), ship("s1", "A", 4)]) }
  expect desk.mail("huila") == ["cleared s1"] and desk.ledger.stock.shipped == 4
}

test "each refusal and denial says why, to whoever sent the report" {
  var desk = Desk.new()
  desk.hear("cauca", [blend([("A", 11)], "B", 11), ship("s1", "B", 1)])
  desk.hear("huila", [purchase("A", 10), blend([("A", 1)], "C", 2), ship("s2", "A", 1), ack(7)])
  desk.hear("lab", [passed("A")])
  desk.hear("huila", [ship("s3", "A", 11), purchase("A", 3), blend([("A", 1)], "A", 1)])

  expect desk.mail("cauca") == [
    "denied s1: it, or one of its sources, hasn't been reported",
    "refused B: there isn't that much left of A",
  ]
  expect desk.mail("huila") == [
    "refused C: the grams that went in aren't those that came out plus the loss",
    "denied s2: no passed test yet for A",
    "refused ack7: there has been no notice 7",
    "denied s3: only 10 g are left",
    "refused A: there's already a lot A",
    "refused A: it names a lot twice",
  ]
}

const unreported = "it, or one of its sources, hasn't been reported"

test "a lot that has shipped is denied after a top-up, until that's bought and has passed" {
  var desk = Desk.new()
  desk.hear("lab", [passed("C")])
  desk.hear("huila", [purchase("C", 70000)])
  expect desk.ask("C", 1000) == "cleared"

  desk.hear("huila", [blend([("C", 69000), ("X", 30000)], "C", 99000)])
  expect desk.ask("C", 1000) == unreported
  desk.hear("huila", [purchase("X", 30000)])
  expect desk.ask("C", 1000) == "no passed test yet for X"
  desk.hear("lab", [passed("X")])
  expect desk.ask("C", 1000) == "cleared"
}

test "a refused blend reaches what's made from its lot, earlier or later, and no sister lot" {
  var desk = Desk.new()
  desk.hear("lab", [passed("C")])
  desk.hear("huila", [purchase("C", 10), purchase("U", 1), split("1", "C", [("S1", 5), ("S2", 5)])])
  if each(false, true) {
    expect desk.ask("S1", 1) == "cleared" and desk.ask("S2", 1) == "cleared"
  }

  topped = each("C", "S1")
  desk.hear("huila", [blend([("U", 1)], topped, 1), split("2", "S1", [("T", 1)])])
  untested = "no passed test yet for U"
  expect desk.ask("S1", 1) == untested and desk.ask("T", 1) == untested
  expect desk.ask("S2", 1) == if topped == "C" { untested } else { "cleared" }
}

test "only the same warehouse and id correct a refused blend, and holds still follow it" {
  var desk = Desk.new()
  desk.hear("lab", [passed("A")])
  desk.hear("huila", [purchase("A", 1000), blend([("Ax", 1000)], "M", 900, id: "7")])

  (sender, id) = each(("huila", "7"), ("huila", "8"), ("cauca", "7"))
  desk.hear(sender, [blend([("A", 1000)], "M", 900, loss: 100, id: id)])
  expect desk.ledger.stock.grams.get("M") == 900
  expect desk.ask("M", 900) == if sender == "huila" and id == "7" { "cleared" } else { unreported }

  desk.hear("lab", [failed("1", "Ax")])
  expect desk.ask("M", 900) == "held by lab/1 on Ax"
}

test "a parked blend that's refused in the end counts, unless a later report has its id" {
  var desk = Desk.new()
  desk.hear("lab", [passed("A"), passed("C")])
  desk.hear("huila", [purchase("A", 5), purchase("C", 5), blend([("U", 5)], "M", 5, id: "7")])
  is_corrected = each(false, true)
  if is_corrected { desk.hear("huila", [blend([("X", 5)], "C", 5, id: "7")]) }

  desk.hear("huila", [purchase("U", 4), blend([("A", 5)], "M", 5, id: "8")])
  expect desk.ask("M", 1) == if is_corrected { "cleared" } else { "no passed test yet for U" }
  expect desk.ask("C", 1) == if is_corrected { unreported } else { "cleared" }
}

test "a used-up lot that's refilled can't ship, and its keepers get its holds" {
  var desk = Desk.new()
  desk.hear("lab", [passed("S"), passed("U")])
  desk.hear("huila", [purchase("S", 5), transfer("S", "T", 5, "cauca"), purchase("U", 5)])
  desk.hear("huila", [transfer("U", "S", 5, "port")])
  expect desk.ask("S", 1) == "only 0 g are left"
  _ = desk.mail("huila")

  desk.hear("lab", [failed("1", "U")])
  expect desk.mail("huila") == ["U", "S", "T"].map(lot => "hold {lot}: lab/1 on U, 0 g shipped")
  expect desk.mail("port") == ["hold S: lab/1 on U, 0 g shipped"]
  expect desk.ask("S", 1) == "held by lab/1 on U"
}

test "a lot that's topped up gets its holds after the books have used it up" {
  var desk = Desk.new()
  desk.hear("huila", [purchase("C", 7), purchase("U", 3)])
  desk.hear("cauca", [each(blend([("U", 3)], "C", 3), purchase("C", 3))])
  desk.hear("huila", [blend([("C", 7)], "D", 7)])
  _ = desk.mail("cauca")

  desk.hear("lab", [failed("1", "C")])
  expect desk.mail("cauca") == ["hold C: lab/1 on C, 0 g shipped"]
}

test "a withdrawal ends all of its purchases, but none that comes later, and no hold" {
  var desk = Desk.new()
  desk.hear("lab", [passed("A"), passed("B")])
  desk.hear("huila", [purchase("A", 9), purchase("B", 9)])
  desk.hear("cauca", [purchase("A", 1, id: "1"), purchase("A", 2, id: "2")])
  desk.hear("cauca", [purchase("B", 3, id: "1"), purchase("B", 4, id: "1")])
  expect views.status(desk)[1..]
    == ["1 of A", "2 of A", "1 of B", "1 of B"].map(words => "refused purchase: cauca/{words}")

  desk.hear("cauca", [withdraw("3", "1")])
  expect desk.ask("A", 1) == unreported and desk.ask("B", 1) == "cleared"

  // The first withdrawal is repeated, which does nothing.
  desk.hear("cauca", [purchase("B", 5, id: "1"), withdraw("3", "1"), withdraw("4", "2")])
  expect desk.ask("A", 1) == "cleared" and desk.ask("B", 1) == unreported

  desk.hear("lab", [failed("1", "B")])
  _ = desk.mail("cauca")
  desk.hear("cauca", [withdraw("5", "1"), withdraw("6", "1")])
  expect desk.mail("cauca")
    == ["hold B: lab/1 on B, 0 g shipped", "refused 6: there is no refused purchase 1"]
}

// Reads a laboratory's feed as it stands after each byte of the line is written.
fn Desk.hear_slowly(edit self, line: Str) {
  for size in 0..=line.size { @hear_feed("lab", line[..size]) }
  @hear("lab", [line])
}

fn Desk.tests_holding(self, lot: LotName) -> List<Text> {
  @ledger.holds.on(lot).map(failure => failure.test)
}

test "whatever a failure has for an id, and whatever is around it, it holds its lot once" {
  set_time_limit(120s)
  (id, name) = each(
    ("", "lab/?1"),
    (`"id":null,`, "lab/?1"),
    (`"id":NaN,`, "lab/?1"),
    (`"id":["7"],`, "lab/?1"),
    (`"id":7,`, "lab/7"),
  )
  lot = each(`"12"`, "12")
  (kind, word) = each((`{"type":"failed",`, "failed"), (`{"type":"recall",`, "recalled"))
  failure = kind + id + `"lot":` + lot + each("}", `,"ppb":NaN,}`)
  other = `{"type":"passed","id":"6","lot":"B"}`
  line = each("", other, other[..9]) + failure + each("", other, other[..9])

  var desk = Desk.new()
  if each(false, true) { desk.hear_slowly(line) }
  desk.hear("lab", [line])
  expect desk.tests_holding("12") == [name]
  expect views.status(desk)[1..] == ["{word}: {name} on 12, which isn't on the books"]
}

fn any_of(edit rng: random.Rng, choices: [Str]) -> Text { choices[rng.below(choices.size)] }

// Makes up a value in which braces, quotes and backslashes are common.
fn any_value(edit rng: random.Rng, depth: Int) -> Text {
  match rng.below(if depth == 0 { 2 } else { 5 }) {
    0 => any_of(edit rng, ["12", "NaN", `{}`])
    1 => `"` + List.filled_by(3, _ => any_of(edit rng, [`{`, `}`, `\"`, `\\`, "x"])).join("") + `"`
    2 => "[{any_value(edit rng, depth - 1)},{any_value(edit rng, depth - 1)}]"
    else => `{"ota":` + any_value(edit rng, depth - 1) + "}"
  }
}

// Makes up a whole pass, what a crash leaves of one, or stray marks.
fn any_debris(edit rng: random.Rng) -> Text {
  other = `{"type":"passed","id":"6","n":` + any_value(edit rng, 2) + `,"lot":"B"}`
  match rng.below(4) {
    0 => ""
    1 => other
    2 => other[..rng.below(other.size)]
    else => any_of(edit rng, [",", "[", `{`, "}", `"`, `\`, "//", "/*", "\u{0}"])
  }
}

test "each whole failure holds its lot once, whatever is in it or around it, as its line grows" (
  seed: u64,
) {
  set_time_limit(120s)
  var rng = random.new(seed), desk = Desk.new(), line = any_debris(edit rng)
  var written = List<(LotName, Text, Int)>(), unnamed = 0
  for n in 0..3 {
    has_id = rng.below(3) > 0
    if not has_id { unnamed += 1 }
    line.add(`{"type":"` + any_of(edit rng, ["failed", "recall"]) + `",`)
    if has_id { line.add(`"id":"` + "{n}" + `",`) }
    line.add("\"n\":{any_value(edit rng, 3)},\"lot\":\"L{n}\"\}")
    written.push(("L{n}", if has_id { "lab/{n}" } else { "lab/?{unnamed}" }, line.size))
    line.add(any_debris(edit rng))
  }

  var size = 0
  while size <= line.size {
    size += 1 + rng.below(line.size)
    desk.hear_feed("lab", (line + "\n").first_bytes(size))
    for (lot, test, end) in written {
      expect desk.tests_holding(lot) == if end <= size { [test] } else { [] }
    }
  }

  expect desk.tests_holding("B") == []
}

test "however a warehouse's bytes arrive, each report is booked or refused, and never both" (
  seed: u64,
) {
  set_time_limit(120s)
  var rng = random.new(seed), feed = "", sound = List<LotName>(), flawed = List<Text>()
  for n in 0..4 {
    for part in 0..rng.below(4) {
      sound.push("L{n}-{part}")
      feed.add(purchase("L{n}-{part}", 1) + any_of(edit rng, ["", " ", "\r", "\u{feff}"]))
    }

    // After a flaw, the rest of the line is refused.
    if rng.below(2) == 0 {
      rest = any_of(edit rng, [",", `{"type":"ret`, purchase("X", 0)]) + purchase("X{n}", 1)
      flawed.push(rest)
      feed.add(rest)
    }

    feed.add("\n")
  }

  var desk = Desk.new(), size = 0
  stride = [3, 60, 2000][rng.below(3)]
  while size < feed.size {
    size += 1 + rng.below(stride)
    desk.hear_feed("huila", feed.first_bytes(size))
  }

  refused = desk.due(party("huila"), 0).filter_map(due => match due.message {
    :refused(refusal) => refusal.line
    else => none
  })

  booked = desk.ledger.stock.grams.keys()
  expect not refused.any(line => booked.any(lot => line.contains(lot)))
  expect booked == sound and refused.filter(line => line != purchase("X", 0)) == flawed
}

test "a failure counts inside an object that's taken for a failure too" {
  var desk = Desk.new()
  outer = each(`{"type":"failed","id":7,"lot":"A",`, `{"type":"batch","id":"7","lot":"A",`)
  desk.hear("lab", [outer + `"results":[{"type":"failed","id":"8","lot":"B","n":{}}]}`])
  expect desk.tests_holding("A") == ["lab/7"] and desk.tests_holding("B") == ["lab/8"]
}

test "a lot that was retested is held again by any other line that says it failed" {
  failure = `{"type":"failed","lot":"C"}`
  lines: List<Text> = [
    failure,
    `{"type":"failed","id":"?1","lot":"C"}`,
    `{"type":"failed", "lot":"C"}`,
    `{"type":"failed","lot":"C","ppb":{"mold":9}}`,
    `{"result":` + failure + `,"day":1}`,
    `{"result":` + failure + `,"day":2}`,
    `{"type":"pas` + failure,
  ]

  // The second line names its test as the worker does, so after another it's the same test.
  (first, second) = (each(0..lines.size), each(0..lines.size))
  var desk = Desk.new()
  desk.hear("lab", [lines[first]])
  desk.hear("lab", [passed("C", ["lab/?1"]), lines[second]])
  expect desk.tests_holding("C") == if first == second or second == 1 { [] } else { ["lab/?2"] }
}

test "each laboratory's failures with no id are numbered in order, and hide none that has an id" {
  var desk = Desk.new()
  for report in reports_of(Party { role: :lab, name: "other" }, `{"type":"failed","lot":"A"}`) {
    desk.receive(report)
  }

  desk.hear("lab", [
    `{"type":"failed","lot":"A","also":[{"type":"failed","id":"7","lot":"B"}]}`,
    `{"type":"passed","lot":"C"}`,
    `{"type":"failed","lot":"B"}{"type":"failed","lot":"A"}`,
  ])
  expect desk.tests_holding("A") == ["other/?1", "lab/?1", "lab/?3"]
  expect desk.tests_holding("B") == ["lab/7", "lab/?2"] and desk.tests_holding("C") == []
}

test "a test that's reported as failed and as a recall is one recall, which one retest lifts" {
  var desk = Desk.new()
  desk.hear("huila", [purchase("A", 1)])
  desk.hear("lab", each([failed("1", "A"), recall("1", "A")], [recall("1", "A"), failed("1", "A")]))
  expect views.status(desk)[1..]
    == ["recalled: lab/1 on A", "unacknowledged: huila's notice 1, hold A"]

  desk.hear("lab", [passed("A", ["lab/1"])])
  expect views.status(desk)[1..] == ["unacknowledged: huila's notice 2, lift A"]
}

test "a parked movement carries a recall into a lot that's vouched for, until it's booked" {
  var desk = Desk.new()
  desk.hear("lab", [recall("1", "S1"), passed("S2", ["lab/1"])])
  desk.hear("huila", [split("1", "K", [("S1", 5), ("S2", 5)])])
  expect desk.ask("S2", 1) == "held by lab/1 on S1 (suspect)"

  desk.hear("lab", [passed("K")])
  desk.hear("huila", [purchase("K", 11)])
  expect desk.mail("huila").has("lift S2") and desk.ask("S2", 1) == "cleared"

  // It was booked from K, so more of K brings nothing new.
  desk.hear("huila", [blend([("K", 1)], "S2", 1)])
  expect desk.ask("S2", 1) == "cleared" and desk.ask("K", 1) == "held by lab/1 on S1 (suspect)"
}

test "a top-up of a bulk lot that's vouched for carries a recall back, and on to every sack" {
  var desk = Desk.new()
  desk.hear("lab", [passed("A"), passed("U"), recall("1", "S1"), passed("K", ["lab/1"])])
  desk.hear("huila", [purchase("A", 11), purchase("U", 1), blend([("A", 10)], "K", 10)])
  desk.hear("huila", [split("1", "K", [("S1", 5), ("S2", 5)]), blend([("U", 1)], "K", 1, id: "2")])
  expect desk.ask(each("U", "K", "S2"), 1) == "held by lab/1 on S1 (suspect)"
  expect desk.ask("A", 1) == "cleared"
}

test "a return counts once, and takes no more than is still out on the latest request of its id" {
  var desk = Desk.new()
  desk.hear("lab", [passed("A"), passed("B")])
  desk.hear("huila", [purchase("A", 9), purchase("B", 9), ship("1", "A", 9), ship("1", "B", 5)])
  desk.hear("huila", [ship("2", "B", 4), ship("1", "A", 1)])
  expect desk.mail("huila").last() == "denied 1: only 0 g are left"

  desk.hear("huila", [send_back("a", "1", 6), send_back("b", "1", 2), send_back("b", "1", 2)])
  desk.hear("huila", [send_back("c", "1", Int.max_value()), send_back("d", "1", 3)])
  desk.hear("huila", [send_back("e", "1", 1)])
  expect desk.mail("huila") == [
    "refused a: only 5 g of request 1 are still out",
    "refused c: only 3 g of request 1 are still out",
    "refused e: only 0 g of request 1 are still out",
  ]
  expect desk.ledger.stock.grams == Map.of_pairs([("A", 0), ("B", 5)])
}

test "a return into a held lot that was used up brings its other keepers their holds" {
  var desk = Desk.new()
  desk.hear("lab", [passed("A")])
  desk.hear("huila", [purchase("A", 5), transfer("A", "S", 5, "port")])
  if each(false, true) { desk.hear("lab", [failed("1", "A"), passed("A", ["lab/1"])]) }
  desk.hear("port", [ship("1", "S", 5)])
  _ = desk.mail("port")
  desk.hear("lab", [failed("2", "A")])
  expect desk.mail("huila") == []

  desk.hear("port", [send_back("2", "1", 2)])
  expect desk.mail("huila") == ["hold S: lab/2 on A, 0 g shipped"]
  expect desk.mail("port") == ["hold S: lab/2 on A, 5 g shipped"]
}

test "returned coffee is held in what it goes into, and its shipper has nothing left to chase" {
  var desk = Desk.new()
  desk.hear("lab", [passed("A")])
  desk.hear("huila", [purchase("A", 5), ship("1", "A", 5), send_back("2", "1", 5)])
  _ = desk.mail("huila")
  desk.hear("huila", [blend([("A", 5)], "M", 5)])
  desk.hear("lab", [failed("1", "A")])
  expect desk.mail("huila") == ["hold M: lab/1 on A, 0 g shipped"] and views.departed(desk) == []
}
