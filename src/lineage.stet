// What the command `trace` prints: all that a recall would reach if nothing were vouched for.
import ./desk { Desk }
import ./holds
import ./links { Links, descendants }
import ./reports { LotName }

// The groups are printed in this order.
type Relation = source | lot | made | related

pub data UnknownLot { name: Text }

UnknownLot is Shown {
  fn text(self) -> LogLine { "no purchase, split or blend names the lot {@name}" }
}

pub fn lines(state: Desk, name: Str) -> List<Text> {
  children = state.ledger.holds.children
  lot = LotName.of(name) else fail UnknownLot { name }
  if not state.post.filled.has(lot) and not children.has(lot) { fail UnknownLot { name } }

  var shipped = Map<LotName, Int>()
  for shipment in state.shipments {
    shipped.get_or_insert(shipment.lot, 0) += shipment.still_out()
  }

  var found = List<Text>(), total_left: i128 = 0, total_shipped: i128 = 0
  for (relation, relative) in relatives(children, lot).sorted_by(((by, of)) => (Int(by), of[..])) {
    var line = "{relation.name} {relative}"
    if state.ledger.bought_by.get(relative) is some(origin) {
      line.add(" (purchase {origin.warehouse}/{origin.id})")
    }

    if state.ledger.stock.grams.get(relative) is some(left) {
      gone = shipped.get(relative) else 0
      line.add(": {left} g in stock, {gone} g shipped")
      total_left += left
      total_shipped += gone
    } else {
      line.add(": not on the books")
    }

    failures = state.ledger.holds.on(relative)
    if not failures.is_empty() { line.add(", held by {holds.describe(failures)}") }
    found.push(line)
  }

  found + ["total: {total_left} g in stock, {total_shipped} g shipped"]
}

fn relatives(children: Links, lot: LotName) -> List<(Relation, LotName)> {
  sources = descendants(links.reversed(children), [lot])
  made = descendants(children, [lot])
  descendants(children, sources.keys()).map(other => {
    relation: Relation = if other == lot {
      :lot
    } else if made.has(other) {
      :made
    } else if sources.has(other) {
      :source
    } else {
      :related
    }

    (relation, other)
  })
}
