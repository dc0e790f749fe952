// What the commands `departed` and `status` print, as lines.
import ./desk { Desk, Shipment }
import ./holds

// Has a line for each shipment that a hold now covers and that isn't all back, oldest first.
pub fn departed(state: Desk) -> List<Text> {
  claim result
    == state.shipments
      .filter(
        shipment => shipment.returned < shipment.grams and state.ledger.holds.is_held(shipment.lot)
      )
      .map(shipment => describe_departure(state, shipment))

  state.shipments
    .filter(
      shipment => shipment.still_out() > 0 and not state.ledger.holds.on(shipment.lot).is_empty()
    )
    .map(shipment => describe_departure(state, shipment))
}

fn describe_departure(state: Desk, shipment: Shipment) -> Text {
  failed = holds.describe(state.ledger.holds.on(shipment.lot))
  origin = shipment.origin
  "{shipment.lot}: {shipment.still_out()} g left {origin.warehouse} on request {origin.id}, and is held by {failed}"
}

pub fn status(state: Desk) -> List<Text> {
  stock = state.ledger.stock
  in_stock = stock.grams.values().sum(grams => i128(grams))
  books = "bought {stock.bought} g = {in_stock} g in stock + {stock.shipped} g shipped + {stock.lost} g lost"
  [books] + failures(state) + parked(state) + refused_purchases(state) + unacknowledged(state)
}

// A laboratory that misspells a lot's name holds nothing, so that's pointed out.
fn failures(state: Desk) -> List<Text> {
  held = state.ledger.holds
  standing = held.failed.filter(failure => not held.retests.has(failure.retest()))
  standing.map(failure => {
    remark = if state.ledger.stock.grams.has(failure.lot) {
      ""
    } else {
      ", which isn't on the books"
    }

    kind = if state.ledger.recalls.routes.recalled.has(failure) { "recalled" } else { "failed" }
    "{kind}: {holds.describe([failure])}{remark}"
  })
}

fn parked(state: Desk) -> List<Text> {
  state.ledger.parking.movements.map((origin, movement) => {
    missing =
      movement.from.map(part => part.lot).filter(lot => not state.ledger.stock.grams.has(lot))
    "parked: {origin.warehouse}/{origin.id} waits for {missing.join(", ")}"
  })
}

fn refused_purchases(state: Desk) -> List<Text> {
  state.ledger.ancestry.refused_purchases.oldest_first().map(purchase => {
    "refused purchase: {purchase.origin.warehouse}/{purchase.origin.id} of {purchase.lot}"
  })
}

fn unacknowledged(state: Desk) -> List<Text> {
  var lines = List<Text>()
  for party, bag in state.post.bags {
    for due in bag.waiting(0) {
      order = match due.message {
        :hold(hold) => "hold {hold.lot}"
        :lift(lift) => "lift {lift.lot}"
        :cleared(_) | :denied(_) | :refused(_) => continue
      }

      lines.push("unacknowledged: {party.name}'s notice {due.number}, {order}")
    }
  }

  lines
}
