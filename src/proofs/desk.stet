// Lemmas that tie a mailbag's notices to the ledger's holds, and a keeper's grams to its shipments.
part of desk

proof fn hold_has_cause(desk: Desk, party: Party, lot: LotName) {
  require desk.post.bags.has(party)
  claim if desk.post.bags[party].is_holding(lot) {
    desk.ledger.holds.is_held(lot)
      and party.role is :warehouse
      and desk.post.is_keeper(party.name, lot)
  }

  if desk.post.bags[party].is_holding(lot) {
    prove desk.post.tells(party, desk.post.bags[party].orders[lot].failed[0], lot)
  }
}

proof fn pending_hold_stands(desk: Desk, party: Party, number: Int) {
  require desk.post.bags.has(party) and desk.post.bags[party].pending.has(number)
  claim if desk.post.bags[party].pending[number] is :hold(hold) {
    desk.post.bags[party].is_holding(hold.lot)
      and every failure in hold.failed { desk.ledger.holds.covers(failure, hold.lot) }
  }

  if desk.post.bags[party].pending[number] is :hold(hold) {
    prove every failure in hold.failed { desk.post.tells(party, failure, hold.lot) }
  }
}

proof fn hold_overtakes_clearance(desk: Desk, party: Party, number: Int) {
  require desk.post.bags.has(party) and desk.post.bags[party].pending.has(number)
  claim if desk.post.bags[party].pending[number] is :cleared(cleared)
      and desk.ledger.holds.is_held(cleared.lot) {
    desk.post.bags[party].is_holding(cleared.lot)
  }

  if desk.post.bags[party].pending[number] is :cleared(cleared) {
    prove desk.post.clears(party, number, cleared)
    prove party.role is :warehouse and desk.post.has_shipped(party.name, cleared.lot)
    prove desk.post.has_coffee(desk.ledger, party.name, cleared.lot)
    prove every failure: Failure {
      if desk.ledger.holds.covers(failure, cleared.lot) {
        desk.post.tells(party, failure, cleared.lot)
      }
    }
  }
}

proof fn counts_each_shipment(shipments: [Shipment], warehouse: PartyName, lot: LotName) {
  require every shipment in shipments { shipment.returned <= shipment.grams }
  claim every shipment in shipments {
    if shipment.origin.warehouse == warehouse and shipment.lot == lot {
      out_from(shipments, warehouse, lot) >= shipment.grams - shipment.returned
    }
  }
}
