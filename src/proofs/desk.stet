// Lemmas that tie a mailbag's notices to the ledger's holds, and a keeper's grams to its shipments.
part of desk

proof fn shipping_needs_no_news(
  post: Post,
  books: Ledger,
  later: Post,
  now: Ledger,
  shipped: LotName,
) {
  require every lot: LotName { post.is_up_to_date(books, lot) }
  require identical(now.holds, books.holds) and not books.holds.is_held(shipped)
  require every lot: LotName {
    if books.is_used_up(lot) { now.is_used_up(lot) }
  }

  require identical(later.refilled, post.refilled) and now.ancestry.rules == books.ancestry.rules
  require every party: Party, lot: LotName { later.told(party, lot) == post.told(party, lot) }
  require every name: PartyName, lot: LotName {
    lot == shipped or later.is_keeper(name, lot) == post.is_keeper(name, lot)
  }

  require every name: PartyName, lot: LotName {
    lot == shipped or later.shipped_by(name, lot) == post.shipped_by(name, lot)
  }

  claim every lot: LotName { later.is_up_to_date(now, lot) }
}

proof fn counts_each_shipment(shipments: [Shipment], warehouse: PartyName, lot: LotName) {
  require every shipment in shipments { shipment.returned <= shipment.grams }
  claim every shipment in shipments {
    if shipment.origin.warehouse == warehouse and shipment.lot == lot {
      out_from(shipments, warehouse, lot) >= shipment.grams - shipment.returned
    }
  }
}
