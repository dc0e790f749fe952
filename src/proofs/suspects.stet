// Lemmas that tie the recalls' visits to the rules for suspects.
part of suspects

spec fn back(recall: Failure, lot: LotName) -> Visit {
  Visit { trail: Trail { recall, way: :back }, lot }
}

proof fn routes_agree(books: Ledger, recall: Failure) {
  require books.recalls.routes.recalled.has(recall)
  claim not recall.suspect and books.holds.failed.has(recall)
  claim books.recalls.routes.retests.has(recall.retest()) == books.holds.is_lifted(recall)
  claim every lot: LotName {
    books.recalls.routes.is_vouched_for(lot, recall) == is_vouched_for(books, recall, lot)
  }

  claim every source: LotName, lot: LotName {
    books.recalls.routes.carries(recall, source, lot) == carries(books, recall, source, lot)
  }
}

proof fn route_travels(
  books: Ledger,
  recall: Failure,
  chain: Chain,
  first: LotName,
  last: LotName,
) {
  require is_route(books, recall, chain.lots, first, last)
  claim travels(books, recall, first, last)
}

proof fn travels_to_itself(books: Ledger, recall: Failure, lot: LotName) {
  claim travels(books, recall, lot, lot)

  route_travels(books, recall, Chain { lots: [lot] }, lot, lot)
}

proof fn travels_further_back(
  books: Ledger,
  recall: Failure,
  source: LotName,
  first: LotName,
  last: LotName,
) {
  require carries(books, recall, source, first) and travels(books, recall, first, last)
  claim travels(books, recall, source, last)

  prove every chain: Chain {
    if is_route(books, recall, chain.lots, first, last) { travels(books, recall, source, last) }
  } by {
    route_travels(books, recall, Chain { lots: [source] + chain.lots }, source, last)
  }
}

proof fn travels_further_on(
  books: Ledger,
  recall: Failure,
  first: LotName,
  last: LotName,
  made: LotName,
) {
  require travels(books, recall, first, last) and carries(books, recall, last, made)
  claim travels(books, recall, first, made)

  prove every chain: Chain {
    if is_route(books, recall, chain.lots, first, last) { travels(books, recall, first, made) }
  } by {
    route_travels(books, recall, Chain { lots: chain.lots + [made] }, first, made)
  }
}

// Each visit has a cause with a lower number, which leads back to the start in the end.
proof fn back_visit_is_a_source(books: Ledger, recall: Failure, lot: LotName) {
  require books.knows_suspects() and books.recalls.visits.has(back(recall, lot))
  claim stands(books, recall) and travels(books, recall, lot, recall.lot)
  decreases books.recalls.visits.number(Trail { recall, way: :back }, lot) else 0

  spec visit = back(recall, lot)
  routes_agree(books, recall)
  travels_to_itself(books, recall, lot)
  prove books.recalls.visits.is_caused(visit, books.recalls.routes)
  prove every from: Visit {
    if books.recalls.visits.precedes(from, visit) and books.recalls.routes.leads(from, visit) {
      stands(books, recall) and travels(books, recall, lot, recall.lot)
    }
  } by {
    back_visit_is_a_source(books, recall, from.lot)
    travels_further_back(books, recall, lot, from.lot, recall.lot)
  }
}

proof fn onward_visit_is_a_relative(books: Ledger, recall: Failure, lot: LotName) {
  require books.knows_suspects() and books.recalls.reaches(recall, lot)
  claim stands(books, recall) and is_relative(books, recall, lot)
  decreases books.recalls.visits.number(Trail { recall, way: :onward }, lot) else 0

  spec visit = Visit.onward(recall, lot)
  routes_agree(books, recall)
  prove books.recalls.visits.is_caused(visit, books.recalls.routes)
  prove every from: Visit {
    if books.recalls.visits.precedes(from, visit) and books.recalls.routes.leads(from, visit) {
      stands(books, recall) and is_relative(books, recall, lot)
    }
  } by {
    if from.trail.way is :back {
      back_visit_is_a_source(books, recall, lot)
      travels_to_itself(books, recall, lot)
    } else {
      onward_visit_is_a_relative(books, recall, from.lot)
      prove every source: LotName {
        if travels(books, recall, source, from.lot) { travels(books, recall, source, lot) }
      } by {
        travels_further_on(books, recall, source, from.lot, lot)
      }
    }
  }
}

proof fn step_is_taken(books: Ledger, from: Visit, to: Visit) {
  require books.knows_suspects() and books.recalls.visits.has(from)
  require books.recalls.routes.leads(from, to)
  claim books.recalls.visits.has(to)

  prove books.recalls.visits.is_right(to, books.recalls.routes)
}

proof fn goes_back_along(books: Ledger, recall: Failure, chain: [LotName], first: LotName) {
  require books.knows_suspects() and stands(books, recall)
  require is_route(books, recall, chain, first, recall.lot)
  claim books.recalls.visits.has(back(recall, first))

  routes_agree(books, recall)
  if chain.size > 1 { goes_back_along(books, recall, chain[1..], chain[1]) }
}

proof fn goes_onward_along(
  books: Ledger,
  recall: Failure,
  chain: [LotName],
  first: LotName,
  last: LotName,
) {
  require books.knows_suspects() and books.recalls.reaches(recall, first)
  require is_route(books, recall, chain, first, last)
  claim books.recalls.reaches(recall, last)

  routes_agree(books, recall)
  if chain.size > 1 {
    goes_onward_along(books, recall, chain[..chain.size - 1], first, chain[chain.size - 2])
    step_is_taken(books, Visit.onward(recall, chain[chain.size - 2]), Visit.onward(recall, last))
  }
}

proof fn turns_at(books: Ledger, recall: Failure, source: LotName, lot: LotName) {
  require books.knows_suspects() and stands(books, recall)
  require not is_vouched_for(books, recall, source)
  require travels(books, recall, source, recall.lot) and travels(books, recall, source, lot)
  claim books.recalls.reaches(recall, lot)

  routes_agree(books, recall)
  prove every up: Chain, down: Chain {
    if is_route(books, recall, up.lots, source, recall.lot)
        and is_route(books, recall, down.lots, source, lot) {
      books.recalls.reaches(recall, lot)
    }
  } by {
    goes_back_along(books, recall, up.lots, source)
    goes_onward_along(books, recall, down.lots, source, lot)
  }
}

proof fn reaches_just_relatives(books: Ledger, recall: Failure, lot: LotName) {
  require books.knows_suspects()
  claim books.recalls.reaches(recall, lot)
    == (stands(books, recall) and is_relative(books, recall, lot))

  if books.recalls.reaches(recall, lot) { onward_visit_is_a_relative(books, recall, lot) }
  prove every source: LotName {
    if stands(books, recall)
        and not is_vouched_for(books, recall, source)
        and travels(books, recall, source, recall.lot)
        and travels(books, recall, source, lot) {
      books.recalls.reaches(recall, lot)
    }
  } by {
    turns_at(books, recall, source, lot)
  }
}
