// The rules that make a lot a suspect, in the ledger's own terms, and the proof that the holds keep
// to them. No code uses these, so that a slip in the search can't be in both.
import ./holds { Failure, Retest }
import ./ledger { Ledger }
import ./links { Chain, descends, has }
import ./reports { LotName }
import ./routes { Trail, Visit }

part proofs/suspects

// A pass of the lot has named the recall.
pub spec fn is_vouched_for(books: Ledger, recall: Failure, lot: LotName) -> Bool {
  books.holds.retests.has(Retest { lot, test: recall.test })
}

// A recall follows every link that holds do, except between a lot that's vouched for and those that
// it was booked from.
pub spec fn carries(books: Ledger, recall: Failure, source: LotName, lot: LotName) -> Bool {
  has(books.holds.children, source, lot)
    and not (is_vouched_for(books, recall, lot) and books.ancestry.is_booked_source(source, lot))
}

// The lots are the same, or a chain of such links leads from the first to the last.
pub spec fn travels(books: Ledger, recall: Failure, first: LotName, last: LotName) -> Bool {
  opaque
  any chain: Chain { is_route(books, recall, chain.lots, first, last) }
}

spec fn is_route(
  books: Ledger,
  recall: Failure,
  chain: [LotName],
  first: LotName,
  last: LotName,
) -> Bool {
  chain.size > 0
    and chain[0] == first
    and chain[chain.size - 1] == last
    and every i in 1..chain.size { carries(books, recall, chain[i - 1], chain[i]) }
}

pub spec fn stands(books: Ledger, recall: Failure) -> Bool {
  books.holds.stands(recall) and books.recalls.routes.recalled.has(recall)
}

// The recall goes back to a source that isn't vouched for, and on from there to the lot.
pub spec fn is_relative(books: Ledger, recall: Failure, lot: LotName) -> Bool {
  any source: LotName {
    not is_vouched_for(books, recall, source)
      and travels(books, recall, source, recall.lot)
      and travels(books, recall, source, lot)
  }
}

// The recalled lot, and all that's made from it, are held as by any failed test instead.
pub spec fn is_suspect(books: Ledger, recall: Failure, lot: LotName) -> Bool {
  stands(books, recall)
    and is_relative(books, recall, lot)
    and not descends(books.holds.children, recall.lot, lot)
}

// This depends only on what has been reported and booked, and not on its order.
pub proof fn holds_just_suspects(books: Ledger, recall: Failure, lot: LotName) {
  require books.knows_suspects() and not recall.suspect
  claim books.holds.covers(recall.as_suspect(), lot) == is_suspect(books, recall, lot)

  reaches_just_relatives(books, recall, lot)
  holds.covers_just_descendants(books.holds, recall, lot)
}

// A lot is only free, as it has to be to ship, if every recall and every failed test leaves it
// out. So no vouching frees one that another test, another recall or another route covers.
pub proof fn free_lot_is_clear_of_all(books: Ledger, failure: Failure, lot: LotName) {
  require books.knows_suspects() and not books.holds.is_held(lot) and books.holds.stands(failure)
  claim not descends(books.holds.children, failure.lot, lot)
  claim not (stands(books, failure) and is_relative(books, failure, lot))

  holds.covers_just_descendants(books.holds, failure, lot)
  holds_just_suspects(books, failure, lot)
}
