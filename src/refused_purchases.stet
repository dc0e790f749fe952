// The purchases that were refused because their lot's name was taken, and that still stand.
import ./links { has }
import ./parking { Origin }
import ./reports { LotName }

// They're numbered in the order that they were refused.
pub data RefusedPurchase { number: Int, origin: Origin, lot: LotName }

pub type RefusedPurchases {
  by_origin: Map<Origin, List<RefusedPurchase>> = Map(),
  // Which of those origins name each lot.
  buyers: Map<LotName, Set<Origin>> = Map(),
  count: Int = 0,
}
  claim every lot: LotName, origin: Origin { has(@buyers, lot, origin) == @stands(origin, lot) }
  claim every _, purchases in @by_origin { purchases.size > 0 }

pub spec fn RefusedPurchases.stands(self, origin: Origin, lot: LotName) -> Bool {
  @by_origin.has(origin) and any purchase in @by_origin[origin] { purchase.lot == lot }
}

pub fn RefusedPurchases.new() -> RefusedPurchases { RefusedPurchases {} }

pub fn RefusedPurchases.has_lot(self, lot: LotName) -> Bool {
  claim result == any origin: Origin { @stands(origin, lot) }

  @buyers.get(lot) is some(origins) and not origins.is_empty()
}

pub fn RefusedPurchases.oldest_first(self) -> List<RefusedPurchase> {
  @by_origin.values().flat_map(purchases => purchases).sorted_by(purchase => purchase.number)
}

pub fn RefusedPurchases.add(edit self, origin: Origin, lot: LotName) {
  claim every buyer: Origin, other: LotName {
    @stands(buyer, other) == ((old self).stands(buyer, other) or (buyer == origin and other == lot))
  }

  @count += 1
  @by_origin.get_or_insert(origin, []).push(RefusedPurchase { number: @count, origin, lot })
  @buyers.get_or_insert(lot, Set()).add(origin)
}

// Returns false if none stands under this origin.
pub fn RefusedPurchases.withdraw(edit self, origin: Origin) -> Bool {
  claim result == any lot: LotName { (old self).stands(origin, lot) }
  claim every buyer: Origin, lot: LotName {
    @stands(buyer, lot) == ((old self).stands(buyer, lot) and buyer != origin)
  }

  purchases = @by_origin.swap_remove(origin) else return false
  for at, purchase in purchases {
    invariant every lot: LotName, buyer: Origin {
      has(@buyers, lot, buyer)
        == (has(old @buyers, lot, buyer)
          and not (buyer == origin and purchases[..at].any(done => done.lot == lot)))
    }

    @buyers[purchase.lot].swap_remove(origin)
  }

  true
}
