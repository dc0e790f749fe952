// The books: how many grams of each lot there are, and where the rest went.
import ./reports { Grams, Loss, LotName, Mention, Mixing, Part }

pub data Movement { from: List<Part>, into: List<Part>, loss: Loss }

pub fn Movement.mixing(self) -> Mixing {
  Mixing {
    from: @from.map(part => Mention { lot: part.lot, to: part.to }),
    into: @into.map(part => Mention { lot: part.lot, to: part.to }),
  }
}

pub spec fn Movement.makes(self, lot: LotName) -> Bool {
  any part in @into { part.lot == lot }
}

pub spec fn grams_of(parts: [Part], lot: LotName) -> Int {
  parts.sum(part => if part.lot == lot { part.grams } else { 0 })
}

// What it puts into the lot, less what it takes out.
pub spec fn Movement.change_in(self, lot: LotName) -> Int {
  grams_of(@into, lot) - grams_of(@from, lot)
}

pub type Stock {
  pub readonly grams: Map<LotName, Int> = Map(),
  pub readonly bought: i128 = 0,
  pub readonly shipped: i128 = 0,
  pub readonly lost: i128 = 0,
  // All that has been booked, which only the claims need.
  pub readonly purchases: ProofOnly<List<Part>> = proof_only([]),
  pub readonly moved: ProofOnly<List<Movement>> = proof_only([]),
  pub readonly departures: ProofOnly<List<Part>> = proof_only([]),
  pub readonly returns: ProofOnly<List<Part>> = proof_only([]),
}
  // Every gram that was bought is in stock, shipped or declared lost.
  claim @bought == @grams.values().sum() + @shipped + @lost
  claim every _, left in @grams { left >= 0 }
  claim @bought == @purchases.sum(part => part.grams)
  claim @lost == @moved.sum(movement => movement.loss)
  claim @shipped == @departures.sum(part => part.grams) - @returns.sum(part => part.grams)

  // Each lot has what was bought, moved into it or returned, less what was moved out or shipped.
  claim every lot: LotName {
    (@grams.get(lot) else 0)
      == grams_of(@purchases, lot)
        + @moved.sum(movement => movement.change_in(lot))
        - grams_of(@departures, lot)
        + grams_of(@returns, lot)
  }

  // No lot is made twice, and so no movement is booked twice.
  claim every movement in @moved {
    every part in movement.into { @grams.has(part.lot) }
  }
  claim every i in 0..@moved.size {
    every j in 0..i {
      every part in @moved[j].into { not @moved[i].makes(part.lot) }
    }
  }

  // A lot that's used up stays so, unless some of it is returned.
  claim every method except [take_back] {
    every lot: LotName {
      if (old @grams).get(lot) == 0 { @grams.get(lot) == 0 }
    }
  }

pub fn Stock.new() -> Stock { Stock {} }

fn weight(parts: [Part]) -> i128 {
  claim result == parts.sum(part => part.grams)

  parts.sum(part => i128(part.grams))
}

pub fn Movement.is_balanced(self) -> Bool {
  claim result == (@from.sum(part => part.grams) == @into.sum(part => part.grams) + @loss)

  weight(@from) == weight(@into) + @loss
}

pub fn has_repeat(parts: [Part]) -> Bool {
  claim result == not are_distinct(parts)

  var seen = Set<LotName>()
  for at, part in parts {
    invariant every lot: LotName { seen.has(lot) == parts[..at].any(done => done.lot == lot) }

    if not seen.add(part.lot) { return true }
  }

  false
}

pub spec fn are_distinct(parts: [Part]) -> Bool {
  every i in 0..parts.size {
    every j in 0..i { parts[i].lot != parts[j].lot }
  }
}

// It balances, and names no lot twice.
pub spec fn Movement.is_well_formed(self) -> Bool {
  @from.sum(part => part.grams) == @into.sum(part => part.grams) + @loss
    and are_distinct(@from + @into)
}

pub spec fn Stock.can_supply(self, movement: Movement) -> Bool {
  every part in movement.from { @grams.has(part.lot) and @grams[part.lot] >= part.grams }
}

pub spec fn Stock.knows_sources(self, movement: Movement) -> Bool {
  every part in movement.from { @grams.has(part.lot) }
}

pub fn Stock.has_enough(self, lot: LotName, wanted: Grams) -> Bool {
  @grams.get(lot) is some(left) and left >= wanted
}

pub fn Stock.buy(edit self, lot: LotName, grams: Grams) {
  require not @grams.has(lot)
  claim @grams.get(lot) == grams and @bought == old @bought + grams
  claim @shipped == old @shipped and @lost == old @lost
  claim every other: LotName { other == lot or @grams.get(other) == (old @grams).get(other) }

  @grams[lot] = grams
  @bought += grams
  @purchases = proof_only(@purchases + [Part { lot, grams }])
}

pub fn Stock.ship(edit self, lot: LotName, grams: Grams) {
  require @has_enough(lot, grams)
  claim @grams.get(lot) == (old @grams)[lot] - grams and @shipped == old @shipped + grams
  claim @bought == old @bought and @lost == old @lost
  claim every other: LotName { other == lot or @grams.get(other) == (old @grams).get(other) }

  @grams[lot] -= grams
  @shipped += grams
  @departures = proof_only(@departures + [Part { lot, grams }])
}

pub fn Stock.take_back(edit self, lot: LotName, grams: Grams) {
  require @grams.has(lot)
  claim @grams.get(lot) == (old @grams)[lot] + grams and @shipped == old @shipped - grams
  claim @bought == old @bought and @lost == old @lost
  claim every other: LotName { other == lot or @grams.get(other) == (old @grams).get(other) }

  @grams[lot] += grams
  @shipped -= grams
  @returns = proof_only(@returns + [Part { lot, grams }])
}

pub fn Stock.move(edit self, movement: Movement) {
  require movement.is_balanced()
  require not has_repeat(movement.from) and not has_repeat(movement.into)
  require movement.from.all(part => @has_enough(part.lot, part.grams))
  require movement.into.all(part => not @grams.has(part.lot))
  proved require movement.is_well_formed() and @can_supply(movement)
  proved require every part in movement.into { not @grams.has(part.lot) }

  claim @moved == old @moved + [movement]

  // Only the declared loss leaves the books.
  claim @lost == old @lost + movement.loss
  claim @bought == old @bought and @shipped == old @shipped
  claim every lot: LotName {
    @grams.has(lot) == ((old @grams).has(lot) or movement.into.any(part => part.lot == lot))
  }

  draw(edit @grams, movement.from)
  fill(edit @grams, movement.into)
  @lost += movement.loss
  @moved = proof_only(@moved + [movement])
}

fn draw(edit grams: Map<LotName, Int>, parts: [Part]) {
  proved require are_distinct(parts)
  proved require every part in parts { grams.has(part.lot) and grams[part.lot] >= part.grams }
  proved require every _, left in grams { left >= 0 }
  claim grams.values().sum() == (old grams).values().sum() - parts.sum(part => part.grams)
  claim every _, left in grams { left >= 0 }
  claim every lot: LotName { grams.has(lot) == (old grams).has(lot) }
  claim every lot: LotName {
    (grams.get(lot) else 0) == ((old grams).get(lot) else 0) - grams_of(parts, lot)
  }

  for at, part in parts {
    invariant grams.values().sum() == (old grams).values().sum() - parts[..at].sum(p => p.grams)
    invariant every i in at..parts.size { grams.get(parts[i].lot) == (old grams).get(parts[i].lot) }
    invariant every lot: LotName {
      (grams.get(lot) else 0) == ((old grams).get(lot) else 0) - grams_of(parts[..at], lot)
    }

    grams[part.lot] -= part.grams
  }
}

fn fill(edit grams: Map<LotName, Int>, parts: [Part]) {
  proved require are_distinct(parts)
  proved require every part in parts { not grams.has(part.lot) }
  proved require every _, left in grams { left >= 0 }
  claim grams.values().sum() == (old grams).values().sum() + parts.sum(part => part.grams)
  claim every _, left in grams { left >= 0 }
  claim every lot: LotName {
    grams.has(lot) == ((old grams).has(lot) or parts.any(part => part.lot == lot))
  }

  claim every lot: LotName {
    (grams.get(lot) else 0) == ((old grams).get(lot) else 0) + grams_of(parts, lot)
  }

  for at, part in parts {
    invariant every i in at..parts.size { not grams.has(parts[i].lot) }

    grams[part.lot] = part.grams
  }
}
