// Where each lot came from, and whether all the coffee in it is known and has passed.
//
// A lot's history takes in refused movements, since the coffee may really have been mixed. So it
// may have lots that aren't on the books, and cycles.
import ./links { Chain, Links, has }
import ./parking { Origin }
import ./refused_movements { RefusedMovements }
import ./refused_purchases { RefusedPurchases }
import ./reports { LotName, Mixing }
import ./upgrades { Rules, current_rules }

pub type Ancestry {
  // The lots on the books, and what they were booked from. A purchase has no sources.
  pub readonly sources: Map<LotName, List<LotName>> = Map(),
  pub readonly refused_movements: RefusedMovements = RefusedMovements.new(),
  pub readonly refused_purchases: RefusedPurchases = RefusedPurchases.new(),
  // The rules in force are kept here, since `trusted` only holds for as long as they do.
  pub readonly rules: Rules = current_rules,
  // A result can arrive before its lot does.
  pub readonly passed: Set<LotName> = Set(),
  // The lots whose whole history was found to be sound, at which a search can stop. A pass is never
  // taken back (a later failure is a hold), so only a refused report can put one in doubt again.
  pub readonly trusted: Set<LotName> = Set(),
}
  claim every _, from in @sources {
    every source in from { @sources.has(source) }
  }
  claim every lot in @trusted { @is_sound(lot) }
  claim every source: LotName, lot: LotName {
    if @trusted.has(lot) and @is_source(source, lot) { @trusted.has(source) }
  }

pub fn Ancestry.new() -> Ancestry { Ancestry {} }

pub spec fn Ancestry.is_booked_source(self, source: LotName, lot: LotName) -> Bool {
  @sources.has(lot) and @sources[lot].has(source)
}

pub spec fn Ancestry.is_source(self, source: LotName, lot: LotName) -> Bool {
  @is_booked_source(source, lot)
    or (@rules.evidence is not :booked_only and @refused_movements.is_source(source, lot))
}

// Some of each lot of the chain went into the next.
pub spec fn Ancestry.is_chain(self, chain: [LotName]) -> Bool {
  chain.size > 0 and every i in 1..chain.size { @is_source(chain[i - 1], chain[i]) }
}

// The ancestor is one of these lots, or a chain leads from it to one.
pub spec fn Ancestry.is_in_history(self, ancestor: LotName, lots: [LotName]) -> Bool {
  any chain: Chain { @leads_to(chain, lots) and chain.lots[0] == ancestor }
}

pub spec fn Ancestry.leads_to(self, chain: Chain, lots: [LotName]) -> Bool {
  @is_chain(chain.lots) and lots.has(chain.lots[chain.lots.size - 1])
}

// The lot is on the books, and no refused purchase says that other coffee is in it.
pub spec fn Ancestry.is_reported(self, lot: LotName) -> Bool {
  @sources.has(lot) and every origin: Origin {
    not (@rules.evidence is :all_reports and @refused_purchases.stands(origin, lot))
  }
}

pub fn Ancestry.is_unknown(self, lot: LotName) -> Bool {
  claim result == not @is_reported(lot)

  not @sources.has(lot) or (@rules.counts_refused_purchases() and @refused_purchases.has_lot(lot))
}

// All of the lot has been reported, and it has passed if it's a purchase.
pub spec fn Ancestry.is_sound(self, lot: LotName) -> Bool {
  @is_reported(lot) and (@passed.has(lot) or not @sources[lot].is_empty())
}

pub proof fn trust_covers_ancestors(ancestry: Ancestry, chain: [LotName]) {
  require ancestry.is_chain(chain) and ancestry.trusted.has(chain[chain.size - 1])
  claim ancestry.is_sound(chain[0])

  if chain.size > 1 { trust_covers_ancestors(ancestry, chain[..chain.size - 1]) }
}

proof fn chain_is_history(ancestry: Ancestry, chain: Chain, lots: [LotName]) {
  require ancestry.leads_to(chain, lots)
  claim ancestry.is_in_history(chain.lots[0], lots)
}

proof fn sources_are_in_history(ancestry: Ancestry, lot: LotName, lots: [LotName]) {
  require ancestry.is_in_history(lot, lots)
  claim every source: LotName {
    if ancestry.is_source(source, lot) { ancestry.is_in_history(source, lots) }
  }

  prove every source: LotName, chain: Chain {
    if ancestry.leads_to(chain, lots) and ancestry.is_source(source, chain.lots[0]) {
      ancestry.is_in_history(source, lots)
    }
  } by {
    chain_is_history(ancestry, Chain { lots: [source] + chain.lots }, lots)
  }
}

// Adds new lots that were all made from the same sources.
pub fn Ancestry.add(edit self, lots: [LotName], from: [LotName]) {
  proved require every lot in lots { not @sources.has(lot) }
  proved require every source in from { @sources.has(source) }
  claim every lot in lots { @sources.has(lot) and @sources[lot] == from }
  claim every other: LotName {
    lots.has(other) or @sources.get(other) == (old @sources).get(other)
  }

  for at, lot in lots {
    invariant every done in lots[..at] { @sources.has(done) and @sources[done] == from }
    invariant every other: LotName {
      lots[..at].has(other) or @sources.get(other) == (old @sources).get(other)
    }

    @sources[lot] = copy from
  }
}

pub fn Ancestry.pass(edit self, lot: LotName) { @passed.add(lot) }

pub fn Ancestry.set_rules(edit self, rules: Rules) {
  @rules = rules
  @trusted = Set()
}

// `children` leads from each lot to at least those that it went into.
pub fn Ancestry.add_refused(edit self, origin: Origin?, mixing: Mixing, children: Links) {
  proved require if origin is some(named) { not @refused_movements.by_origin.has(named) }
  proved require @is_within(children)
  claim if origin is some(named) { @refused_movements.by_origin.get(named) == mixing }
  claim every other: Origin {
    origin == other
      or @refused_movements.by_origin.get(other) == (old @refused_movements).by_origin.get(other)
  }

  made = mixing.into.map(part => part.lot)
  if @rules.counts_refused_movements()
      and made.any(lot => @trusted.has(lot))
      and not @unsound(mixing.from.map(part => part.lot)).is_empty() {
    @doubt(made, children)
  }

  if origin is some(named) {
    @refused_movements.add(named, mixing)
  } else {
    @refused_movements.add_lasting(mixing)
  }
}

pub fn Ancestry.remove_refused(edit self, origin: Origin) { @refused_movements.remove(origin) }

pub fn Ancestry.add_refused_purchase(edit self, origin: Origin, lot: LotName, children: Links) {
  proved require @is_within(children)

  @doubt([lot], children)
  @refused_purchases.add(origin, lot)
}

pub fn Ancestry.withdraw(edit self, origin: Origin) -> Bool {
  claim identical(self, Ancestry { ..old self, refused_purchases: @refused_purchases })

  @refused_purchases.withdraw(origin)
}

pub spec fn Ancestry.is_within(self, children: Links) -> Bool {
  every source: LotName, lot: LotName {
    if @is_source(source, lot) { has(children, source, lot) }
  }
}

// Stops trusting these lots and all that was made from them.
fn Ancestry.doubt(edit self, lots: [LotName], children: Links) {
  proved require @is_within(children)
  claim every lot in lots { not @trusted.has(lot) }

  var waiting = copy lots
  while waiting.pop() is some(next) {
    invariant every lot in lots { waiting.has(lot) or not @trusted.has(lot) }
    invariant every lot in @trusted { (old @trusted).has(lot) }
    invariant every a: LotName, b: LotName {
      if (old @trusted).has(a) and has(children, a, b) and @trusted.has(b) {
        @trusted.has(a) or waiting.has(b)
      }
    }

    if @trusted.swap_remove(next) and children.get(next) is some(made) {
      waiting.append(made.keys())
    }
  }
}

// Returns the lots in the history of these that are unknown, or are purchases with no pass.
pub fn Ancestry.unsound(edit self, lots: [LotName]) -> List<LotName> {
  claim if result.is_empty() {
    every lot in lots { @trusted.has(lot) }
  }

  claim every lot in result { (old self).is_in_history(lot, lots) and not @is_sound(lot) }
  claim identical(self, Ancestry { ..old self, trusted: @trusted })

  found = @untrusted_ancestors(lots)
  missing = found.keys().filter(lot => {
    @is_unknown(lot) or (@sources[lot].is_empty() and not @passed.has(lot))
  })

  if missing.is_empty() { @trusted.add_all(found) }
  missing
}

// These include the lots themselves, unless they're trusted.
fn Ancestry.untrusted_ancestors(self, lots: [LotName]) -> Set<LotName> {
  claim every lot in result { @is_in_history(lot, lots) }
  claim every lot in lots { result.has(lot) or @trusted.has(lot) }
  claim every source: LotName, lot: LotName {
    if result.has(lot) and @is_source(source, lot) { result.has(source) or @trusted.has(source) }
  }

  prove every lot in lots { @is_in_history(lot, lots) } by {
    chain_is_history(self, Chain { lots: [lot] }, lots)
  }

  var found = Set<LotName>(), waiting = copy lots
  while waiting.pop() is some(next) {
    invariant every lot in found { @is_in_history(lot, lots) }
    invariant every lot in waiting { @is_in_history(lot, lots) }
    invariant every lot in lots { found.has(lot) or waiting.has(lot) or @trusted.has(lot) }
    invariant every source: LotName, lot: LotName {
      if found.has(lot) and @is_source(source, lot) {
        found.has(source) or waiting.has(source) or @trusted.has(source)
      }
    }

    if @trusted.has(next) or not found.add(next) { continue }
    proof sources_are_in_history(self, next, lots)
    if @sources.get(next) is some(booked) { waiting.extend(booked) }
    if @rules.counts_refused_movements() { waiting.append(@refused_movements.sources_of(next)) }
  }

  found
}
