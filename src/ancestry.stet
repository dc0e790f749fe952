// Where each lot on the books came from, and whether the purchases in it have passed.
import ./reports { LotName }

pub type Ancestry {
  // A purchase has no sources.
  pub readonly sources: Map<LotName, List<LotName>> = Map(),
  // A result can arrive before its lot does.
  pub readonly passed: Set<LotName> = Set(),
  // The lots whose purchases were all found to have passed. A pass is never taken back (a later
  // failure is a hold), so a search can stop at these however long their history is.
  pub readonly vouched: Set<LotName> = Set(),
}
  claim every _, from in @sources {
    every source in from { @sources.has(source) }
  }
  claim every lot in @vouched {
    @sources.has(lot)
      and (@passed.has(lot) or not @sources[lot].is_empty())
      and every source in @sources[lot] { @vouched.has(source) }
  }

pub fn Ancestry.new() -> Ancestry { Ancestry {} }

pub spec fn Ancestry.is_source(self, source: LotName, lot: LotName) -> Bool {
  @sources.has(lot) and @sources[lot].has(source)
}

// Each lot of the line was made from the one before it.
pub spec fn Ancestry.is_line(self, line: [LotName]) -> Bool {
  line.size > 0 and every i in 1..line.size { @is_source(line[i - 1], line[i]) }
}

// The lot is on the books, and has passed if it's a purchase.
pub spec fn Ancestry.is_sound(self, lot: LotName) -> Bool {
  @sources.has(lot) and (@passed.has(lot) or not @sources[lot].is_empty())
}

pub proof fn vouching_covers_ancestors(ancestry: Ancestry, line: [LotName]) {
  require ancestry.is_line(line) and ancestry.vouched.has(line[line.size - 1])
  claim ancestry.is_sound(line[0])

  if line.size > 1 { vouching_covers_ancestors(ancestry, line[..line.size - 1]) }
}

// Adds new lots that were all made from the same sources.
pub fn Ancestry.add(edit self, lots: [LotName], from: [LotName]) {
  proved require every lot in lots { not @sources.has(lot) }
  proved require every source in from { @sources.has(source) }
  claim every lot in lots { @sources.has(lot) and @sources[lot] == from }
  claim every other: LotName {
    lots.has(other) or @sources.get(other) == (old @sources).get(other)
  }

  for at, lot in lots {
    invariant every done in lots[..at] { @sources.has(done) and @sources[done] == from }
    invariant every other: LotName {
      lots[..at].has(other) or @sources.get(other) == (old @sources).get(other)
    }

    @sources[lot] = copy from
  }
}

pub fn Ancestry.pass(edit self, lot: LotName) { @passed.add(lot) }

// Returns the purchases in this lot that haven't passed.
pub fn Ancestry.untested(edit self, lot: LotName) -> List<LotName> {
  require @sources.has(lot)
  claim if result.is_empty() { @vouched.has(lot) }
  claim every purchase in result { @sources.has(purchase) and not @is_sound(purchase) }
  claim identical(@sources, old @sources) and identical(@passed, old @passed)

  found = @unvouched_ancestors(lot)
  missing =
    found.keys().filter(ancestor => @sources[ancestor].is_empty() and not @passed.has(ancestor))
  if missing.is_empty() { @vouched.add_all(found) }
  missing
}

// These include the lot itself.
fn Ancestry.unvouched_ancestors(self, lot: LotName) -> Set<LotName> {
  require @sources.has(lot)
  claim result.has(lot)
  claim every ancestor in result {
    @sources.has(ancestor)
      and every source in @sources[ancestor] { result.has(source) or @vouched.has(source) }
  }

  var found = Set<LotName>(), waiting: List<LotName> = [lot]
  while waiting.pop() is some(next) {
    invariant found.has(lot) or waiting.has(lot)
    invariant every ancestor in waiting { @sources.has(ancestor) }
    invariant every ancestor in found {
      @sources.has(ancestor) and every source in @sources[ancestor] {
        found.has(source) or waiting.has(source) or @vouched.has(source)
      }
    }

    if not found.add(next) { continue }
    waiting.extend(@sources[next].filter(source => not @vouched.has(source)))
  }

  found
}
