// Links from each lot to others, and the searches along them.
//
// Where they're called `children`, they lead to the lots that some of each went into. They may form
// a cycle.
import ./reports { LotName }

part proofs/links

pub type Links = Map<LotName, Set<LotName>>

// This also serves the maps from lots to other things.
pub spec fn has<T: Key>(sets: Map<LotName, Set<T>>, lot: LotName, item: T) -> Bool {
  sets.has(lot) and sets[lot].has(item)
}

pub fn is_linked(links: Links, lot: LotName, other: LotName) -> Bool {
  claim result == has(links, lot, other)

  links.get(lot) is some(others) and others.has(other)
}

pub fn linked(links: Links, lot: LotName) -> List<LotName> {
  claim every other: LotName { result.has(other) == has(links, lot, other) }

  others = links.get(lot) else return []
  others.keys()
}

// Each of the lots has been linked to each source, and nothing else has changed.
pub spec fn has_added(links: Links, earlier: Links, lots: [LotName], sources: [LotName]) -> Bool {
  every lot: LotName, source: LotName {
    has(links, lot, source)
      == (has(earlier, lot, source) or (lots.has(lot) and sources.has(source)))
  }
}

pub fn add_links(edit links: Links, lots: [LotName], sources: [LotName]) {
  claim has_added(links, old links, lots, sources)

  for at, lot in lots {
    invariant has_added(links, old links, lots[..at], sources)

    links.get_or_insert(lot, Set()).extend(sources)
  }
}

pub fn from_lists(lists: Map<LotName, List<LotName>>) -> Links {
  claim every lot: LotName, source: LotName {
    has(result, lot, source) == (lists.has(lot) and lists[lot].has(source))
  }

  var links = Links()
  for next, sources in lists {
    invariant every lot: LotName, source: LotName {
      has(links, lot, source) == (lists.has(lot) and not _rest.has(lot) and lists[lot].has(source))
    }

    add_links(edit links, [next], sources)
  }

  links
}

// Turns the links round, so that they lead from each lot to those that went into it.
pub fn reversed(children: Links) -> Links {
  claim every a: LotName, b: LotName { has(result, b, a) == has(children, a, b) }

  var parents = Links()
  for parent, made in children {
    invariant every a: LotName, b: LotName {
      has(parents, b, a) == (has(children, a, b) and not _rest.has(a))
    }

    add_links(edit parents, made.keys(), [parent])
  }

  parents
}

// Unlike a List, this has no limit on its length, so a proof can always add to it.
pub spec data Chain { lots: List<LotName> }

// The lot is the ancestor, or a chain of links leads to it from there.
pub spec fn descends(children: Links, ancestor: LotName, lot: LotName) -> Bool {
  opaque
  any chain: Chain { joins(children, chain, ancestor, lot) }
}

pub spec fn joins(children: Links, chain: Chain, first: LotName, last: LotName) -> Bool {
  chain.lots.size > 0
    and chain.lots[0] == first
    and chain.lots[chain.lots.size - 1] == last
    and every i in 1..chain.lots.size { has(children, chain.lots[i - 1], chain.lots[i]) }
}

// These include the lots themselves.
pub fn descendants(children: Links, lots: [LotName]) -> Set<LotName> {
  claim every lot in lots { result.has(lot) }
  claim every a: LotName, b: LotName {
    if result.has(a) and has(children, a, b) { result.has(b) }
  }

  claim every lot: LotName {
    result.has(lot) == any first in lots { descends(children, first, lot) }
  }

  prove every lot in lots { descends(children, lot, lot) } by {
    descends_from_itself(children, lot)
  }

  var found = Set<LotName>(), waiting = copy lots
  while waiting.pop() is some(next) {
    invariant every lot in lots { found.has(lot) or waiting.has(lot) }
    invariant every a: LotName, b: LotName {
      if found.has(a) and has(children, a, b) { found.has(b) or waiting.has(b) }
    }

    invariant every lot: LotName {
      if found.has(lot) or waiting.has(lot) {
        any first in lots { descends(children, first, lot) }
      }
    }

    proof children_descend(children, next)
    if found.add(next) and children.get(next) is some(made) { waiting.append(made.keys()) }
  }

  proof closed_set_has_descendants(children, found)
  found
}
