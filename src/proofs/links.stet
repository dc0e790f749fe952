// Lemmas about chains of descent.
part of links

proof fn chain_shows_descent(children: Links, chain: Chain, first: LotName, last: LotName) {
  require joins(children, chain, first, last)
  claim descends(children, first, last)
}

proof fn descends_from_itself(children: Links, lot: LotName) {
  claim descends(children, lot, lot)

  chain_shows_descent(children, Chain { lots: [lot] }, lot, lot)
}

proof fn link_joins(
  children: Links,
  first: LotName,
  parent: LotName,
  child: LotName,
  last: LotName,
) {
  require descends(children, first, parent) and descends(children, child, last)
  require has(children, parent, child)
  claim descends(children, first, last)

  prove every upper: Chain, lower: Chain {
    if joins(children, upper, first, parent) and joins(children, lower, child, last) {
      descends(children, first, last)
    }
  } by {
    chain_shows_descent(children, Chain { lots: upper.lots + lower.lots }, first, last)
  }
}

pub proof fn link_joins_chains(children: Links, parent: LotName, made: [LotName]) {
  require every child in made { has(children, parent, child) }
  claim every first: LotName, child: LotName, last: LotName {
    if descends(children, first, parent) and made.has(child) and descends(children, child, last) {
      descends(children, first, last)
    }
  } by {
    link_joins(children, first, parent, child, last)
  }
}

proof fn children_descend(children: Links, parent: LotName) {
  claim every first: LotName, child: LotName {
    if descends(children, first, parent) and has(children, parent, child) {
      descends(children, first, child)
    }
  } by {
    descends_from_itself(children, child)
    link_joins(children, first, parent, child, child)
  }
}

pub proof fn more_links_keep_descent(fewer: Links, more: Links) {
  require every a: LotName, b: LotName {
    if has(fewer, a, b) { has(more, a, b) }
  }

  claim every first: LotName, last: LotName {
    if descends(fewer, first, last) { descends(more, first, last) }
  }
}

spec fn is_closed(children: Links, lots: Set<LotName>) -> Bool {
  every a: LotName, b: LotName {
    if lots.has(a) and has(children, a, b) { lots.has(b) }
  }
}

proof fn closed_set_has_descendants(children: Links, lots: Set<LotName>) {
  require is_closed(children, lots)
  claim every first: LotName, last: LotName {
    if lots.has(first) and descends(children, first, last) { lots.has(last) }
  }
}
