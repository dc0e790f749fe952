const mold = Failure { lot: "S1", test: "lab/1" }

type Family { recalls: Recalls = Recalls.new(), children: Links = Map() }

fn Family.link(edit self, source: LotName, lots: [LotName]) {
  @children.get_or_insert(source, Set()).extend(lots)
  @recalls.link([source], lots)
}

// Returns the lots that the recall has just reached, or left.
fn Family.changes(edit self) -> Set<LotName> {
  changed = @recalls.update(@children).filter(visit => visit.trail.way is :onward)
  Set.of(changed.map(visit => visit.lot))
}

test "a recall reaches its lot's sources and what's made from them, but not their other sources" {
  var family = Family {}
  pairs: List<(LotName, LotName)> = [("K", "S1"), ("A", "M"), ("Z", "M"), ("A", "K"), ("K", "S2")]
  recalled_at = each(0..pairs.size)
  var reached = Set<LotName>()
  for at, (source, lot) in pairs {
    if at == recalled_at { family.recalls.add(mold, family.children, Map()) }
    family.link(source, [lot])
    reached.add_all(family.changes())
  }

  expect reached == Set.of(["S1", "K", "S2", "A", "M"])

  // A later movement costs only its own lots.
  family.link("S2", ["T"])
  expect family.changes() == Set.of(["T"])
}

test "a retest ends a recall, even where the links form a cycle" {
  var family = Family {}
  for (source, lot) in [("K", "S1"), ("K", "A"), ("A", "K"), ("S1", "K")] {
    family.link(source, [lot])
  }

  family.recalls.add(mold, family.children, Map())
  expect family.changes() == Set.of(["S1", "K", "A"])

  family.recalls.retest(mold.retest())
  expect family.changes() == Set.of(["S1", "K", "A"])
  lots: List<LotName> = ["S1", "K", "A"]
  expect family.recalls.visits.across(each(:back, :onward), lots, lots) == []
}
