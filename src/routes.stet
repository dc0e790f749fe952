// Where a recall starts, and which steps it can take.
//
// It goes back from the recalled lot to each of its sources, turns there, and goes onward to all
// that was made from them.
import ./holds { Failure, Links, has }
import ./reports { LotName }

pub type Way = back | onward
pub data Trail { recall: Failure, way: Way }

// A recall's arrival at a lot. One that's going onward makes the lot a suspect.
pub data Visit { trail: Trail, lot: LotName }

pub fn Visit.start(recall: Failure) -> Visit {
  Visit { trail: Trail { recall, way: :back }, lot: recall.lot }
}

// The same recall at the same lot.
pub fn Visit.going(self, way: Way) -> Visit { Visit { ..self, trail: Trail { ..@trail, way } } }

pub data Routes {
  recalled: Set<Failure> = Set(),
  // Each test that a pass has named, with the lot that passed.
  retests: Set<Failure> = Set(),
  // The lots that were reported to have gone into each lot.
  parents: Links = Map(),
}

pub fn Routes.starts_at(self, visit: Visit) -> Bool {
  Trail { recall, way } = visit.trail
  way is :back and visit.lot == recall.lot and @recalled.has(recall) and not @retests.has(recall)
}

pub spec fn Routes.leads(self, from: Visit, to: Visit) -> Bool {
  from.trail.recall == to.trail.recall and match (from.trail.way, to.trail.way) {
    (:back, :back) => has(@parents, from.lot, to.lot)
    (:back, :onward) => from.lot == to.lot
    (:onward, :onward) => has(@parents, to.lot, from.lot)
    (:onward, :back) => false
  }
}

// These are the same links as the parents, turned round.
pub spec fn Routes.mirrors(self, children: Links) -> Bool {
  every source: LotName, lot: LotName { has(children, source, lot) == has(@parents, lot, source) }
}

pub fn Routes.steps_from(self, visit: Visit, children: Links) -> List<Visit> {
  proved require @mirrors(children)
  claim every next: Visit { result.has(next) == @leads(visit, next) }

  Visit { trail, lot } = visit
  match trail.way {
    :back =>
      [visit.going(:onward)] + linked(@parents, lot).map(source => Visit { trail, lot: source })
    :onward => linked(children, lot).map(made => Visit { trail, lot: made })
  }
}

pub fn linked(links: Links, lot: LotName) -> List<LotName> {
  claim every other: LotName { result.has(other) == has(links, lot, other) }

  others = links.get(lot) else return []
  others.keys()
}
