// Where a recall starts, and which steps it can take.
//
// It goes back from the recalled lot to each of its sources, turns there, and goes onward to all
// that was made from them. It doesn't turn at a lot that's vouched for, or step between that and
// the lots that it was booked from.
import ./holds { Failure, Retest }
import ./links { Links, has, is_linked, linked }
import ./reports { LotName }

pub type Way = back | onward
pub data Trail { recall: Failure, way: Way }

// A recall's arrival at a lot. One that's going onward makes the lot a suspect.
pub data Visit { trail: Trail, lot: LotName }

pub fn Visit.start(recall: Failure) -> Visit {
  Visit { trail: Trail { recall, way: :back }, lot: recall.lot }
}

pub spec fn Visit.onward(recall: Failure, lot: LotName) -> Visit {
  Visit { trail: Trail { recall, way: :onward }, lot }
}

// The same recall at the same lot.
pub fn Visit.going(self, way: Way) -> Visit { Visit { ..self, trail: Trail { ..@trail, way } } }

pub data Routes {
  recalled: Set<Failure> = Set(),
  retests: Set<Retest> = Set(),
  // The lots that were reported to have gone into each lot.
  parents: Links = Map(),
  // Those that it was booked from. A blend may have thousands, which a list is too slow to search.
  booked: Links = Map(),
}

pub fn Routes.is_vouched_for(self, lot: LotName, recall: Failure) -> Bool {
  @retests.has(Retest { lot, test: recall.test })
}

// The recall travels either way between the lot and this source.
pub fn Routes.carries(self, recall: Failure, source: LotName, lot: LotName) -> Bool {
  is_linked(@parents, lot, source)
    and not (@is_vouched_for(lot, recall) and is_linked(@booked, lot, source))
}

pub fn Routes.starts_at(self, visit: Visit) -> Bool {
  Trail { recall, way } = visit.trail
  way is :back
    and visit.lot == recall.lot
    and @recalled.has(recall)
    and not @retests.has(recall.retest())
}

pub spec fn Routes.leads(self, from: Visit, to: Visit) -> Bool {
  recall = from.trail.recall
  to.trail.recall == recall and match (from.trail.way, to.trail.way) {
    (:back, :back) => @carries(recall, to.lot, from.lot)
    (:back, :onward) => from.lot == to.lot and not @is_vouched_for(to.lot, recall)
    (:onward, :onward) => @carries(recall, from.lot, to.lot)
    (:onward, :back) => false
  }
}

// These are the same links as the parents, turned round.
pub spec fn Routes.mirrors(self, children: Links) -> Bool {
  every source: LotName, lot: LotName { has(children, source, lot) == has(@parents, lot, source) }
}

pub fn Routes.steps_from(self, visit: Visit, children: Links) -> List<Visit> {
  proved require @mirrors(children)
  claim every next: Visit { result.has(next) == @leads(visit, next) }

  Visit { trail, lot } = visit
  match trail.way {
    :back => {
      sources = linked(@parents, lot).filter(source => @carries(trail.recall, source, lot))
      var steps = sources.map(source => Visit { trail, lot: source })
      if not @is_vouched_for(lot, trail.recall) { steps.insert(0, visit.going(:onward)) }
      steps
    }
    :onward => linked(children, lot)
      .filter(made => @carries(trail.recall, lot, made))
      .map(made => Visit { trail, lot: made })
  }
}
