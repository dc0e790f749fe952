// Which failed tests are recalls, and which lots they reach.
//
// A change only notes the visits that it may affect, and `update` then works them out. So a report
// is judged whole, whatever it links and books.
import ./holds { Failure, Holds, Retest }
import ./links { Links, add_links, has, has_added }
import ./reports { LotName }
import ./routes { Routes, Visit }
import ./visits { Visits }

pub type Sources = Map<LotName, List<LotName>>

pub type Recalls {
  pub readonly routes: Routes = Routes {},
  pub readonly visits: Visits = Visits.new(),
  pub readonly stale: Set<Visit> = Set(),
}
  claim every visit: Visit { @stale.has(visit) or @visits.is_right(visit, @routes) }
  claim @visits.are_of(@routes.recalled)
  claim every recall in @routes.recalled { not recall.suspect }
  claim @is_in_use() or @stale.is_empty()

  claim every method except [update, mark_suspects] { identical(@visits, old @visits) }
  claim every method except [add] { identical(@routes.recalled, old @routes.recalled) }
  claim every method except [retest] { identical(@routes.retests, old @routes.retests) }
  claim every method except [add, link] { identical(@routes.parents, old @routes.parents) }
  claim every method except [add, book] { identical(@routes.booked, old @routes.booked) }

// The routes have these links, and these booked sources.
pub spec fn Recalls.follows(self, children: Links, booked: Sources) -> Bool {
  if @is_in_use() {
    @routes.mirrors(children) and every source: LotName, lot: LotName {
      has(@routes.booked, lot, source) == (booked.has(lot) and booked[lot].has(source))
    }
  } else {
    true
  }
}

pub spec fn Recalls.reaches(self, recall: Failure, lot: LotName) -> Bool {
  @visits.has(Visit.onward(recall, lot))
}

// The holds have each lot that a recall reaches as a suspect, and no other.
pub spec fn Recalls.is_marked_in(self, held: Holds) -> Bool {
  every failure: Failure, lot: LotName {
    if failure.suspect {
      held.marks.has(lot, failure) == @reaches(failure.as_plain(), lot)
    }
  }
}

pub fn Recalls.new() -> Recalls { Recalls {} }

// The routes' links are only kept from the first recall on, so other folders don't pay for them.
pub fn Recalls.is_in_use(self) -> Bool { not @routes.recalled.is_empty() }

pub fn Recalls.add(edit self, recall: Failure, children: Links, booked: Sources) {
  proved require @follows(children, booked) and not recall.suspect
  claim @follows(children, booked)
  claim every other: Failure {
    @routes.recalled.has(other) == (other == recall or (old @routes).recalled.has(other))
  }

  if not @is_in_use() {
    @routes.parents = links.reversed(children)
    @routes.booked = links.from_lists(booked)
  }

  @routes.recalled.add(recall)
  @stale.add(Visit.start(recall))
}

// Notes that some of each source went into each of the lots.
pub fn Recalls.link(edit self, sources: [LotName], lots: [LotName]) {
  claim if @is_in_use() {
    has_added(@routes.parents, old @routes.parents, lots, sources)
  }

  if not @is_in_use() { return }
  add_links(edit @routes.parents, lots, sources)
  @stale.extend(@visits.between(sources, lots))
}

// Notes that the lots have been booked from the sources.
pub fn Recalls.book(edit self, sources: [LotName], lots: [LotName]) {
  claim if @is_in_use() { has_added(@routes.booked, old @routes.booked, lots, sources) }

  if not @is_in_use() { return }
  add_links(edit @routes.booked, lots, sources)
  @stale.extend(@visits.between(sources, lots))
}

// It may end a recall of its own lot, or vouch for that lot in a recall of any other.
pub fn Recalls.retest(edit self, retest: Retest) {
  claim every other: Retest {
    @routes.retests.has(other) == (other == retest or (old @routes).retests.has(other))
  }

  if @is_in_use() {
    @stale.add(Visit.start(retest.failure()))
    @stale.extend(@visits.across(:onward, [retest.lot], [retest.lot]))
    @stale.extend(@visits.between(links.linked(@routes.booked, retest.lot), [retest.lot]))
  }

  @routes.retests.add(retest)
}

// Returns the visits that it may have made or removed.
fn Recalls.update(edit self, children: Links) -> Set<Visit> {
  proved require if @is_in_use() { @routes.mirrors(children) }
  claim @stale.is_empty()
  claim every visit: Visit {
    result.has(visit) or @visits.has(visit) == (old @visits).has(visit)
  }

  claim every visit in result { @routes.recalled.has(visit.trail.recall) }

  if @stale.is_empty() { return Set() }
  @visits.update(replace(edit @stale, Set()), @routes, children)
}

// Returns the lots whose holds it may have changed.
pub fn Recalls.mark_suspects(edit self, edit held: Holds) -> Set<LotName> {
  proved require if @is_in_use() { @routes.mirrors(held.children) }
  proved require @is_marked_in(held)
  claim @stale.is_empty() and @is_marked_in(held)
  claim every lot: LotName { result.has(lot) or held.agrees_on(old held, lot) }
  claim identical(held.children, old held.children)
    and identical(held.failed, old held.failed)
    and identical(held.retests, old held.retests)

  var touched = Set<LotName>()
  changed = @update(held.children)
  for visit in changed {
    invariant every failure: Failure, lot: LotName {
      if failure.suspect and not _rest.has(Visit.onward(failure.as_plain(), lot)) {
        held.marks.has(lot, failure) == @reaches(failure.as_plain(), lot)
      }
    }

    invariant every lot: LotName { touched.has(lot) or held.agrees_on(old held, lot) }

    if visit.trail.way is :back { continue }
    held.set_suspect(visit.trail.recall, visit.lot, @visits.has(visit))
    touched.add(visit.lot)
  }

  touched
}
