// Which failed tests are recalls, and which lots they reach.
//
// A change only notes the visits that it may affect, and `update` then works them out. So a report
// is judged whole, whatever it links and books.
import ./holds { Failure, Links }
import ./reports { LotName }
import ./routes { Routes, Visit }
import ./visits { Visits }

pub type Recalls {
  pub readonly routes: Routes = Routes {},
  pub readonly visits: Visits = Visits.new(),
  pub readonly stale: Set<Visit> = Set(),
}

pub fn Recalls.new() -> Recalls { Recalls {} }

// The routes' links are only kept from the first recall on, so other folders don't pay for them.
pub fn Recalls.is_in_use(self) -> Bool { not @routes.recalled.is_empty() }

pub fn Recalls.add(edit self, recall: Failure, children: Links) {
  if not @is_in_use() { @routes.parents = holds.reversed(children) }
  @routes.recalled.add(recall)
  @stale.add(Visit.start(recall))
}

// Notes that some of each source went into each of the lots.
pub fn Recalls.link(edit self, sources: [LotName], lots: [LotName]) {
  if not @is_in_use() { return }
  for lot in lots { @routes.parents.get_or_insert(lot, Set()).extend(sources) }
  @stale.extend(@visits.across(:onward, sources, lots) + @visits.across(:back, lots, sources))
}

// Notes that a pass of the lot has named the test.
pub fn Recalls.retest(edit self, retest: Failure) {
  @routes.retests.add(retest)
  if @routes.recalled.has(retest) { @stale.add(Visit.start(retest)) }
}

// Returns the visits that it may have made or taken back.
pub fn Recalls.update(edit self, children: Links) -> Set<Visit> {
  if @stale.is_empty() { return Set() }
  @visits.update(replace(edit @stale, Set()), @routes, children)
}
