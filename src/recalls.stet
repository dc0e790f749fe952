// Which failed tests are recalls, and which lots they reach.
//
// A change only notes the visits that it may affect, and `update` then works them out. So a report
// is judged whole, whatever it links and books.
import ./holds { Failure, Links }
import ./reports { LotName }
import ./routes { Routes, Visit }
import ./visits { Visits }

pub type Recalls {
  pub readonly routes: Routes = Routes {},
  pub readonly visits: Visits = Visits.new(),
  pub readonly stale: Set<Visit> = Set(),
}

pub fn Recalls.new() -> Recalls { Recalls {} }

// The routes' links are only kept from the first recall on, so other folders don't pay for them.
pub fn Recalls.is_in_use(self) -> Bool { not @routes.recalled.is_empty() }

pub fn Recalls.add(
  edit self,
  recall: Failure,
  children: Links,
  booked: Map<LotName, List<LotName>>,
) {
  if not @is_in_use() {
    @routes.parents = holds.reversed(children)
    for lot, sources in booked { add_links(edit @routes.booked, [lot], sources) }
  }

  @routes.recalled.add(recall)
  @stale.add(Visit.start(recall))
}

// Notes that some of each source went into each of the lots.
pub fn Recalls.link(edit self, sources: [LotName], lots: [LotName]) {
  if not @is_in_use() { return }
  add_links(edit @routes.parents, lots, sources)
  @stale.extend(@visits.between(sources, lots))
}

// Notes that the lots have been booked from the sources.
pub fn Recalls.book(edit self, sources: [LotName], lots: [LotName]) {
  if not @is_in_use() { return }
  add_links(edit @routes.booked, lots, sources)
  @stale.extend(@visits.between(sources, lots))
}

// Notes that a pass of the lot has named the test. That ends a recall of the same lot, and vouches
// for this one in a recall of any other.
pub fn Recalls.retest(edit self, retest: Failure) {
  @routes.retests.add(retest)
  if @routes.recalled.has(retest) { @stale.add(Visit.start(retest)) }
  @stale.extend(@visits.across(:onward, [retest.lot], [retest.lot]))
  @stale.extend(@visits.between(routes.linked(@routes.booked, retest.lot), [retest.lot]))
}

// Returns the visits that it may have made or taken back.
pub fn Recalls.update(edit self, children: Links) -> Set<Visit> {
  if @stale.is_empty() { return Set() }
  @visits.update(replace(edit @stale, Set()), @routes, children)
}

fn add_links(edit links: Links, lots: [LotName], sources: [LotName]) {
  for lot in lots { links.get_or_insert(lot, Set()).extend(sources) }
}
