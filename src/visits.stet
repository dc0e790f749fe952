// Where each recall has got to. A change to the routes only costs as much as the part that it
// affects, since a bulk lot may have tens of thousands of sacks, each with its own reports.
import ./holds { Links }
import ./reports { LotName }
import ./routes { Routes, Trail, Visit, Way }

pub type Visits {
  // Visits are numbered as they're made.
  numbers: Map<LotName, Map<Trail, Int>> = Map(),
  count: Int = 0,
}

pub fn Visits.new() -> Visits { Visits {} }

pub fn Visits.number(self, trail: Trail, lot: LotName) -> Int? {
  (try @numbers.get(lot)).get(trail)
}

pub fn Visits.has(self, visit: Visit) -> Bool { @number(visit.trail, visit.lot) is not none }

// Returns the visits that a recall could make by a step between these sources and these lots.
pub fn Visits.between(self, sources: [LotName], lots: [LotName]) -> List<Visit> {
  @across(:onward, sources, lots) + @across(:back, lots, sources)
}

// Returns the visits that would follow if those that are going this way at any of the first lots
// stepped to each of the second.
pub fn Visits.across(self, way: Way, from: [LotName], to: [LotName]) -> List<Visit> {
  var trails = Set<Trail>()
  for lot in from {
    if @numbers.get(lot) is some(here) { trails.extend(here.keys()) }
  }

  trails.keys()
    .filter(trail => trail.way == way)
    .flat_map(trail => to.map(lot => Visit { trail, lot }))
}

// A recall starts here, or steps here from a visit that has been made. If this one has been made
// too, that one has to be earlier, or the lots of a cycle would keep each other suspects.
fn Visits.has_cause(self, visit: Visit, routes: Routes, children: Links) -> Bool {
  Visit { trail, lot } = visit
  own = @number(trail, lot) else @count
  match trail.way {
    :back => {
      if routes.starts_at(visit) { return true }
      made = children.get(lot) else return false
      made.any(each => @is_before(trail, each, own) and routes.carries(trail.recall, lot, each))
    }
    :onward => {
      is_source = @is_before(Trail { ..trail, way: :back }, lot, own)
      if is_source and not routes.is_vouched_for(lot, trail.recall) { return true }
      sources = routes.parents.get(lot) else return false
      sources.any(each => @is_before(trail, each, own) and routes.carries(trail.recall, each, lot))
    }
  }
}

fn Visits.is_before(self, trail: Trail, lot: LotName, limit: Int) -> Bool {
  @number(trail, lot) is some(number) and number < limit
}

// Catches up with a change to the routes, which may have given or taken the causes of the stale
// visits. Returns the visits that it may have made or taken back.
pub fn Visits.update(edit self, stale: Set<Visit>, routes: Routes, children: Links) -> Set<Visit> {
  // It goes a wave at a time, so that a blend is looked at once, and not for each of its sources.
  var changed = Set<Visit>(), wave = copy stale
  while not wave.is_empty() { wave = @take_back(wave, routes, children, edit changed) }

  // Some of those may be reached by another route.
  var waiting = (stale.keys() + changed.keys()).filter(
    visit => not @has(visit) and @has_cause(visit, routes, children)
  )
  while waiting.pop() is some(visit) {
    if @has(visit) { continue }
    @add(visit)
    changed.add(visit)
    waiting.append(routes.steps_from(visit, children))
  }

  changed
}

// Takes back those of these visits that have no cause. Returns the ones that they led to.
fn Visits.take_back(
  edit self,
  wave: Set<Visit>,
  routes: Routes,
  children: Links,
  edit changed: Set<Visit>,
) -> Set<Visit> {
  var next = Set<Visit>()
  for visit in wave {
    if not @has(visit) or @has_cause(visit, routes, children) { continue }
    @remove(visit)
    changed.add(visit)
    next.extend(routes.steps_from(visit, children))
  }

  next
}

fn Visits.add(edit self, visit: Visit) {
  @numbers.get_or_insert(visit.lot, Map()).put(visit.trail, @count)
  @count += 1
}

fn Visits.remove(edit self, visit: Visit) { @numbers[visit.lot].swap_remove(visit.trail) }
