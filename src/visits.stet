// Where each recall has got to. A change to the routes only costs as much as the part that it
// affects, since a bulk lot may have tens of thousands of sacks, each with its own reports.
import ./holds { Failure }
import ./links { Links }
import ./reports { LotName }
import ./routes { Routes, Trail, Visit, Way }

pub type Visits {
  // Visits are numbered as they're made.
  numbers: Map<LotName, Map<Trail, Int>> = Map(),
  count: Int = 0,
}
  claim @count >= 0
  claim every trail: Trail, lot: LotName {
    if @number(trail, lot) is some(number) { 0 <= number < @count }
  }

// The first has been made, and the second was made after it or not at all.
pub spec fn Visits.precedes(self, first: Visit, second: Visit) -> Bool {
  @number(first.trail, first.lot) is some(early)
    and (if @number(second.trail, second.lot) is some(late) { early < late } else { true })
}

// A recall starts here, or steps here from an earlier visit. If any visit would do, the lots of a
// cycle would keep each other suspects.
pub spec fn Visits.is_caused(self, visit: Visit, routes: Routes) -> Bool {
  routes.starts_at(visit)
    or any from: Visit { @precedes(from, visit) and routes.leads(from, visit) }
}

pub spec fn Visits.is_right(self, visit: Visit, routes: Routes) -> Bool {
  @has(visit) == @is_caused(visit, routes)
}

pub spec fn Visits.are_of(self, recalled: Set<Failure>) -> Bool {
  every visit: Visit {
    if @has(visit) { recalled.has(visit.trail.recall) }
  }
}

pub fn Visits.new() -> Visits {
  claim every visit: Visit { not result.has(visit) }

  Visits {}
}

pub fn Visits.number(self, trail: Trail, lot: LotName) -> Int? {
  (try @numbers.get(lot)).get(trail)
}

pub fn Visits.has(self, visit: Visit) -> Bool { @number(visit.trail, visit.lot) is not none }

// Returns the visits that a recall could make by a step between these sources and these lots.
pub fn Visits.between(self, sources: [LotName], lots: [LotName]) -> List<Visit> {
  claim every from: Visit, to: Visit {
    if @has(from) and from.trail == to.trail and match from.trail.way {
      :onward => sources.has(from.lot) and lots.has(to.lot)
      :back => lots.has(from.lot) and sources.has(to.lot)
    } {
      result.has(to)
    }
  }

  @across(:onward, sources, lots) + @across(:back, lots, sources)
}

// Returns the visits that would follow if those that are going this way at any of the first lots
// stepped to each of the second.
pub fn Visits.across(self, way: Way, from: [LotName], to: [LotName]) -> List<Visit> {
  claim every visit: Visit, lot: LotName {
    if @has(visit) and visit.trail.way == way and from.has(visit.lot) and to.has(lot) {
      result.has(Visit { ..visit, lot })
    }
  }

  var trails = Set<Trail>()
  for at, lot in from {
    invariant every visit: Visit {
      if @has(visit) and from[..at].has(visit.lot) { trails.has(visit.trail) }
    }

    if @numbers.get(lot) is some(here) { trails.extend(here.keys()) }
  }

  trails.keys()
    .filter(trail => trail.way == way)
    .flat_map(trail => to.map(lot => Visit { trail, lot }))
}

fn Visits.has_cause(self, visit: Visit, routes: Routes, children: Links) -> Bool {
  proved require routes.mirrors(children)
  claim result == @is_caused(visit, routes)

  Visit { trail, lot } = visit
  own = @number(trail, lot) else @count
  match trail.way {
    :back => {
      if routes.starts_at(visit) { return true }
      made = children.get(lot) else return false
      made.any(each => @is_before(trail, each, own) and routes.carries(trail.recall, lot, each))
    }
    :onward => {
      is_source = @is_before(Trail { ..trail, way: :back }, lot, own)
      if is_source and not routes.is_vouched_for(lot, trail.recall) { return true }
      sources = routes.parents.get(lot) else return false
      sources.any(each => @is_before(trail, each, own) and routes.carries(trail.recall, each, lot))
    }
  }
}

fn Visits.is_before(self, trail: Trail, lot: LotName, limit: Int) -> Bool {
  @number(trail, lot) is some(number) and number < limit
}

// Catches up with a change to the routes, which may have given or taken the causes of the stale
// visits. Returns the visits that it may have made or removed.
pub fn Visits.update(edit self, stale: Set<Visit>, routes: Routes, children: Links) -> Set<Visit> {
  proved require routes.mirrors(children) and @are_of(routes.recalled)
  proved require every visit: Visit { stale.has(visit) or @is_right(visit, routes) }
  claim @are_of(routes.recalled) and every visit: Visit { @is_right(visit, routes) }
  claim every visit: Visit { result.has(visit) or @has(visit) == (old self).has(visit) }
  claim every visit in result { routes.recalled.has(visit.trail.recall) }

  // It goes a wave at a time, so that a blend is looked at once, and not for each of its sources.
  var changed = Set<Visit>(), wave = copy stale
  while not wave.is_empty() {
    invariant @has_removed(changed, old self)

    // So once there's no wave left, each visit that remains has a cause.
    invariant every visit: Visit {
      if @has(visit) { wave.has(visit) or @is_caused(visit, routes) }
    }

    wave = @remove_uncaused(wave, routes, children, edit changed)
  }

  prove every visit: Visit {
    if @is_caused(visit, routes) and not @has(visit) { stale.has(visit) or changed.has(visit) }
  }

  // Some of those may be reached by another route.
  missing = @missing_from(stale.union(changed), routes, children)
  changed.union(@spread(missing, routes, children))
}

// Returns those of these visits that have a cause, and haven't been made.
fn Visits.missing_from(self, visits: Set<Visit>, routes: Routes, children: Links) -> List<Visit> {
  proved require routes.mirrors(children)
  claim every visit: Visit {
    result.has(visit) == (visits.has(visit) and not @has(visit) and @is_caused(visit, routes))
  }

  var missing = List<Visit>()
  for next in visits {
    invariant every visit: Visit {
      missing.has(visit)
        == (visits.has(visit)
          and not _rest.has(visit)
          and not @has(visit)
          and @is_caused(visit, routes))
    }

    if not @has(next) and @has_cause(next, routes, children) { missing.push(next) }
  }

  missing
}

// Makes these visits, and all that they lead to. Returns those that it made.
fn Visits.spread(
  edit self,
  take waiting: List<Visit>,
  routes: Routes,
  children: Links,
) -> Set<Visit> {
  proved require routes.mirrors(children) and @are_of(routes.recalled)
  proved require every visit: Visit {
    (@has(visit) or waiting.has(visit)) == @is_caused(visit, routes)
  }

  claim @are_of(routes.recalled) and every visit: Visit { @is_right(visit, routes) }
  claim every visit: Visit { @has(visit) == (result.has(visit) or (old self).has(visit)) }

  var made = Set<Visit>()
  while waiting.pop() is some(next) {
    invariant @are_of(routes.recalled)
    invariant every visit: Visit {
      (@has(visit) or waiting.has(visit)) == @is_caused(visit, routes)
    }

    invariant every visit: Visit { @has(visit) == (made.has(visit) or (old self).has(visit)) }

    if @has(next) { continue }
    @add(next)
    made.add(next)
    waiting.append(routes.steps_from(next, children))
  }

  made
}

// It has just the earlier visits, with the same numbers, but for these.
spec fn Visits.has_removed(self, removed: Set<Visit>, earlier: Visits) -> Bool {
  every visit: Visit {
    if removed.has(visit) {
      earlier.has(visit) and not @has(visit)
    } else {
      @number(visit.trail, visit.lot) == earlier.number(visit.trail, visit.lot)
    }
  }
}

// Removes those of these visits that have no cause. Returns the ones that they led to.
fn Visits.remove_uncaused(
  edit self,
  wave: Set<Visit>,
  routes: Routes,
  children: Links,
  edit changed: Set<Visit>,
) -> Set<Visit> {
  proved require routes.mirrors(children)
  proved require every visit: Visit {
    if @has(visit) { wave.has(visit) or @is_caused(visit, routes) }
  }

  claim every visit: Visit {
    if @has(visit) { result.has(visit) or @is_caused(visit, routes) }
  }

  claim every earlier: Visits {
    if (old self).has_removed(old changed, earlier) { @has_removed(changed, earlier) }
  }

  var next = Set<Visit>()
  for visit in wave {
    invariant every each: Visit {
      if @has(each) {
        _rest.has(each) or next.has(each) or @is_caused(each, routes)
      }
    }

    invariant every earlier: Visits {
      if (old self).has_removed(old changed, earlier) { @has_removed(changed, earlier) }
    }

    if not @has(visit) or @has_cause(visit, routes, children) { continue }
    @remove(visit)
    changed.add(visit)
    next.extend(routes.steps_from(visit, children))
  }

  next
}

fn Visits.add(edit self, visit: Visit) {
  claim every trail: Trail, lot: LotName {
    @number(trail, lot)
      == if trail == visit.trail and lot == visit.lot {
        old @count
      } else {
        (old self).number(trail, lot)
      }
  }

  @numbers.get_or_insert(visit.lot, Map()).put(visit.trail, @count)
  @count += 1
}

fn Visits.remove(edit self, visit: Visit) {
  claim every trail: Trail, lot: LotName {
    @number(trail, lot)
      == if trail == visit.trail and lot == visit.lot {
        none
      } else {
        (old self).number(trail, lot)
      }
  }

  @numbers[visit.lot].swap_remove(visit.trail)
}
