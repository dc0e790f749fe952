// The splits and blends that the books refused, and that haven't been corrected.
import ./holds { has }
import ./parking { Origin }
import ./reports { LotName }
import ./stock { Movement }

pub type Refusals {
  pub readonly movements: Map<Origin, Movement> = Map(),
  // Which of those name each lot as made.
  makers: Map<LotName, Set<Origin>> = Map(),
}
  claim every lot: LotName, origin: Origin {
    has(@makers, lot, origin) == (@movements.has(origin) and @movements[origin].makes(lot))
  }

pub fn Refusals.new() -> Refusals { Refusals {} }

pub fn Refusals.add(edit self, origin: Origin, movement: Movement) {
  proved require not @movements.has(origin)

  for part in movement.into { @makers.get_or_insert(part.lot, Set()).add(origin) }
  @movements[origin] = movement
}

pub fn Refusals.remove(edit self, origin: Origin) {
  movement = @movements.swap_remove(origin) else return
  for part in movement.into { @makers[part.lot].swap_remove(origin) }
}

// One of the movements says that some of the source went into the lot.
pub spec fn Refusals.is_source(self, source: LotName, lot: LotName) -> Bool {
  any origin: Origin {
    @movements.has(origin) and @movements[origin].draws_on(source) and @movements[origin].makes(lot)
  }
}

pub fn Refusals.sources_of(self, lot: LotName) -> List<LotName> {
  claim every source: LotName { result.has(source) == @is_source(source, lot) }

  origins = @makers.get(lot) else return []
  var sources = List<LotName>()
  for origin in origins {
    sources.append(@movements[origin].from.map(part => part.lot))
  }

  sources
}
