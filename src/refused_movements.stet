// The splits and blends that the books refused, and that haven't been corrected.
import ./links { Links, add_links, has, linked }
import ./parking { Origin }
import ./reports { LotName, Mixing }

pub type RefusedMovements {
  pub readonly by_origin: Map<Origin, Mixing> = Map(),
  // Which of those name each lot as made.
  makers: Map<LotName, Set<Origin>> = Map(),
  // What went into each lot by movements with no id, which can't be corrected.
  pub readonly lasting: Links = Map(),
}
  claim every lot: LotName, origin: Origin {
    has(@makers, lot, origin) == (@by_origin.has(origin) and @by_origin[origin].makes(lot))
  }

pub fn RefusedMovements.new() -> RefusedMovements { RefusedMovements {} }

pub fn RefusedMovements.add(edit self, origin: Origin, mixing: Mixing) {
  proved require not @by_origin.has(origin)
  claim @by_origin.get(origin) == mixing
  claim every other: Origin {
    other == origin or @by_origin.get(other) == (old @by_origin).get(other)
  }

  for at, part in mixing.into {
    invariant every lot: LotName, other: Origin {
      has(@makers, lot, other)
        == (has(old @makers, lot, other)
          or (other == origin and mixing.into[..at].any(done => done.lot == lot)))
    }

    @makers.get_or_insert(part.lot, Set()).add(origin)
  }

  @by_origin[origin] = mixing
}

pub fn RefusedMovements.add_lasting(edit self, mixing: Mixing) {
  claim every source: LotName, lot: LotName {
    has(@lasting, lot, source)
      == (has(old @lasting, lot, source) or (mixing.draws_on(source) and mixing.makes(lot)))
  }

  add_links(edit @lasting, mixing.into.map(part => part.lot), mixing.from.map(part => part.lot))
}

pub fn RefusedMovements.remove(edit self, origin: Origin) {
  claim not @by_origin.has(origin)
  claim every other: Origin {
    other == origin or @by_origin.get(other) == (old @by_origin).get(other)
  }

  mixing = @by_origin.swap_remove(origin) else return
  for at, part in mixing.into {
    invariant every lot: LotName, other: Origin {
      has(@makers, lot, other)
        == (has(old @makers, lot, other)
          and not (other == origin and mixing.into[..at].any(done => done.lot == lot)))
    }

    @makers[part.lot].swap_remove(origin)
  }
}

// One of the movements says that some of the source went into the lot.
pub spec fn RefusedMovements.is_source(self, source: LotName, lot: LotName) -> Bool {
  has(@lasting, lot, source) or any origin: Origin {
    @by_origin.has(origin) and @by_origin[origin].draws_on(source) and @by_origin[origin].makes(lot)
  }
}

pub fn RefusedMovements.sources_of(self, lot: LotName) -> List<LotName> {
  claim every source: LotName { result.has(source) == @is_source(source, lot) }

  var sources = linked(@lasting, lot)
  origins = @makers.get(lot) else return sources
  for origin in origins {
    invariant every source: LotName {
      if has(@lasting, lot, source) { sources.has(source) }
    }

    invariant every source in sources { @is_source(source, lot) }
    invariant every done: Origin, source: LotName {
      if origins.has(done)
          and not _rest.has(done)
          and @by_origin.has(done)
          and @by_origin[done].draws_on(source) {
        sources.has(source)
      }
    }

    sources.append(@by_origin[origin].from.map(part => part.lot))
  }

  sources
}
