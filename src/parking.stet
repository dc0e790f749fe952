// The movements that can't go on the books until their sources have been reported.
import ./reports { LotName, PartyName }
import ./stock { Movement }

// Identifies the report that a movement came in.
pub data Origin { warehouse: PartyName, id: Text }

pub type Parking {
  pub readonly movements: Map<Origin, Movement> = Map(),
  // The lots that those movements will make. Nothing else may take their names.
  promised: Map<LotName, Origin> = Map(),
  // Each movement waits for one source at a time. One that was replaced may still be listed.
  waiting: Map<LotName, List<Origin>> = Map(),
}
  claim every lot: LotName, origin: Origin {
    (@promised.get(lot) == origin) == (@movements.has(origin) and @movements[origin].makes(lot))
  }

pub spec fn Parking.waits_for(self, origin: Origin, source: LotName) -> Bool {
  @waiting.has(source) and @waiting[source].has(origin)
}

pub fn Parking.new() -> Parking { Parking {} }

pub fn Parking.maker_of(self, lot: LotName) -> read Origin? { @promised.get(lot) }

// This replaces any movement of the same origin.
pub fn Parking.add(edit self, origin: Origin, movement: Movement) {
  proved require every part in movement.into { (@maker_of(part.lot) else origin) == origin }
  claim @movements.get(origin) == movement
  claim every other: Origin {
    other == origin or @movements.get(other) == (old @movements).get(other)
  }

  @remove(origin)
  spec before = @promised
  for at, part in movement.into {
    invariant every lot: LotName {
      @promised.get(lot)
        == if movement.into[..at].any(done => done.lot == lot) { origin } else { before.get(lot) }
    }

    @promised[part.lot] = origin
  }

  @movements[origin] = movement
}

pub fn Parking.remove(edit self, origin: Origin) {
  claim not @movements.has(origin)
  claim every other: Origin {
    other == origin or @movements.get(other) == (old @movements).get(other)
  }

  movement = @movements.swap_remove(origin) else return
  for at, part in movement.into {
    invariant every lot: LotName {
      @promised.get(lot)
        == if movement.into[..at].any(done => done.lot == lot) {
          none
        } else {
          (old @promised).get(lot)
        }
    }

    @promised.swap_remove(part.lot)
  }
}

pub fn Parking.wait(edit self, origin: Origin, source: LotName) {
  claim every other: Origin, lot: LotName {
    @waits_for(other, lot)
      == ((old self).waits_for(other, lot) or (other == origin and lot == source))
  }

  @waiting.get_or_insert(source, []).push(origin)
}

// Returns the movements that were waiting for each of these lots, in the order that they began to.
pub fn Parking.wake(edit self, sources: [LotName]) -> List<Origin> {
  claim every origin: Origin, lot: LotName {
    if (old self).waits_for(origin, lot) {
      if sources.has(lot) { result.has(origin) } else { @waits_for(origin, lot) }
    }
  }

  var woken = List<Origin>()
  for source in sources { woken.append(@waiting.swap_remove(source) else []) }

  woken
}
