// The movements that can't go on the books until their sources have been reported.
import ./reports { LotName, PartyName }
import ./stock { Movement }

// Identifies the report that a movement came in.
pub data Origin { warehouse: PartyName, id: Text }

pub type Parking {
  pub readonly movements: Map<Origin, Movement> = Map(),
  // The lots that those movements will make. Nothing else may take their names.
  promised: Map<LotName, Origin> = Map(),
  // Each movement waits for one source at a time. One that was replaced may still be listed.
  waiting: Map<LotName, List<Origin>> = Map(),
}

pub fn Parking.new() -> Parking { Parking {} }

pub fn Parking.maker_of(self, lot: LotName) -> read Origin? { @promised.get(lot) }

// This replaces any movement of the same origin.
pub fn Parking.add(edit self, origin: Origin, movement: Movement) {
  claim @movements.get(origin) == movement
  claim every other: Origin {
    other == origin or @movements.get(other) == (old @movements).get(other)
  }

  @remove(origin)
  for part in movement.into { @promised[part.lot] = origin }
  @movements[origin] = movement
}

pub fn Parking.remove(edit self, origin: Origin) {
  claim not @movements.has(origin)
  claim every other: Origin {
    other == origin or @movements.get(other) == (old @movements).get(other)
  }

  movement = @movements.swap_remove(origin) else return
  for part in movement.into { @promised.swap_remove(part.lot) }
}

pub fn Parking.wait(edit self, origin: Origin, source: LotName) {
  @waiting.get_or_insert(source, []).push(origin)
}

// Returns the movements that were waiting for this lot, in the order that they began to.
pub fn Parking.wake(edit self, source: LotName) -> List<Origin> {
  @waiting.swap_remove(source) else []
}
