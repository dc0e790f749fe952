// Keeps one warehouse's clearances back while a return of them may be on its way.
//
// A return that has been read keeps its request's clearance back until it's decided. One that's
// still in the feed can't be seen. A request has just waited for that feed, so its clearance goes
// at once. But if that has been held up, by a hold, a restart or a failed write, it waits until the
// feed has been read to its end again.
//
// Time is told here by the warehouse's notice numbers.
import ./reports { Return }

pub type Gate {
  // The returns that have been read and not decided, by the request that they name.
  returns: Map<Text, Set<Return>> = Map(),
  // The clearances up to this number have missed their first chance to be sent.
  missed: Int = 0,
  // Since then, the feed has been read to its end by a pass that began after this notice was made.
  pub readonly read_past: Int = 0,
  // While this stays the same, no clearance has been let through.
  pub readonly openings: Int = 0,
}
  claim every method except [return_decided] {
    every sent: Return {
      if (old self).awaits(sent) { @awaits(sent) }
    }
  }
  claim every method except [feed_read] { @read_past <= max(old @read_past, 0) }

// The return has been read, and not decided.
pub spec fn Gate.awaits(self, sent: Return) -> Bool {
  @returns.has(sent.request) and @returns[sent.request].has(sent)
}

pub fn Gate.new() -> Gate { Gate {} }

// `last_order` is the number of the latest hold or lift of the clearance's lot.
pub fn Gate.allows(self, request: Text, notice: Int, last_order: Int) -> Bool {
  was_held_up = notice <= @missed or notice < last_order
  not @returns.has(request) and (not was_held_up or @read_past >= max(notice, last_order))
}

pub fn Gate.return_read(edit self, sent: Return) {
  claim @awaits(sent)

  @returns.get_or_insert(sent.request, Set()).add(sent)
}

pub fn Gate.return_decided(edit self, sent: Return) {
  claim every other: Return {
    if other != sent and (old self).awaits(other) { @awaits(other) }
  }

  edit undecided = @returns.get(sent.request) else return
  undecided.swap_remove(sent)
  if undecided.is_empty() {
    @returns.swap_remove(sent.request)
    @openings += 1
  }
}

pub fn Gate.put_off(edit self, count: Int) {
  @missed = count
  @read_past = 0
}

// Returns false if that lets nothing through.
pub fn Gate.feed_read(edit self, count: Int) -> Bool {
  claim @read_past == max(old @read_past, count)

  if count <= @read_past { return false }
  @read_past = count
  @openings += 1
  true
}
