// What's known of one warehouse's feed, so that its clearances can be kept back while a return of
// them may be on its way. `Dispatcher.may_send` has the rule.
//
// Time is told here by the warehouse's notice numbers.
import ./reports { Return }

pub type Gate {
  // The returns that have been read and not decided, by the request that they name.
  returns: Map<Text, Set<Return>> = Map(),
  // The clearances up to this number have missed their first chance to be sent.
  pub readonly missed: Int = 0,
  // Since then, the feed has been read to its end by a pass that began after this notice was made.
  pub readonly read_after_notice: Int = 0,
  // While this stays the same, no clearance has been let through.
  pub readonly openings: Int = 0,
}
  claim every method except [return_decided] {
    every sent: Return {
      if (old self).awaits(sent) { @awaits(sent) }
    }
  }
  claim every method except [feed_read] { @read_after_notice <= max(old @read_after_notice, 0) }

// The return has been read, and not decided.
pub spec fn Gate.awaits(self, sent: Return) -> Bool {
  @returns.has(sent.request) and @returns[sent.request].has(sent)
}

pub fn Gate.new() -> Gate { Gate {} }

pub fn Gate.has_return_of(self, request: Text) -> Bool { @returns.has(request) }

pub fn Gate.return_read(edit self, sent: Return) {
  claim @awaits(sent)

  @returns.get_or_insert(sent.request, Set()).add(sent)
}

pub fn Gate.return_decided(edit self, sent: Return) {
  claim every other: Return {
    if other != sent and (old self).awaits(other) { @awaits(other) }
  }

  edit undecided = @returns.get(sent.request) else return
  undecided.swap_remove(sent)
  if undecided.is_empty() {
    @returns.swap_remove(sent.request)
    @openings += 1
  }
}

pub fn Gate.put_off(edit self, count: Int) {
  @missed = count
  @read_after_notice = 0
}

// Returns false if that lets nothing through.
pub fn Gate.feed_read(edit self, count: Int) -> Bool {
  claim @read_after_notice == max(old @read_after_notice, count)

  if count <= @read_after_notice { return false }
  @read_after_notice = count
  @openings += 1
  true
}
