// Decides what may be sent now. The desk knows what's in the journal, and this adds what only a
// running worker knows, which is how far the feeds have been read.
import ./desk { Desk }
import ./feeds
import ./gate { Gate }
import ./inbox { Batch }
import ./journal { Entry }
import ./mailbag { Notice }
import ./reports { Party, PartyName, Report, Return }

// `is_current` says that all that the laboratories had written at the start has been taken in.
pub type Dispatcher { desk: Desk, is_current: Bool = false, gates: Map<Party, Gate> = Map() }
  // Refused reports count, and refilled lots get holds, for as long as the worker runs.
  claim @desk.has_current_rules()

  // A return keeps its clearance back until it's applied, and only a reader says that a feed has
  // been read.
  claim every method except [apply] {
    every party: Party, sent: Return {
      if (old self).awaits(party, sent) { @awaits(party, sent) }
    }
  }
  claim every method except [feed_read] {
    every party: Party {
      @read_after_notice(party) <= max((old self).read_after_notice(party), 0)
    }
  }

// While this stays the same, a party has no new mail.
pub data MailState { count: Int = 0, is_current: Bool = false, openings: Int = 0 }

spec fn Dispatcher.awaits(self, party: Party, sent: Return) -> Bool {
  @gates.has(party) and @gates[party].awaits(sent)
}

spec fn Dispatcher.read_after_notice(self, party: Party) -> Int {
  @gates.get(party)?.read_after_notice else 0
}

// Each return that was awaited still is, unless it's among the entries.
spec fn Dispatcher.keeps_returns(self, earlier: Dispatcher, entries: [Entry]) -> Bool {
  every name: PartyName, sent: Return {
    if earlier.awaits(Party.warehouse(name), sent) {
      @awaits(Party.warehouse(name), sent)
        or entries.has(:report(:warehouse(name, :take_back(sent))))
    }
  }
}

pub fn Dispatcher.new(take recovered: Desk) -> Dispatcher {
  proved require recovered.has_current_rules()

  Dispatcher { desk: recovered }
}

pub fn Dispatcher.apply(edit self, batch: Batch) {
  claim @keeps_returns(old self, batch.entries)
  claim before Desk.receive(receiver, _) { receiver.has_current_rules() }
  claim @is_current == (old @is_current or batch.is_current)

  for at, entry in batch.entries {
    invariant @keeps_returns(old self, batch.entries[..at])
    invariant every party: Party {
      @read_after_notice(party) <= max((old self).read_after_notice(party), 0)
    }

    journal.apply(edit @desk, entry)
    if entry is :report(:warehouse(name, :take_back(sent))) {
      @gates.get_or_insert(Party.warehouse(name), Gate.new()).return_decided(sent)
    }
  }

  if batch.is_current { @is_current = true }
}

// Returns the new reports in a piece of a feed. The returns among them keep their clearances back
// from now on.
pub fn Dispatcher.admit(edit self, sender: Party, lines: [u8], unfinished: [u8]) -> List<Report> {
  claim every report in result {
    if report is :warehouse(name, :take_back(sent)) { @awaits(Party.warehouse(name), sent) }
  }

  var found = feeds.reports_in(@desk, sender, lines, unfinished)
  found.retain(report => not @desk.has_seen(report))
  for at, report in found {
    invariant every done in found[..at] {
      if done is :warehouse(name, :take_back(sent)) { @awaits(Party.warehouse(name), sent) }
    }

    if report is :warehouse(name, :take_back(sent)) {
      @gates.get_or_insert(Party.warehouse(name), Gate.new()).return_read(sent)
    }
  }

  found
}

// Notes that a read, which began when the party had `count` notices, has reached its feed's end.
// Returns true if that may let a clearance through.
pub fn Dispatcher.feed_read(edit self, party: Party, count: Int) -> Bool {
  claim every other: Party {
    @read_after_notice(other)
      == if other == party {
        max((old self).read_after_notice(party), count)
      } else {
        (old self).read_after_notice(other)
      }
  }

  @gates.get_or_insert(party, Gate.new()).feed_read(count)
    and @desk.post.bags.get(party) is some(bag)
    and bag.pending.any((_, message) => message is :cleared(_))
}

// Notes that the party's unsent clearances have missed their first chance.
pub fn Dispatcher.put_off(edit self, party: Party) {
  @gates.get_or_insert(party, Gate.new()).put_off(@desk.post.bags.get(party)?.count else 0)
}

pub fn Dispatcher.addressees(self) -> List<Party> { @desk.post.bags.keys() }

pub fn Dispatcher.mail_state(self, party: Party) -> MailState {
  MailState {
    count: @desk.post.bags.get(party)?.count else 0,
    is_current: @is_current,
    openings: @gates.get(party)?.openings else 0,
  }
}

pub fn Dispatcher.due(self, party: Party, since: Int) -> List<Notice> {
  // Just what the desk says is sent, except that a clearance may have to wait.
  claim every due: Notice {
    result.has(due)
      == (@desk.due(party, since).has(due)
        and (due.message is not :cleared(_) or @may_send(party, due)))
  }

  // None goes before the results have been read, or while a return that names it is undecided. If
  // a hold overtook it, the party's feed has been read again since the lift.
  claim every due in result {
    if due.message is :cleared(cleared) {
      last_order = @desk.post.bags[party].orders.get(cleared.lot)?.number else 0
      @is_current
        and every sent: Return { sent.request != cleared.id or not @awaits(party, sent) }
        and (last_order <= due.number or @read_after_notice(party) >= last_order)
    }
  }

  var notices = @desk.due(party, since)
  notices.retain(due => @may_send(party, due))
  notices
}

// A clearance is sent only when all of these hold. The desk has seen to the first two.
//
// 1. None of it has been returned, or `Desk.take_back` would have canceled it.
// 2. Its lot isn't held, or `Desk.due` would have left it out.
// 3. The laboratories' results have been taken in since the worker started, since a failure may
//    have been written while none was running.
// 4. No return that names it has been read and not decided.
// 5. If it was held up, by a hold, a restart or a failed write, its warehouse's feed has been read
//    to its end since, in case a return is in there. If it wasn't, its request has just waited for
//    that feed.
fn Dispatcher.may_send(self, party: Party, due: Notice) -> Bool {
  :cleared(cleared) = due.message else return true
  gate = @gates.get(party) else return false
  last_order = @desk.post.bags.get(party)?.orders.get(cleared.lot)?.number else 0
  was_held_up = due.number <= gate.missed or due.number < last_order
  @is_current
    and not gate.has_return_of(cleared.id)
    and (not was_held_up or gate.read_after_notice >= max(due.number, last_order))
}

pub fn Dispatcher.mark_sent(edit self, party: Party, numbers: List<Int>) {
  @desk.mark_sent(party, numbers)
}
