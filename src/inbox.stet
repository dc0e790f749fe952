// What has been read and not yet put in the journal, in the order that it should be.
//
// Feeds are read independently, so a request to ship could overtake a failure or a top-up that
// someone had already written. To stop that, a request waits until every feed has been read to its
// end by a pass that began after the request arrived. A pass takes a ticket as it begins, which is
// the number of requests so far, and hands it in at its end.
import ./journal { Entry, sets_no_tracing }
import ./reports { Party, PartyName, Report, Role }

const no_ticket = -1

pub type Inbox {
  results: Deque<Entry> = Deque(),
  others: Deque<Entry> = Deque(),
  requests: Deque<Report> = Deque(),
  // Requests are numbered from 0 as they arrive, so this is also the number of the oldest above.
  released: Int = 0,
  // The last ticket of each party's reader, and of the search for new parties.
  tickets: Map<Party, Int> = Map(),
  listed: Int = no_ticket,
}
  claim every entry in @results { is_result(entry) }
  claim every entry in @others { not is_result(entry) and entry is not :tracing(_) }
  claim every report in @requests { is_request(report) }
  claim @released >= 0

  // No party is forgotten, and a laboratory's ticket only comes from its own reader.
  claim every method except [feed_read, pass_over] {
    every party, ticket in old @tickets { @tickets.get(party) == ticket }
  }
  claim every method except [parties_listed] { @listed == old @listed }

spec fn is_result(entry: Entry) -> Bool { entry is :report(:lab(_, _) | :unnamed(_, _)) }
spec fn is_request(report: Report) -> Bool { report is :warehouse(_, :ship(_)) }
spec fn as_entries(found: [Report]) -> [Entry] { found.map(report => Entry.report(report)) }

// The search for parties, and each one's reader, has ended a pass that began after the request
// with this number arrived.
spec fn Inbox.is_read_past(self, number: Int) -> Bool {
  @listed > number and every _, ticket in @tickets { ticket > number }
}

// Just the oldest requests, that every pass has gone past, have moved to the end of the others.
spec fn Inbox.has_released_from(self, earlier: Inbox) -> Bool {
  count = @released - earlier.released
  0 <= count <= earlier.requests.size
    and @results.items() == earlier.results.items()
    and @others.items() == earlier.others.items() + as_entries(earlier.requests.items()[..count])
    and @requests.items() == earlier.requests.items()[count..]
    and (count == 0 or @is_read_past(@released - 1))
    and (@requests.is_empty() or not @is_read_past(@released))
}

// `is_current` says that these entries complete what the laboratories had written at the start.
pub type Batch { pub readonly entries: List<Entry>, pub readonly is_current: Bool }
  claim sets_no_tracing(@entries)

pub fn Inbox.new() -> Inbox { Inbox {} }

pub fn Inbox.ticket(self) -> Int {
  // It's above the number of each waiting request, and of no later one.
  claim every at in 0..=@requests.size { (result > @released + at) == (at < @requests.size) }

  @released + @requests.size
}

// How many entries are ready to be taken.
pub fn Inbox.backlog(self) -> Int { @results.size + @others.size }

// How many of those would be taken before a new report from such a party.
pub fn Inbox.backlog_ahead_of(self, role: Role) -> Int {
  if role is :lab { @results.size } else { @backlog() }
}

pub fn Inbox.add(edit self, take found: List<Report>) {
  // Each report goes to the end of one queue, and every request has to wait.
  claim @results.items()
    == (old @results).items() + as_entries((old found).filter(each => is_result(:report(each))))
  claim @requests.items() == (old @requests).items() + (old found).filter(each => is_request(each))
  claim @others.items()
    == (old @others).items() + as_entries(
      (old found).filter(each => not is_result(:report(each)) and not is_request(each))
    )
  claim @released == old @released

  for report in take found {
    match report {
      :lab(_, _) | :unnamed(_, _) => @results.push_back(:report(report))
      :warehouse(_, :ship(_)) => @requests.push_back(report)
      else => @others.push_back(:report(report))
    }
  }
}

// Notes that these answers have been sent.
pub fn Inbox.add_sent(edit self, party: Party, numbers: List<Int>) {
  claim @others.items() == (old @others).items() + [:sent(party, numbers)]
  claim identical(self, Inbox { ..old self, others: @others })

  @others.push_back(:sent(party, numbers))
}

pub fn Inbox.parties_listed(edit self, parties: [Party], ticket: Int) {
  // A new party holds up every request until it has been read.
  claim every party in parties {
    @tickets.get(party) == ((old @tickets).get(party) else no_ticket)
  }

  claim @listed == ticket and @has_released_from(old self)

  for at, party in parties {
    invariant every other: Party {
      @tickets.get(other)
        == if parties[..at].has(other) {
          (old @tickets).get(other) else no_ticket
        } else {
          (old @tickets).get(other)
        }
    }

    _ = @tickets.get_or_insert(party, no_ticket)
  }

  @listed = ticket
  @release()
}

pub fn Inbox.feed_read(edit self, party: Party, ticket: Int) {
  claim @tickets.get(party) == ticket and @has_released_from(old self)
  claim every other: Party {
    other == party or @tickets.get(other) == (old @tickets).get(other)
  }

  @tickets[party] = ticket
  @release()
}

// The requests that have arrived stop waiting for a warehouse whose feed can't be read.
pub fn Inbox.pass_over(edit self, warehouse: PartyName) {
  claim @has_released_from(old self)
  claim every other: Party {
    other == Party.warehouse(warehouse) or @tickets.get(other) == (old @tickets).get(other)
  }

  @tickets[Party.warehouse(warehouse)] = @released + @requests.size
  @release()
}

fn Inbox.oldest_ticket(self) -> Int {
  claim every number: Int { (result > number) == @is_read_past(number) }

  min(@listed, @tickets.values().min() else @listed)
}

fn Inbox.release(edit self) {
  claim @has_released_from(old self)

  if @requests.is_empty() { return }
  oldest = @oldest_ticket()
  while @released < oldest and @requests.pop_front() is some(request) {
    invariant @requests.items() == (old @requests).items()[@released - old @released..]
    invariant @others.items()
      == (old @others).items() + as_entries((old @requests).items()[..@released - old @released])

    @others.push_back(:report(request))
    @released += 1
  }
}

pub fn Inbox.is_current(self) -> Bool { @results.is_empty() and @oldest_ticket() > no_ticket }

// Results go ahead of everything else.
pub fn Inbox.take_batch(edit self, max_entries: Int) -> Batch {
  // No entry is lost or repeated, and none is taken while a result is left.
  claim result.entries + @results.items() + @others.items()
    == (old @results).items() + (old @others).items()
  claim result.entries.size == min(max(max_entries, 0), (old self).backlog())
  claim @requests.items() == (old @requests).items() and @released == old @released
  claim if result.is_current { @results.is_empty() and @is_read_past(no_ticket) }

  var entries = List<Entry>()
  while entries.size < max_entries
      and (@results.pop_front() else @others.pop_front()) is some(entry) {
    entries.push(entry)
  }

  Batch { entries, is_current: @is_current() }
}
