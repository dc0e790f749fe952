// What has been read and not yet put in the journal, in the order that it should be.
//
// Feeds are read independently, so a request to ship could overtake a failure that a laboratory
// had already written. To stop that, a request waits until every laboratory's feed has been read to
// its end by a pass that began after the request arrived. A pass takes a ticket as it begins, which
// is the number of requests so far, and hands it in at its end.
import ./journal { Entry }
import ./reports { Party, Report }

const no_ticket = -1

pub type Inbox {
  results: Deque<Entry> = Deque(),
  others: Deque<Entry> = Deque(),
  requests: Deque<Report> = Deque(),
  // Requests are numbered from 0 as they arrive, so this is also the number of the oldest above.
  released: Int = 0,
  // The last ticket of each laboratory, and of the search for new ones.
  labs: Map<Party, Int> = Map(),
  listed: Int = no_ticket,
}
  claim every entry in @results { is_result(entry) }
  claim every entry in @others { not is_result(entry) }
  claim every report in @requests { is_request(:report(report)) }
  claim @released >= 0

  // No laboratory is forgotten, and only its own reader hands in its ticket.
  claim every method except [lab_read] {
    every lab, ticket in old @labs { @labs.get(lab) == ticket }
  }
  claim every method except [labs_listed] { @listed == old @listed }

spec fn is_result(entry: Entry) -> Bool { entry is :report(:lab(_, _)) }
spec fn is_request(entry: Entry) -> Bool { entry is :report(:warehouse(_, :ship(_))) }

// The search for laboratories, and each one's reader, has ended a pass that began after the request
// with this number arrived.
spec fn Inbox.is_read_past(self, number: Int) -> Bool {
  @listed > number and every _, ticket in @labs { ticket > number }
}

// Just the oldest requests, that every pass has gone past, have moved to the end of the others.
spec fn Inbox.has_released_from(self, earlier: Inbox) -> Bool {
  count = @released - earlier.released
  0 <= count <= earlier.requests.size
    and @results.items() == earlier.results.items()
    and @others.items()
      == earlier.others.items()
        + earlier.requests.items()[..count].map(request => Entry.report(request))
    and @requests.items() == earlier.requests.items()[count..]
    and (count == 0 or @is_read_past(@released - 1))
    and (@requests.is_empty() or not @is_read_past(@released))
}

// `is_current` says that these entries complete what the laboratories had written at the start.
pub data Batch { entries: List<Entry>, is_current: Bool }

pub fn Inbox.new() -> Inbox { Inbox {} }

pub fn Inbox.ticket(self) -> Int {
  // It's above the number of each waiting request, and of no later one.
  claim every at in 0..=@requests.size { (result > @released + at) == (at < @requests.size) }

  @released + @requests.size
}

// How many entries are ready to be taken.
pub fn Inbox.backlog(self) -> Int { @results.size + @others.size }

pub fn Inbox.add(edit self, take entries: List<Entry>) {
  // Each entry goes to the end of one queue, and every request has to wait.
  claim @results.items() == (old @results).items() + (old entries).filter(entry => is_result(entry))
  claim @others.items()
    == (old @others).items()
      + (old entries).filter(entry => not is_result(entry) and not is_request(entry))
  claim @requests.items().map(request => Entry.report(request))
    == (old @requests).items().map(request => Entry.report(request))
      + (old entries).filter(entry => is_request(entry))
  claim @released == old @released

  for entry in take entries {
    match entry {
      :report(:lab(_, _)) => @results.push_back(entry)
      :report(report) if report is :warehouse(_, :ship(_)) => @requests.push_back(report)
      else => @others.push_back(entry)
    }
  }
}

pub fn Inbox.labs_listed(edit self, labs: [Party], ticket: Int) {
  // A new laboratory holds up every request until it has been read.
  claim every lab in labs { @labs.get(lab) == ((old @labs).get(lab) else no_ticket) }
  claim @listed == ticket and @has_released_from(old self)

  for at, lab in labs {
    invariant every other: Party {
      @labs.get(other)
        == if labs[..at].has(other) {
          (old @labs).get(other) else no_ticket
        } else {
          (old @labs).get(other)
        }
    }

    _ = @labs.get_or_insert(lab, no_ticket)
  }

  @listed = ticket
  @release()
}

pub fn Inbox.lab_read(edit self, lab: Party, ticket: Int) {
  claim @labs.get(lab) == ticket and @has_released_from(old self)
  claim every other: Party { other == lab or @labs.get(other) == (old @labs).get(other) }

  @labs[lab] = ticket
  @release()
}

fn Inbox.oldest_ticket(self) -> Int {
  claim every number: Int { (result > number) == @is_read_past(number) }

  min(@listed, @labs.values().min() else @listed)
}

fn Inbox.release(edit self) {
  claim @has_released_from(old self)

  oldest = @oldest_ticket()
  while @released < oldest and @requests.pop_front() is some(request) {
    invariant old @released <= @released <= max(oldest, old @released)
    invariant @released - old @released <= (old @requests).size
    invariant @requests.items() == (old @requests).items()[@released - old @released..]
    invariant @others.items()
      == (old @others).items()
        + (old @requests).items()[..@released - old @released].map(each => Entry.report(each))

    @others.push_back(:report(request))
    @released += 1
  }
}

pub fn Inbox.is_current(self) -> Bool { @results.is_empty() and @oldest_ticket() > no_ticket }

// Results go ahead of everything else.
pub fn Inbox.take_batch(edit self, max_entries: Int) -> Batch {
  // No entry is lost or repeated, and none is taken while a result is left.
  claim result.entries + @results.items() + @others.items()
    == (old @results).items() + (old @others).items()
  claim result.entries.size == min(max(max_entries, 0), (old self).backlog())
  claim @requests.items() == (old @requests).items() and @released == old @released
  claim if result.is_current { @results.is_empty() and @is_read_past(no_ticket) }

  var entries = List<Entry>()
  while entries.size < max_entries
      and (@results.pop_front() else @others.pop_front()) is some(entry) {
    invariant entries + @results.items() + @others.items()
      == (old @results).items() + (old @others).items()

    entries.push(entry)
  }

  Batch { entries, is_current: @is_current() }
}
