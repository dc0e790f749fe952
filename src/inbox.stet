// What has been read and not yet put in the journal, in the order that it should be.
//
// Feeds are read independently, so a request to ship could overtake a failure that a laboratory
// had already written. To stop that, a request waits until every laboratory's feed has been read to
// its end by a pass that began after the request arrived. A pass takes a ticket as it begins, which
// is the number of requests so far, and hands it in at its end.
import ./journal { Entry, sets_no_tracing }
import ./reports { Party, Report }

const no_ticket = -1

pub type Inbox {
  results: Deque<Entry> = Deque(),
  others: Deque<Entry> = Deque(),
  requests: Deque<Report> = Deque(),
  // Requests are numbered from 0 as they arrive, so this is also the number of the oldest above.
  released: Int = 0,
  // The last ticket of each laboratory, and of the search for new ones.
  labs: Map<Party, Int> = Map(),
  listed: Int = no_ticket,
}
  claim every entry in @results { is_result(entry) }
  claim every entry in @others { not is_result(entry) and entry is not :tracing(_) }
  claim every report in @requests { is_request(report) }
  claim @released >= 0

  // No laboratory is forgotten, and only its own reader hands in its ticket.
  claim every method except [lab_read] {
    every lab, ticket in old @labs { @labs.get(lab) == ticket }
  }
  claim every method except [labs_listed] { @listed == old @listed }

spec fn is_result(entry: Entry) -> Bool { entry is :report(:lab(_, _)) }
spec fn is_request(report: Report) -> Bool { report is :warehouse(_, :ship(_)) }
spec fn as_entries(found: [Report]) -> [Entry] { found.map(report => Entry.report(report)) }

// The search for laboratories, and each one's reader, has ended a pass that began after the request
// with this number arrived.
spec fn Inbox.is_read_past(self, number: Int) -> Bool {
  @listed > number and every _, ticket in @labs { ticket > number }
}

// Just the oldest requests, that every pass has gone past, have moved to the end of the others.
spec fn Inbox.has_released_from(self, earlier: Inbox) -> Bool {
  count = @released - earlier.released
  0 <= count <= earlier.requests.size
    and @results.items() == earlier.results.items()
    and @others.items() == earlier.others.items() + as_entries(earlier.requests.items()[..count])
    and @requests.items() == earlier.requests.items()[count..]
    and (count == 0 or @is_read_past(@released - 1))
    and (@requests.is_empty() or not @is_read_past(@released))
}

// `is_current` says that these entries complete what the laboratories had written at the start.
pub type Batch { pub readonly entries: List<Entry>, pub readonly is_current: Bool }
  claim sets_no_tracing(@entries)

pub fn Inbox.new() -> Inbox { Inbox {} }

pub fn Inbox.ticket(self) -> Int {
  // It's above the number of each waiting request, and of no later one.
  claim every at in 0..=@requests.size { (result > @released + at) == (at < @requests.size) }

  @released + @requests.size
}

// How many entries are ready to be taken.
pub fn Inbox.backlog(self) -> Int { @results.size + @others.size }

pub fn Inbox.add(edit self, take found: List<Report>) {
  // Each report goes to the end of one queue, and every request has to wait.
  claim @results.items()
    == (old @results).items() + as_entries((old found).filter(each => each is :lab(_, _)))
  claim @requests.items() == (old @requests).items() + (old found).filter(each => is_request(each))
  claim @others.items()
    == (old @others).items()
      + as_entries((old found).filter(each => each is not :lab(_, _) and not is_request(each)))
  claim @released == old @released

  for report in take found {
    match report {
      :lab(_, _) => @results.push_back(:report(report))
      :warehouse(_, :ship(_)) => @requests.push_back(report)
      else => @others.push_back(:report(report))
    }
  }
}

// Notes that these answers have been sent.
pub fn Inbox.add_sent(edit self, party: Party, numbers: List<Int>) {
  claim @others.items() == (old @others).items() + [:sent(party, numbers)]
  claim identical(self, Inbox { ..old self, others: @others })

  @others.push_back(:sent(party, numbers))
}

pub fn Inbox.labs_listed(edit self, labs: [Party], ticket: Int) {
  // A new laboratory holds up every request until it has been read.
  claim every lab in labs { @labs.get(lab) == ((old @labs).get(lab) else no_ticket) }
  claim @listed == ticket and @has_released_from(old self)

  for at, lab in labs {
    invariant every other: Party {
      @labs.get(other)
        == if labs[..at].has(other) {
          (old @labs).get(other) else no_ticket
        } else {
          (old @labs).get(other)
        }
    }

    _ = @labs.get_or_insert(lab, no_ticket)
  }

  @listed = ticket
  @release()
}

pub fn Inbox.lab_read(edit self, lab: Party, ticket: Int) {
  claim @labs.get(lab) == ticket and @has_released_from(old self)
  claim every other: Party { other == lab or @labs.get(other) == (old @labs).get(other) }

  @labs[lab] = ticket
  @release()
}

fn Inbox.oldest_ticket(self) -> Int {
  claim every number: Int { (result > number) == @is_read_past(number) }

  min(@listed, @labs.values().min() else @listed)
}

fn Inbox.release(edit self) {
  claim @has_released_from(old self)

  oldest = @oldest_ticket()
  while @released < oldest and @requests.pop_front() is some(request) {
    invariant @requests.items() == (old @requests).items()[@released - old @released..]
    invariant @others.items()
      == (old @others).items() + as_entries((old @requests).items()[..@released - old @released])

    @others.push_back(:report(request))
    @released += 1
  }
}

pub fn Inbox.is_current(self) -> Bool { @results.is_empty() and @oldest_ticket() > no_ticket }

// Results go ahead of everything else.
pub fn Inbox.take_batch(edit self, max_entries: Int) -> Batch {
  // No entry is lost or repeated, and none is taken while a result is left.
  claim result.entries + @results.items() + @others.items()
    == (old @results).items() + (old @others).items()
  claim result.entries.size == min(max(max_entries, 0), (old self).backlog())
  claim @requests.items() == (old @requests).items() and @released == old @released
  claim if result.is_current { @results.is_empty() and @is_read_past(no_ticket) }

  var entries = List<Entry>()
  while entries.size < max_entries
      and (@results.pop_front() else @others.pop_front()) is some(entry) {
    entries.push(entry)
  }

  Batch { entries, is_current: @is_current() }
}
