// What has been read and not yet put in the journal, in the order that it should be.
//
// Feeds are read independently, so a request to ship could overtake a failure that a laboratory
// had already written. To stop that, a request waits until every laboratory's feed has been read to
// its end by a pass that began after the request arrived. A pass takes a ticket as it begins, which
// is the number of requests so far, and hands it in at its end.
import ./journal { Entry }
import ./reports { Party, Report }

const no_ticket = -1

pub type Inbox {
  results: Deque<Entry> = Deque(),
  others: Deque<Entry> = Deque(),
  requests: Deque<Report> = Deque(),
  released: Int = 0,
  // The last ticket of each laboratory, and of the search for new ones.
  labs: Map<Party, Int> = Map(),
  listed: Int = no_ticket,
}

// `is_current` says that these entries complete what the laboratories had written at the start.
pub data Batch { entries: List<Entry>, is_current: Bool }

pub fn Inbox.new() -> Inbox { Inbox {} }

pub fn Inbox.ticket(self) -> Int { @released + @requests.size }

// How many entries are ready to be taken.
pub fn Inbox.backlog(self) -> Int { @results.size + @others.size }

pub fn Inbox.add(edit self, take entries: List<Entry>) {
  for entry in take entries {
    match entry {
      :report(:lab(_, _)) => @results.push_back(entry)
      :report(report) if report is :warehouse(_, :ship(_)) => @requests.push_back(report)
      else => @others.push_back(entry)
    }
  }
}

pub fn Inbox.labs_listed(edit self, labs: [Party], ticket: Int) {
  for lab in labs { _ = @labs.get_or_insert(lab, no_ticket) }
  @listed = ticket
  @release()
}

pub fn Inbox.lab_read(edit self, lab: Party, ticket: Int) {
  @labs[lab] = ticket
  @release()
}

fn Inbox.oldest_ticket(self) -> Int { min(@listed, @labs.values().min() else @listed) }

fn Inbox.release(edit self) {
  oldest = @oldest_ticket()
  while @released < oldest and @requests.pop_front() is some(request) {
    @others.push_back(:report(request))
    @released += 1
  }
}

pub fn Inbox.is_current(self) -> Bool { @results.is_empty() and @oldest_ticket() != no_ticket }

// Results go ahead of everything else.
pub fn Inbox.take_batch(edit self, max_entries: Int) -> Batch {
  var entries = List<Entry>()
  while entries.size < max_entries
      and (@results.pop_front() else @others.pop_front()) is some(entry) {
    entries.push(entry)
  }

  Batch { entries, is_current: @is_current() }
}
