// What has been read and not yet put in the journal, in the order that it should be.
//
// Feeds are read independently, so a request to ship could overtake a failure or a top-up that
// someone had already written. To stop that, a request waits until every feed has been read to its
// end by a pass that began after the request arrived. A pass takes a ticket as it begins, which is
// the number of requests so far, and hands it in at its end.
//
// A return waits behind the request that it names, if that's still waiting, and behind no other.
import ./journal { Entry, sets_no_evidence }
import ./parking { Origin }
import ./reports { Party, PartyName, Report, Role }

const no_ticket = -1

pub type Inbox {
  results: Deque<Entry> = Deque(),
  others: Deque<Entry> = Deque(),
  requests: Deque<Waiting> = Deque(),
  // Requests are numbered from 0 as they arrive, so this is also the number of the oldest above.
  released: Int = 0,
  // The number of each origin's latest request, while that's waiting.
  latest: Map<Origin, Int> = Map(),
  // The last ticket of each party's reader, and of the search for new parties.
  tickets: Map<Party, Int> = Map(),
  listed: Int = no_ticket,
}
  claim every entry in @results { is_result(entry) }
  claim every entry in @others { not is_result(entry) and entry is not :judge_by(_) }
  claim every waiting in @requests {
    is_request(waiting.request) and every report in waiting.returns { is_return(report) }
  }
  claim @released >= 0
  claim every origin, number in @latest {
    0 <= number - @released < @requests.size
      and origin_of(@requests[number - @released].request) == origin
  }
  claim every at in 0..@requests.size {
    if origin_of(@requests[at].request) is some(origin) {
      @latest.get(origin) is some(last) and @released + at <= last
    }
  }

  // No party is forgotten, and a laboratory's ticket only comes from its own reader.
  claim every method except [feed_read, pass_over] {
    every party, ticket in old @tickets { @tickets.get(party) == ticket }
  }
  claim every method except [parties_listed] { @listed == old @listed }

// A request, and the returns that name it.
data Waiting { request: Report, returns: List<Report> = [] }

spec fn is_result(entry: Entry) -> Bool { entry is :report(:lab(_, _) | :unnamed(_, _)) }
spec fn is_request(report: Report) -> Bool { report is :warehouse(_, :ship(_)) }
spec fn as_entries(found: [Report]) -> [Entry] { found.map(report => Entry.report(report)) }

spec fn in_turn(requests: [Waiting]) -> [Entry] {
  requests.flat_map(each => as_entries([each.request] + each.returns))
}

spec fn is_return(report: Report) -> Bool { report is :warehouse(_, :take_back(_)) }

spec fn is_other(report: Report) -> Bool {
  not is_result(:report(report)) and not is_request(report) and not is_return(report)
}

spec fn Inbox.but_returns(self) -> [Entry] {
  @others.items().filter(entry => entry is not :report(:warehouse(_, :take_back(_))))
}

spec fn Inbox.copies(self, sent: Report) -> Int {
  @others.items().count(entry => entry == :report(sent)) + copies_behind(@requests.items(), sent)
}

spec fn copies_behind(requests: [Waiting], sent: Report) -> Int {
  requests.sum(waiting => waiting.returns.count(each => each == sent))
}

// The report is a return, and the other is a request of the same warehouse, with the id it names.
spec fn names(report: Report, other: Report) -> Bool {
  report is :warehouse(warehouse, :take_back(sent))
    and origin_of(other) == Origin { warehouse, id: sent.request }
}

fn origin_of(report: Report) -> Origin? {
  :warehouse(warehouse, :ship(request)) = report else return none
  Origin { warehouse, id: request.id }
}

// The search for parties, and each one's reader, has ended a pass that began after the request
// with this number arrived.
spec fn Inbox.is_read_after_request(self, number: Int) -> Bool {
  @listed > number and every _, ticket in @tickets { ticket > number }
}

// Just the oldest requests, that every pass has gone past, have moved to the end of the others.
spec fn Inbox.has_released_from(self, earlier: Inbox) -> Bool {
  count = @released - earlier.released
  0 <= count <= earlier.requests.size
    and @results.items() == earlier.results.items()
    and @others.items() == earlier.others.items() + in_turn(earlier.requests.items()[..count])
    and @requests.items() == earlier.requests.items()[count..]
    and (count == 0 or @is_read_after_request(@released - 1))
    and (@requests.is_empty() or not @is_read_after_request(@released))
}

// `is_current` says that these entries complete what the laboratories had written at the start.
pub type Batch { pub readonly entries: List<Entry>, pub readonly is_current: Bool }
  claim sets_no_evidence(@entries)

pub fn Inbox.new() -> Inbox { Inbox {} }

pub fn Inbox.ticket(self) -> Int {
  // It's above the number of each waiting request, and of no later one.
  claim every at in 0..=@requests.size { (result > @released + at) == (at < @requests.size) }

  @released + @requests.size
}

// How many entries are ready to be taken.
pub fn Inbox.backlog(self) -> Int { @results.size + @others.size }

// How many of those would be taken before a new report from such a party.
pub fn Inbox.backlog_ahead_of(self, role: Role) -> Int {
  if role is :lab { @results.size } else { @backlog() }
}

pub fn Inbox.add(edit self, take found: List<Report>) {
  // Each report goes to the end of one queue, and every request has to wait.
  claim @results.items()
    == (old @results).items() + as_entries((old found).filter(each => is_result(:report(each))))
  claim @requests.items().map(waiting => waiting.request)
    == (old @requests).items().map(waiting => waiting.request)
      + (old found).filter(each => is_request(each))
  claim @but_returns()
    == (old self).but_returns() + as_entries((old found).filter(each => is_other(each)))
  claim every sent: Report {
    if is_return(sent) {
      @copies(sent) == (old self).copies(sent) + (old found).count(each => each == sent)
    }
  }

  claim @released == old @released

  for at, report in take found {
    invariant @results.items()
      == (old @results).items()
        + as_entries((old found)[..at].filter(each => is_result(:report(each))))
    invariant @requests.items().map(waiting => waiting.request)
      == (old @requests).items().map(waiting => waiting.request)
        + (old found)[..at].filter(each => is_request(each))
    invariant @but_returns()
      == (old self).but_returns() + as_entries((old found)[..at].filter(each => is_other(each)))
    invariant every sent: Report {
      if is_return(sent) {
        @copies(sent) == (old self).copies(sent) + (old found)[..at].count(each => each == sent)
      }
    }

    @add_one(report)
  }
}

fn Inbox.add_one(edit self, take report: Report) {
  spec sent = old report
  spec earlier = (old @requests).items()
  spec named = earlier.find_last_where(waiting => names(sent, waiting.request))

  // A return goes behind the latest waiting request that it names, if there is one.
  claim every at, was in earlier {
    at < @requests.size
      and @requests[at].returns == was.returns + if named == at { [sent] } else { [] }
  }

  claim if is_request(sent) { @requests.items() == earlier + [Waiting { request: sent }] }
  claim @results.items()
    == (old @results).items() + if is_result(:report(sent)) { [:report(sent)] } else { [] }
  claim @others.items()
    == (old @others).items()
      + if is_result(:report(sent)) or is_request(sent) or named is not none {
        []
      } else {
        [:report(sent)]
      }

  claim @released == old @released
  claim @requests.items().map(waiting => waiting.request)
    == earlier.map(waiting => waiting.request) + if is_request(sent) { [sent] } else { [] }
  claim @but_returns()
    == (old self).but_returns() + if is_other(sent) { [:report(sent)] } else { [] }
  claim every other: Report {
    if is_return(other) {
      @copies(other) == (old self).copies(other) + if other == sent { 1 } else { 0 }
    }
  }

  match report {
    :lab(_, _) | :unnamed(_, _) => @results.push_back(:report(report))
    :warehouse(warehouse, :ship(request)) => {
      @latest[Origin { warehouse, id: request.id }] = @released + @requests.size
      @requests.push_back(Waiting { request: report })
    }
    :warehouse(warehouse, :take_back(sent_back))
        if @latest.get(Origin { warehouse, id: sent_back.request }) is some(number) => {
      at = number - @released
      prove names(sent, earlier[at].request)
      prove every later in at + 1..earlier.size { not names(sent, earlier[later].request) }
      prove named == at
      @requests[at].returns.push(report)
      prove every other: Report {
        copies_behind(@requests.items(), other)
          == copies_behind(earlier, other) + if other == sent { 1 } else { 0 }
      } by {
        sum_with(
          earlier,
          at,
          @requests[at],
          waiting => waiting.returns.count(each => each == other),
        )
      }
    }
    else => @others.push_back(:report(report))
  }
}

// Notes that these answers have been sent.
pub fn Inbox.add_sent(edit self, party: Party, numbers: List<Int>) {
  claim @others.items() == (old @others).items() + [:sent(party, numbers)]
  claim identical(self, Inbox { ..old self, others: @others })

  @others.push_back(:sent(party, numbers))
}

pub fn Inbox.parties_listed(edit self, parties: [Party], ticket: Int) {
  // A new party holds up every request until it has been read.
  claim every party in parties {
    @tickets.get(party) == ((old @tickets).get(party) else no_ticket)
  }

  claim @listed == ticket and @has_released_from(old self)

  for at, party in parties {
    invariant every other: Party {
      @tickets.get(other)
        == if parties[..at].has(other) {
          (old @tickets).get(other) else no_ticket
        } else {
          (old @tickets).get(other)
        }
    }

    _ = @tickets.get_or_insert(party, no_ticket)
  }

  @listed = ticket
  @release()
}

pub fn Inbox.feed_read(edit self, party: Party, ticket: Int) {
  claim @tickets.get(party) == ticket and @has_released_from(old self)
  claim every other: Party {
    other == party or @tickets.get(other) == (old @tickets).get(other)
  }

  @tickets[party] = ticket
  @release()
}

// The requests that have arrived stop waiting for a warehouse whose feed can't be read.
pub fn Inbox.pass_over(edit self, warehouse: PartyName) {
  claim @has_released_from(old self)
  claim every other: Party {
    other == Party.warehouse(warehouse) or @tickets.get(other) == (old @tickets).get(other)
  }

  @tickets[Party.warehouse(warehouse)] = @released + @requests.size
  @release()
}

fn Inbox.oldest_ticket(self) -> Int {
  claim every number: Int { (result > number) == @is_read_after_request(number) }

  min(@listed, @tickets.values().min() else @listed)
}

fn Inbox.release(edit self) {
  claim @has_released_from(old self)

  if @requests.is_empty() { return }
  oldest = @oldest_ticket()
  while @released < oldest and not @requests.is_empty() {
    invariant @requests.items() == (old @requests).items()[@released - old @released..]
    invariant @others.items()
      == (old @others).items() + in_turn((old @requests).items()[..@released - old @released])

    @release_oldest()
  }
}

fn Inbox.release_oldest(edit self) {
  proved require not @requests.is_empty()
  claim @released == old @released + 1 and @requests.items() == (old @requests).items()[1..]
  claim @others.items() == (old @others).items() + in_turn((old @requests).items()[..1])
  claim identical(@results, old @results) and identical(@tickets, old @tickets)

  waiting = @requests.pop_front() else panic("it isn't empty")
  if origin_of(waiting.request) is some(origin) and @latest.get(origin) == @released {
    @latest.swap_remove(origin)
  }

  add_entries(edit @others, [waiting.request] + waiting.returns)
  @released += 1
  prove every at in 0..@requests.size { @requests[at] == (old @requests)[at + 1] }
}

fn add_entries(edit queue: Deque<Entry>, found: [Report]) {
  claim queue.items() == (old queue).items() + as_entries(found)

  for report in found { queue.push_back(:report(report)) }
}

pub fn Inbox.is_current(self) -> Bool { @results.is_empty() and @oldest_ticket() > no_ticket }

// Results go ahead of everything else.
pub fn Inbox.take_batch(edit self, max_entries: Int) -> Batch {
  // No entry is lost or repeated, and none is taken while a result is left.
  claim result.entries + @results.items() + @others.items()
    == (old @results).items() + (old @others).items()
  claim result.entries.size == min(max(max_entries, 0), (old self).backlog())
  claim @requests.items() == (old @requests).items() and @released == old @released
  claim if result.is_current { @results.is_empty() and @is_read_after_request(no_ticket) }

  var entries = List<Entry>()
  while entries.size < max_entries
      and (@results.pop_front() else @others.pop_front()) is some(entry) {
    entries.push(entry)
  }

  Batch { entries, is_current: @is_current() }
}
