import random
import ./feeds { reports_of }
import ./lines { failed, purchase, send_back, ship }

const huila = Party.warehouse("huila")
const cenicafe = Party { role: :lab, name: "cenicafe" }
const almacafe = Party { role: :lab, name: "almacafe" }

fn entries(found: [Report]) -> List<Entry> { found.map(report => :report(report)) }

test "a request waits for a later pass over every laboratory, and their results go first" {
  request = reports_of(huila, ship("s1", "A", 1))
  bought = reports_of(huila, purchase("A", 1))
  failure = reports_of(almacafe, failed("1", "A"))

  var inbox = Inbox.new()
  early = inbox.ticket()
  inbox.add(request + bought)
  late = inbox.ticket()
  inbox.parties_listed([cenicafe, almacafe], late)
  inbox.feed_read(cenicafe, late)
  expect inbox.take_batch(9) == Batch { entries: entries(bought), is_current: false }
  inbox.feed_read(almacafe, early)
  expect inbox.take_batch(9) == Batch { entries: [], is_current: true }

  inbox.add(bought + failure)
  inbox.feed_read(almacafe, late)
  expect inbox.take_batch(1).entries == entries(failure)
  expect inbox.take_batch(9).entries == entries(bought + request)
}

test "all that a laboratory's line yields, but its refusal, goes ahead of the warehouses' reports" {
  bought = reports_of(huila, purchase("A", 1))
  found =
    reports_of(cenicafe, each(`{"type":"failed","id":7,"lot":"A"}`, `{"type":"failed","lot":"A"}`))
  var inbox = Inbox.new()
  inbox.add(bought + found)
  expect found.size == 2
    and inbox.take_batch(9).entries == entries(found[1..] + bought + found[..1])
}

test "a request also waits for a search for new laboratories" {
  var inbox = Inbox.new()
  inbox.parties_listed([], inbox.ticket())
  inbox.add(reports_of(huila, ship("s1", "A", 1)))
  expect inbox.backlog() == 0
  inbox.parties_listed([], inbox.ticket())
  expect inbox.backlog() == 1
}

// A laboratory's feed, with the ticket and the length that its reader's current pass began with.
data Feed { lab: Party, written: List<Report> = [], read: Size = 0, pass: (Int, Size)? = none }

// Begins a pass, reads one result, or ends the pass.
fn Feed.step(edit self, edit inbox: Inbox) {
  (ticket, end) = @pass else {
    @pass = (inbox.ticket(), @written.size)
    return
  }

  if @read < end {
    inbox.add([@written[@read]])
    @read += 1
  } else {
    inbox.feed_read(@lab, ticket)
    @pass = none
  }
}

test "however the passes interleave, a request is taken once, after the results written before it" (
  seed: u64,
) {
  var rng = random.new(seed), inbox = Inbox.new()
  var feeds = [Feed { lab: cenicafe }, Feed { lab: almacafe }]
  var search: (Int, List<Party>)? = none, found = List<Party>()
  var asked = Map<Report, List<Report>>(), taken = List<Report>()

  // Nothing new is written after the first 60 steps, so that the readers catch up.
  for n in 0..200 {
    edit feed = feeds[if n < 60 { rng.below(2) } else { n % 2 }]
    match if n < 60 { rng.below(7) } else { 2 + n % 3 } {
      0 => feed.written.append(reports_of(feed.lab, failed("{n}", "A")))
      1 => {
        request = reports_of(huila, ship("{n}", "A", 1))
        asked[request[0]] = feeds.flat_map(each => each.written)
        inbox.add(request)
      }
      2 => if search.take() is some((ticket, labs)) {
        inbox.parties_listed(labs, ticket)
        found = labs
      } else {
        // A laboratory has no folder until its first result.
        search =
          (inbox.ticket(), feeds.filter(each => not each.written.is_empty()).map(each => each.lab))
      }
      3 => for entry in inbox.take_batch(2).entries {
        :report(report) = entry else panic("only reports were added")
        if asked.get(report) is some(earlier) { expect earlier.all(result => taken.has(result)) }

        taken.push(report)
      }
      else => if found.has(feed.lab) { feed.step(edit inbox) }
    }
  }

  all = asked.keys() + feeds.flat_map(each => each.written)
  expect taken.size == all.size and Set.of(taken) == Set.of(all)
}

test "a return is taken in its turn among the requests and returns of its id, and waits for no other" (
  seed: u64,
) {
  var rng = random.new(seed), inbox = Inbox.new(), ticket = 0
  var written = Map<(Party, Text), List<Report>>(), taken = List<Entry>()
  for n in 0..40 {
    (party, id) = ([huila, Party.warehouse("cauca")][rng.below(2)], "{rng.below(3)}")
    edit same = written.get_or_insert((party, id), [])
    is_return = rng.below(2) == 0
    found =
      reports_of(party, if is_return { send_back("r{n}", id, 1) } else { ship(id, "L{n}", 1) })
    is_free = is_return and same.all(report => taken.has(:report(report)))
    same.extend(found)
    inbox.add(found)
    match rng.below(6) {
      0 => ticket = inbox.ticket()
      1 => inbox.parties_listed([], ticket)
      else => {}
    }

    taken.append(inbox.take_batch(99).entries)
    if is_free { expect taken.has(:report(found[0])) }
  }

  inbox.parties_listed([], inbox.ticket())
  taken.append(inbox.take_batch(99).entries)
  for _, same in written {
    expect taken.filter(entry => entries(same).has(entry)) == entries(same)
  }
}
