import ./lines { failed, purchase, ship }

const huila = Party.warehouse("huila")
const cenicafe = Party { role: :lab, name: "cenicafe" }
const almacafe = Party { role: :lab, name: "almacafe" }

fn entries(sender: Party, line: Str) -> List<Entry> {
  reports.parse(sender, line).map(report => :report(report))
}

test "a request waits for a later pass over every laboratory, and their results go first" {
  request = entries(huila, ship("s1", "A", 1))
  bought = entries(huila, purchase("A", 1))
  failure = entries(almacafe, failed("1", "A"))

  var inbox = Inbox.new()
  early = inbox.ticket()
  inbox.add(request + bought)
  late = inbox.ticket()
  inbox.labs_listed([cenicafe, almacafe], late)
  inbox.lab_read(cenicafe, late)
  expect inbox.take_batch(9) == Batch { entries: bought, is_current: false }
  inbox.lab_read(almacafe, early)
  expect inbox.take_batch(9) == Batch { entries: [], is_current: true }

  inbox.add(bought + failure)
  inbox.lab_read(almacafe, late)
  expect inbox.take_batch(1).entries == failure
  expect inbox.take_batch(9).entries == bought + request
}

test "a request also waits for a search for new laboratories" {
  var inbox = Inbox.new()
  inbox.labs_listed([], inbox.ticket())
  inbox.add(entries(huila, ship("s1", "A", 1)))
  expect inbox.backlog() == 0
  inbox.labs_listed([], inbox.ticket())
  expect inbox.backlog() == 1
}
