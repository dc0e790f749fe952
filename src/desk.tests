import ./lines { ack, blend, failed, passed, purchase, ship, transfer }

fn party(name: PartyName) -> Party {
  Party { role: if name == "lab" { :lab } else { :warehouse }, name }
}

fn Desk.hear(edit self, sender: PartyName, lines: [Text]) {
  for line in lines {
    for report in reports.parse(party(sender), line) { @receive(report) }
  }
}

// Sends the party's mail, and returns it in brief.
fn Desk.mail(edit self, to: PartyName) -> List<Text> {
  due = (@bags.get(party(to)) else return []).due(0)
  @mark_sent(party(to), due.map(each => each.notice))
  due.map(each => match each.message {
    :hold(hold) => "hold {hold.lot}: {holds.describe(hold.failed)}, {hold.shipped} g shipped"
    :lift(lift) => "lift {lift.lot}"
    :cleared(cleared) => "cleared {cleared.id}"
    :denied(denied) => "denied {denied.id}: {denied.why}"
    :refused(refused) => "refused {refused.id else "a line"}: {refused.why}"
  })
}

test "a late failure reaches each warehouse that has or shipped some, and no other" {
  var desk = Desk.new()
  desk.hear("lab", [passed("A"), passed("B")])
  desk.hear("huila", [purchase("A", 10), transfer("A", "A1", 10, "armenia")])
  desk.hear("cauca", [purchase("B", 10)])
  desk.hear("armenia", [
    blend([("A1", 10), ("B", 5)], "C", 14, loss: 1),
    transfer("C", "D", 4, "port"),
  ])
  desk.hear("port", [ship("s1", "D", 4)])
  expect desk.mail("port") == ["cleared s1"]

  desk.hear("lab", [failed("9", "A")])
  expect desk.mail("armenia") == ["hold C: lab/9 on A, 0 g shipped"]
  expect desk.mail("port") == ["hold D: lab/9 on A, 4 g shipped"]
  expect desk.mail("huila") == [] and desk.mail("cauca") == []
}

test "a lift is sent only once no hold is left" {
  var desk = Desk.new()
  desk.hear("huila", [purchase("A", 1), purchase("B", 1), blend([("A", 1), ("B", 1)], "C", 2)])
  desk.hear("lab", [failed("1", "A"), failed("2", "B"), passed("A", ["lab/1"])])
  desk.hear("huila", [ship("s1", "C", 2)])
  expect desk.mail("huila") == ["hold C: lab/2 on B, 0 g shipped", "denied s1: held by lab/2 on B"]

  desk.hear("lab", [passed("B", ["lab/2"])])
  desk.hear("huila", [ship("s2", "C", 2)])
  expect desk.mail("huila") == ["lift C", "cleared s2"]
}

test "a repeated report counts once" {
  var desk = Desk.new()
  desk.hear("lab", [passed("A")])
  for _ in 0..2 { desk.hear("huila", [purchase("A", 10), ship("s1", "A", 4)]) }
  expect desk.mail("huila") == ["cleared s1"] and desk.ledger.stock.shipped == 4
}

test "each refusal and denial says why, to whoever sent the report" {
  var desk = Desk.new()
  desk.hear("cauca", [blend([("A", 11)], "B", 11), ship("s1", "B", 1)])
  desk.hear("huila", [purchase("A", 10), blend([("A", 1)], "C", 2), ship("s2", "A", 1), ack(7)])
  desk.hear("lab", [passed("A")])
  desk.hear("huila", [ship("s3", "A", 11), purchase("A", 3), blend([("A", 1)], "A", 1)])

  expect desk.mail("cauca") == [
    "denied s1: it, or one of its sources, hasn't been reported",
    "refused B: there isn't that much left of A",
  ]
  expect desk.mail("huila") == [
    "refused C: the grams that went in aren't those that came out plus the loss",
    "denied s2: no passed test yet for A",
    "refused ack7: there has been no notice 7",
    "denied s3: only 10 g are left",
    "refused A: there's already a lot A",
    "refused A: it names a lot twice",
  ]
}
