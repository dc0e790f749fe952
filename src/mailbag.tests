const mold = Failure { lot: "A", test: "lab/1" }

fn Mailbag.numbers_due(self, since: Int = 0) -> List<Int> { @waiting(since).map(due => due.number) }

test "a hold goes first, and is due again until it's acknowledged" {
  var bag = Mailbag.new()
  bag.answer(:refused(Refused { why: "no" }))
  for _ in 0..2 { bag.order("C", 1, 0) }
  expect bag.numbers_due() == [2, 1]

  bag.mark_sent([1, 2])
  expect bag.numbers_due(2) == [] and bag.numbers_due() == [2]
  expect not bag.acknowledge(3) and bag.acknowledge(2) and bag.numbers_due() == []
}

test "a new order replaces the last one for its lot, and needs its own acknowledgment" {
  var bag = Mailbag.new()
  bag.order("C", none, 0)
  bag.order("C", 1, 0)
  bag.order("C", none, 0)
  bag.order("C", 2, 0)
  expect bag.acknowledge(1) and bag.acknowledge(2) and bag.numbers_due() == [3]
}

test "a notice is one flat line" {
  hold = Notice { number: 4, message: :hold(Hold { lot: "C", failed: [mold], shipped: 0 }) }
  expect hold.line()
    == `{"type":"hold","notice":4,"lot":"C","failed":[{"lot":"A","test":"lab/1"}],"shipped":0}`
      + "\n"
}
