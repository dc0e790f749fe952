import ./reports { Part }

const mold = Failure { lot: "A", test: "lab/1" }

fn Ledger.purchase(edit self, lot: LotName, grams: Grams) -> List<Refusal> {
  @buy(Origin { warehouse: "huila", id: lot }, lot, grams).map(refused => refused.why)
}

fn parts(pairs: [(LotName, Grams)]) -> List<Part> {
  pairs.map(((lot, grams)) => Part { lot, grams })
}

fn Ledger.report(
  edit self,
  id: Str,
  from: [(LotName, Grams)],
  into: [(LotName, Grams)],
) -> List<Refusal> {
  movement = Movement { from: parts(from), into: parts(into), loss: 0 }
  _ = @follow(movement.mixing())
  @move(Origin { warehouse: "huila", id }, movement).map(refused => refused.why)
}

test "a purchase ships once it's known and has passed, and while there's some left" {
  var ledger = Ledger.new()
  expect ledger.ship("A", 1) == :unknown
  expect ledger.purchase("A", 10) == []
  expect ledger.ship("A", 1) == :untested(["A"])

  _ = ledger.pass_test("A", [])
  expect ledger.ship("A", 7) is none and ledger.ship("A", 7) == :too_little(3)
  expect ledger.purchase("A", 10) == [:name_taken("A")] and ledger.ship("A", 1) == :unknown
}

test "only a pass of the same lot that names a failed test lifts its hold" {
  var ledger = Ledger.new()
  _ = ledger.purchase("A", 10)
  _ = ledger.fail_test(mold)
  _ = ledger.pass_test("A", [])
  _ = ledger.pass_test("B", ["lab/1"])
  expect ledger.ship("A", 1) == :held([mold])

  _ = ledger.pass_test("A", ["lab/1"])
  expect ledger.ship("A", 1) is none
}

test "parked movements are booked when their last source arrives" {
  var ledger = Ledger.new()
  expect ledger.report("2", [("C", 5)], [("D", 2), ("E", 3)]) == []
  expect ledger.report("1", [("A", 2), ("B", 3)], [("C", 5)]) == []
  for lot in ["A", "B"] { _ = ledger.pass_test(lot, []) }

  expect ledger.purchase("B", 3) == [] and ledger.ship("E", 3) == :unknown
  expect ledger.purchase("A", 2) == [] and ledger.ship("E", 3) is none
  expect ledger.parking.movements.is_empty()
}

test "a hold reaches the lots of a movement that's parked or refused" {
  var ledger = Ledger.new()
  _ = ledger.fail_test(mold)
  expect ledger.report("1", [("A", 2), ("B", 3)], [("C", 5)]) == []
  expect ledger.report("2", [("A", 2)], [("D", 5)]) == [:unbalanced]
  expect ledger.holds.on("C") == [mold] and ledger.holds.on("D") == [mold]
}

test "the same grams can't be used twice, and the first to ask gets them" {
  var ledger = Ledger.new()
  for made in ["B", "C"] { _ = ledger.report(made, [("A", 6)], [(made, 6)]) }
  expect ledger.purchase("A", 10) == [:too_little("A")]
  expect ledger.stock.grams == Map.of_pairs([("A", 4), ("B", 6)])
  expect ledger.report("3", [("A", 3), ("A", 3)], [("C", 6)]) == [:lot_named_twice]
}

test "a parked movement keeps its lots' names, until it's corrected under the same id" {
  var ledger = Ledger.new()
  _ = ledger.purchase("A", 5)
  _ = ledger.report("1", [("typo", 5)], [("B", 5)])
  expect ledger.purchase("B", 5) == [:name_taken("B")]
  expect ledger.report("2", [("A", 5)], [("B", 5)]) == [:name_taken("B")]

  expect ledger.report("1", [("A", 5)], [("B", 5)]) == [] and ledger.purchase("typo", 5) == []
  expect ledger.stock.grams == Map.of_pairs([("A", 0), ("B", 5), ("typo", 5)])
}
