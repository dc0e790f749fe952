const mold = Failure { lot: "A", test: "lab/1" }

test "a purchase ships once it's known and has passed, and while there's some left" {
  var ledger = Ledger.new()
  expect ledger.ship("A", 1) == :unknown
  expect ledger.buy("A", 10) is none and ledger.buy("A", 10) == :name_taken("A")
  expect ledger.ship("A", 1) == :untested(["A"])

  _ = ledger.pass_test("A", [])
  expect ledger.ship("A", 7) is none and ledger.ship("A", 7) == :too_little(3)
}

test "only a pass of the same lot that names a failed test lifts its hold" {
  var ledger = Ledger.new()
  _ = ledger.buy("A", 10)
  _ = ledger.fail_test(mold)
  _ = ledger.pass_test("A", [])
  _ = ledger.pass_test("B", ["lab/1"])
  expect ledger.ship("A", 1) == :held([mold])

  _ = ledger.pass_test("A", ["lab/1"])
  expect ledger.ship("A", 1) is none
}
