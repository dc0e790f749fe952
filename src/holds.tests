const mold = Failure { lot: "A", test: "lab/1" }
const pesticide = Failure { lot: "B", test: "lab/2" }

test "a lot stays held until the last of its holds is lifted" {
  var holds = Holds.new()
  _ = holds.impose(mold)
  for (parent, child) in [("C", "D"), ("A", "C"), ("B", "C")] { _ = holds.link([parent], [child]) }
  expect holds.impose(pesticide) == Set.of(["B", "C", "D"])
  expect holds.on("D") == [mold, pesticide] and holds.on("A") == [mold]

  _ = holds.retest(mold.retest())
  expect holds.on("D") == [pesticide] and holds.on("A") == []
  _ = holds.retest(pesticide.retest())
  expect holds.on("D") == []
}

test "a retest can overtake the failure that it overturns" {
  var holds = Holds.new()
  _ = holds.retest(mold.retest())
  _ = holds.impose(mold)
  expect holds.on("A") == []
}

test "links that form a cycle are followed once" {
  var holds = Holds.new()
  for (parent, child) in [("A", "B"), ("B", "A"), ("B", "B")] { _ = holds.link([parent], [child]) }
  expect holds.impose(mold) == Set.of(["A", "B"])
}

test "lifting a hold leaves the others in the order that they came" {
  var holds = Holds.new()
  failures = ["1", "2", "3"].map(id => Failure { lot: "A", test: "lab/{id}" })
  for failure in failures { _ = holds.impose(failure) }
  _ = holds.retest(failures[0].retest())
  expect holds.on("A") == failures[1..]
}
