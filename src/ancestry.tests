test "a blend waits for every purchase in it, and its own pass is no substitute" {
  var ancestry = Ancestry.new()
  ancestry.pass("A")
  for purchase in ["A", "B"] { ancestry.add([purchase], []) }
  ancestry.add(["C"], ["A", "B"])
  ancestry.add(["D"], ["C", "B"])
  ancestry.pass("D")

  expect ancestry.unsound(["A"]) == [] and ancestry.unsound(["D"]) == ["B"]
  ancestry.pass("B")
  expect ancestry.unsound(["D"]) == []
}

test "a lot that's split and blended back a thousand times is searched once" {
  var ancestry = Ancestry.new()
  ancestry.add(["L0"], [])
  for n in 0..1000 {
    for half in ["a", "b"] { ancestry.add(["L{n}{half}"], ["L{n}"]) }
    ancestry.add(["L{n + 1}"], ["L{n}a", "L{n}b"])
  }

  expect ancestry.unsound(["L1000"]) == ["L0"]
}
