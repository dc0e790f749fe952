fn part(lot: LotName, grams: Grams) -> Part { Part { lot, grams } }

test "a blend draws on its sources, and only its declared loss leaves the books" {
  var stock = Stock.new()
  stock.buy("A", 70)
  stock.buy("B", 30)
  stock.move(Movement { from: [part("A", 50), part("B", 30)], into: [part("C", 78)], loss: 2 })
  stock.ship("C", 8)

  expect stock.grams.entry_list().map(entry => (entry.key, entry.value))
    == [("A", 20), ("B", 0), ("C", 70)]
  expect (stock.bought, stock.shipped, stock.lost) == (100, 8, 2)
  expect stock.has_enough("A", 20) and not stock.has_enough("A", 21)
}

test "weights that would wrap around don't balance" {
  most: Grams = Int.max_value()
  into = [part("B", most), part("C", most), part("D", 3)]
  expect not Movement { from: [part("A", 1)], into, loss: 0 }.is_balanced()
}
