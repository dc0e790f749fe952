import ./feeds { cenicafe, huila, is_unreadable, reports_of }

test "a split is read, and fields that aren't ours are skipped" {
  line = `{"type":"split","id":"7","clerk":"Luz","from":{"lot":"A","grams":9},`
    + `"into":[{"lot":"B","grams":8,"to":"armenia"}],"loss":1}`
  split = Split {
    id: "7",
    from: Part { lot: "A", grams: 9 },
    into: [Part { lot: "B", grams: 8, to: "armenia" }],
    loss: 1,
  }

  expect reports_of(huila, line) == [:warehouse("huila", :split(split))]
}

test "grams are a positive whole number" {
  grams = each("0", "-1", "1.5", `"7"`, "9223372036854775808")
  expect is_unreadable(huila, `{"type":"purchase","id":"1","lot":"A","grams":` + grams + "}")
}

test "a movement needs a source, a loss that isn't negative, and a destination that's a name" {
  expect is_unreadable(huila, `{"type":"blend","id":"1","from":[],"into":{"lot":"B","grams":1}}`)
  line = each(
    `{"type":"blend","id":"1","from":[{"lot":"A","grams":1}],"into":{"lot":"B","grams":2},"loss":-1}`,
    `{"type":"blend","id":"1","from":[{"lot":"A","grams":1}],"into":{"lot":"B","grams":1,"to":".."}}`,
    `{"type":"blend","id":"1","from":[{"lot":"A","grams":1}],"into":{"lot":"B","grams":1,"to":"a/b"}}`,
  )
  [:unreadable(_, _), :mistyped(_, found)] = reports_of(huila, line) else panic("it's mistyped")
  expect found.mixing == Mixing { from: [Mention { lot: "A" }], into: [Mention { lot: "B" }] }
}

test "a warehouse can't pass its own coffee" {
  expect is_unreadable(huila, `{"type":"passed","id":"1","lot":"A"}`)
}

test "a return needs an id and a request in text, and some grams" {
  line = `{"type":"return","id":"8","request":"3","grams":20000}`
  expect reports_of(huila, line)
    == [:warehouse("huila", :take_back(Return { id: "8", request: "3", grams: 20000 }))]
  (right, wrong) = each(
    (`"id":"8",`, ""),
    (`"request":"3",`, ""),
    (`,"grams":20000`, ""),
    (`"3"`, "3"),
    ("20000", "-1"),
    ("20000", "1.5"),
    ("return", "take_back"),
  )
  expect is_unreadable(huila, line.replace(right, wrong))
}
