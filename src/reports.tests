const huila = Party { role: :warehouse, name: "huila" }
const cenicafe = Party { role: :lab, name: "cenicafe" }

fn is_unreadable(sender: Party, line: Str) -> Bool { parse(sender, line) is [:unreadable(_, _)] }

fn read_feed(sender: Party, lines: [u8], unfinished: [u8]) -> List<Report> {
  parse_feed(sender, lines, unfinished, _ => false, never_seen)
}

test "a split is read, and fields that aren't ours are skipped" {
  line = `{"type":"split","id":"7","clerk":"Luz","from":{"lot":"A","grams":9},`
    + `"into":[{"lot":"B","grams":8,"to":"armenia"}],"loss":1}`
  split = Split {
    id: "7",
    from: Part { lot: "A", grams: 9 },
    into: [Part { lot: "B", grams: 8, to: "armenia" }],
    loss: 1,
  }

  expect parse(huila, line) == [:warehouse("huila", :split(split))]
}

test "grams are a positive whole number" {
  grams = each("0", "-1", "1.5", `"7"`, "9223372036854775808")
  expect is_unreadable(huila, `{"type":"purchase","id":"1","lot":"A","grams":` + grams + "}")
}

test "a movement needs a source, a loss that isn't negative, and a destination that's a name" {
  expect is_unreadable(huila, `{"type":"blend","id":"1","from":[],"into":{"lot":"B","grams":1}}`)
  line = each(
    `{"type":"blend","id":"1","from":[{"lot":"A","grams":1}],"into":{"lot":"B","grams":2},"loss":-1}`,
    `{"type":"blend","id":"1","from":[{"lot":"A","grams":1}],"into":{"lot":"B","grams":1,"to":".."}}`,
    `{"type":"blend","id":"1","from":[{"lot":"A","grams":1}],"into":{"lot":"B","grams":1,"to":"a/b"}}`,
  )
  [:unreadable(_, _), :mistyped(_, found)] = parse(huila, line) else panic("it's mistyped")
  expect found.mixing == Mixing { from: [Mention { lot: "A" }], into: [Mention { lot: "B" }] }
}

test "a warehouse can't pass its own coffee" {
  expect is_unreadable(huila, `{"type":"passed","id":"1","lot":"A"}`)
}

test "a result that can't be read counts as a failure of the lot that it names" {
  expect parse(cenicafe, `{"type":"FAILED","id":"1","lot":"A"}`)
    is [:unreadable(_, _), :lab("cenicafe", :failed(Sample { id: "1", lot: "A" }))]
  expect is_unreadable(cenicafe, `{"type":"failed","id":"1"}`)
}

test "any line gives some report" (sender: Party, line: List<u8>) {
  expect not parse(sender, line).is_empty()
}

test "a last line is read without its line feed, but not before it's whole" {
  line = `{"type":"failed","id":"1","lot":"A"}`
  expect read_feed(cenicafe, "", line) == parse(cenicafe, line)
  expect read_feed(cenicafe, "", line[..each(0..line.size)]) == []
  expect read_feed(cenicafe, "\u{feff}{line}\r\n\r\n", "") == parse(cenicafe, line)
}

fn failures_found(lines: [u8], unfinished: [u8]) -> List<Sample> {
  read_feed(cenicafe, lines, unfinished).filter_map(report => match report {
    :lab(_, :failed(sample)) => sample
    else => none
  })
}

test "a failure counts once, whatever is around it and whether or not its line has ended" {
  id = each(`"7"`, "7")
  extra = each(
    concat([""]),
    concat([`,"note":"caf`, [0xe9], `"`]),
    concat([`,"ppb":NaN`]),
    concat([`,"by":"Luz","by":"Ana"`]),
    concat([","]),
    concat([` /* 5" sieve */`]),
  )
  failure = concat([`{"type":"failed","id":`, id, `,"lot":"A"`, extra, "}"])
  expected = [Sample { id: "7", lot: "A" }]

  other = `{"type":"passed","id":"6","lot":"B"}`
  line = concat([each("", other, "{other}\r"), failure, each("", other, other[..9])])
  expect failures_found(line + "\n", "") == expected and failures_found("", line) == expected

  // A crash can leave part of a line, or zeros in its place.
  debris = if each(false, true) { "\u{0}".repeat(9) } else { copy other[..each(1, 9, 16, 35)] }
  expect failures_found(concat([debris, failure, "\n"]), "") == expected
}

test "a flawed failure is read whole, whatever is nested in it, and not before it has closed" {
  line = `{"type":"failed","id":71,"note":"a \"}\" \\","ppb":{"mold":NaN},"lot":"A"}`
  expect read_feed(cenicafe, "", line[..each(0..line.size)]) == []
  expect read_feed(cenicafe, "", line)
    is [:unreadable(_, _), :lab(_, :failed(Sample { id: "71", lot: "A" }))]
}

test "a failure is found at the bottom of a very deep line, and a flaw inside one doesn't hide it" {
  failure = `{"type":"failed","id":"7","lot":"A","result":{ota: high}}`
  line = `{"a":`.repeat(20_000) + failure + each("", "}").repeat(20_000)
  expect failures_found(line + "\n", "") == [Sample { id: "7", lot: "A" }]
}

test "a sound result is just what it says, whatever it quotes" {
  line = `{"type":"passed","id":"8","lot":"B","was":{"type":"failed","id":"7","lot":"A"}}`
  expect parse(cenicafe, line) == [:lab("cenicafe", :passed(Pass { id: "8", lot: "B" }))]
}

test "a pass that isn't sound JSON, or has a number for its id, is only refused" {
  line = each(`{"type":"passed","id":7,"lot":"A"}`, `{"type":"passed","id":"7","lot":"A","x":NaN}`)
  expect is_unreadable(cenicafe, line)
}

test "a mistyped movement's lots are read from a part or a list, whatever else is wrong" {
  (written, id): (Text, Text?) = each((`"id":31,`, "31"), (`"id":"",`, ""), (`"id":[],`, none))
  from = each(`{"lot":"NaN"}`, `[7,{"lot":""},{"lot":"NaN","grams":-Infinity,"to":7}]`)
  into = each(`{"lot":12,"grams":NaN,"to":"port"}`, `[{"to":"cauca"},{"lot":"12","to":"port"}]`)
  line = "\{\"type\":\"{each("split", "blend")}\",{written}\"from\":{from},\"into\":{into}\}"
  mixing = Mixing { from: [Mention { lot: "NaN" }], into: [Mention { lot: "12", to: "port" }] }
  expect parse(huila, line)[1..] == [:mistyped("huila", Mistyped { id, mixing, line })]
  expect read_feed(huila, "", line) == parse(huila, line)
}

test "what follows a warehouse's sound report is a line of its own, but not a laboratory's" {
  bought = `{"type":"purchase","id":"1","lot":"A","grams":1}`
  mistyped = `{"type":"blend","id":"1","from":[{"lot":"A"}],"into":{"lot":"B"}}`
  expect read_feed(huila, bought + mistyped + "\n", "")
    == parse(huila, bought) + parse(huila, mistyped)
  expect read_feed(cenicafe, `{"type":"passed","id":"1","lot":"A"}`.repeat(2) + "\n", "")
    is [:unreadable(_, _)]
}

test "any other line that can't be read is only refused" {
  line = `{"type":"blend","id":"1","from":[{"lot":"A"}],"into":{"lot":"B"}}`
  expect is_unreadable(cenicafe, line)
  expect is_unreadable(
    huila,
    each(
      line.replace("blend", "Blend"),
      line.replace("blend", "purchase"),
      line.replace(`{"lot":"A"}`, `"A"`),
      line.replace(`"B"`, "null"),
      line.replace("}}", "},}"),
      line.replace("}}", "}"),
      line + " // again",
      line + line,
      "[{line}]",
    ),
  )
}

test "a recall that's sound JSON but isn't UTF-8 is refused, and is still a recall" {
  line = concat([`{"type":"recall","id":"7","lot":"A","note":"caf`, [0xe9], `"}`])
  expect parse(cenicafe, line)
    is [:unreadable(_, _), :lab(_, :recall(Sample { id: "7", lot: "A" }))]
}

test "a return needs an id and a request in text, and some grams" {
  line = `{"type":"return","id":"8","request":"3","grams":20000}`
  expect parse(huila, line)
    == [:warehouse("huila", :take_back(Return { id: "8", request: "3", grams: 20000 }))]
  (right, wrong) = each(
    (`"id":"8",`, ""),
    (`"request":"3",`, ""),
    (`,"grams":20000`, ""),
    (`"3"`, "3"),
    ("20000", "-1"),
    ("20000", "1.5"),
    ("return", "take_back"),
  )
  expect is_unreadable(huila, line.replace(right, wrong))
}
