import ./feeds { cenicafe, huila, is_unreadable, read_feed, reports_of }
import ./reports { Pass }

fn failures_found(lines: [u8], unfinished: [u8]) -> List<Sample> {
  read_feed(cenicafe, lines, unfinished).filter_map(report => match report {
    :lab(_, :failed(sample)) => sample
    else => none
  })
}

test "a result that can't be read counts as a failure of the lot that it names" {
  expect reports_of(cenicafe, `{"type":"FAILED","id":"1","lot":"A"}`)
    is [:unreadable(_, _), :lab("cenicafe", :failed(Sample { id: "1", lot: "A" }))]
  expect is_unreadable(cenicafe, `{"type":"failed","id":"1"}`)
}

test "a failure counts once, whatever is around it and whether or not its line has ended" {
  id = each(`"7"`, "7")
  extra = each(
    concat([""]),
    concat([`,"note":"caf`, [0xe9], `"`]),
    concat([`,"ppb":NaN`]),
    concat([`,"by":"Luz","by":"Ana"`]),
    concat([","]),
    concat([` /* 5" sieve */`]),
  )
  failure = concat([`{"type":"failed","id":`, id, `,"lot":"A"`, extra, "}"])
  expected = [Sample { id: "7", lot: "A" }]

  other = `{"type":"passed","id":"6","lot":"B"}`
  line = concat([each("", other, "{other}\r"), failure, each("", other, other[..9])])
  expect failures_found(line + "\n", "") == expected and failures_found("", line) == expected

  // A crash can leave part of a line, or zeros in its place.
  debris = if each(false, true) { "\u{0}".repeat(9) } else { copy other[..each(1, 9, 16, 35)] }
  expect failures_found(concat([debris, failure, "\n"]), "") == expected
}

test "a flawed failure is read whole, whatever is nested in it, and not before it has closed" {
  line = `{"type":"failed","id":71,"note":"a \"}\" \\","ppb":{"mold":NaN},"lot":"A"}`
  expect read_feed(cenicafe, "", line[..each(0..line.size)]) == []
  expect read_feed(cenicafe, "", line)
    is [:unreadable(_, _), :lab(_, :failed(Sample { id: "71", lot: "A" }))]
}

test "a failure is found at the bottom of a very deep line, and a flaw inside one doesn't hide it" {
  failure = `{"type":"failed","id":"7","lot":"A","result":{ota: high}}`
  line = `{"a":`.repeat(20_000) + failure + each("", "}").repeat(20_000)
  expect failures_found(line + "\n", "") == [Sample { id: "7", lot: "A" }]
}

test "a sound result is just what it says, whatever it quotes" {
  line = `{"type":"passed","id":"8","lot":"B","was":{"type":"failed","id":"7","lot":"A"}}`
  expect reports_of(cenicafe, line) == [:lab("cenicafe", :passed(Pass { id: "8", lot: "B" }))]
}

test "a recall that's sound JSON but isn't UTF-8 is refused, and is still a recall" {
  line = concat([`{"type":"recall","id":"7","lot":"A","note":"caf`, [0xe9], `"}`])
  expect reports_of(cenicafe, line)
    is [:unreadable(_, _), :lab(_, :recall(Sample { id: "7", lot: "A" }))]
}

test "a pass that isn't sound JSON, or has a number for its id, is only refused" {
  line = each(`{"type":"passed","id":7,"lot":"A"}`, `{"type":"passed","id":"7","lot":"A","x":NaN}`)
  expect is_unreadable(cenicafe, line)
}

test "a mistyped movement's lots are read from a part or a list, whatever else is wrong" {
  (written, id): (Text, Text?) = each((`"id":31,`, "31"), (`"id":"",`, ""), (`"id":[],`, none))
  from = each(`{"lot":"NaN"}`, `[7,{"lot":""},{"lot":"NaN","grams":-Infinity,"to":7}]`)
  into = each(`{"lot":12,"grams":NaN,"to":"port"}`, `[{"to":"cauca"},{"lot":"12","to":"port"}]`)
  line = "\{\"type\":\"{each("split", "blend")}\",{written}\"from\":{from},\"into\":{into}\}"
  mixing = Mixing { from: [Mention { lot: "NaN" }], into: [Mention { lot: "12", to: "port" }] }
  expect reports_of(huila, line)[1..] == [:mistyped("huila", Mistyped { id, mixing, line })]
  expect read_feed(huila, "", line) == reports_of(huila, line)
}

test "any other line that can't be read is only refused" {
  line = `{"type":"blend","id":"1","from":[{"lot":"A"}],"into":{"lot":"B"}}`
  expect is_unreadable(cenicafe, line)
  expect is_unreadable(
    huila,
    each(
      line.replace("blend", "Blend"),
      line.replace("blend", "purchase"),
      line.replace(`{"lot":"A"}`, `"A"`),
      line.replace(`"B"`, "null"),
      line.replace("}}", "},}"),
      line.replace("}}", "}"),
      line + " // again",
      line + line,
      "[{line}]",
    ),
  )
}
