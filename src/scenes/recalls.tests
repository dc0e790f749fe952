// A recall holds its lot's relatives as suspects, until they're vouched for or it's retested.
import server/scenarios { run_command }
import ../lines { blend, failed, passed }
import ./machine { ask, cenicafe, huila, notices, notices_text, port, status_lines, traced }
import ./stories {
  after_blending_and_sacking, as_suspect, before_blending_and_sacking, blending_and_sacking, held,
  lifted, sack_recall,
}

fn vouch(lot: Str) -> Text { passed(lot, ["cenicafe/t9"]) }

fn holds_of_recall(test: Str = "cenicafe/t9") -> List<Text> {
  (held(["S1"], "{test} on S1") + held(["A", "M", "S2", "S3"], "{test} on S1 (suspect)")).sorted()
}

test "a recall holds its lot's sources and their other coffee as suspects" with scenarios {
  after_blending_and_sacking((edit session) => {
    session.step(cenicafe, [sack_recall])
    expect session.news(huila) == holds_of_recall()
      and session.news(port) == held(["S2"], as_suspect)
    sent = notices_text(huila)
    expect sent.contains(`"lot":"S1","failed":[{"lot":"S1","test":"cenicafe/t9"}],"shipped":0}`)
    expect sent.contains(
      `"lot":"S3","failed":[{"lot":"S1","test":"cenicafe/t9","suspect":true}],"shipped":30000}`
    )

    expect traced("S1")[1..3] == [
      "source B (purchase huila/2): 0 g in stock, 0 g shipped, held by {as_suspect}",
      "source K: 0 g in stock, 0 g shipped, held by {as_suspect}",
    ]
    expect ask(huila, "M", 1) == "held by {as_suspect}" and ask(huila, "Z", 1000) == "cleared"
    expect run_command("departed d").stdout
      == "S3: 30000 g left huila on request 7, and is held by {as_suspect}\n"
    expect status_lines("recalled: ") == ["cenicafe/t9 on S1"]
  })
}

test "a recall follows the movements that are reported after it" with scenarios {
  before_blending_and_sacking((edit session) => {
    session.step(cenicafe, [sack_recall])
    session.step(huila, blending_and_sacking)

    expect session.news(huila) == ["denied S3"] + holds_of_recall()
    expect session.news(port) == held(["S2"], as_suspect)
  })
}

test "a failure can become a recall, a retest lifts all of it, and it needs no id" with scenarios {
  after_blending_and_sacking((edit session) => {
    session.step(cenicafe, [failed("t9", "S1")])
    expect session.news(huila) == held(["S1"], "cenicafe/t9 on S1")
    session.step(cenicafe, [sack_recall])
    expect session.news(huila) == held(["A", "M", "S2", "S3"], as_suspect)
    session.step(cenicafe, [passed("S1", ["cenicafe/t9"])])
    expect session.news(huila) == lifted(["A", "M", "S1", "S2", "S3"])

    session.step(cenicafe, [`{"type":"recall","lot":"S1"}`])
    expect session.news(huila) == holds_of_recall("cenicafe/?1")
    expect notices(cenicafe) == ["1 refused -"]
    expect session.process.stderr().count("sent a line that can't be read") == 1
  })
}

test "what's made from a recalled lot isn't a suspect, and a pass of it lifts nothing"
    with scenarios {
  after_blending_and_sacking((edit session) => {
    session.step(cenicafe, [sack_recall])
    _ = session.news(huila)
    session.step(huila, [blend([("S1", 1000), ("Z", 1000)], "N", 2000)])
    session.step(cenicafe, [vouch("N")])
    expect session.news(huila) == held(["N"], "cenicafe/t9 on S1")

    session.step(huila, [blend([("S1", 1000)], "M", 1000)])
    expect session.news(huila) == held(["M"], "cenicafe/t9 on S1") + ["refused -"]
    expect ask(huila, "Z", 1) == "cleared"
  })
}

test "vouching for a purchase frees its other coffee, and for the bulk lot all but the recalled sack"
    with scenarios {
  after_blending_and_sacking((edit session) => {
    session.step(cenicafe, [sack_recall])
    _ = session.news(huila)
    session.step(cenicafe, [passed("K")])
    expect session.news(huila) == []

    is_a_first = each(false, true)
    if is_a_first {
      session.step(cenicafe, [vouch("A")])
      expect session.news(huila) == lifted(["A", "M"])
    }

    session.step(cenicafe, [vouch("K")])
    expect session.news(huila)
      == (if is_a_first { [] } else { lifted(["A", "M"]) }) + lifted(["S2", "S3"])
    expect ask(huila, "S1", 1) == "held by cenicafe/t9 on S1" and ask(huila, "S2", 1) == "cleared"
  })
}

test "a refused top-up carries a recall into a sack that's vouched for" with scenarios {
  after_blending_and_sacking((edit session) => {
    session.step(cenicafe, [sack_recall])
    for party in [huila, port] { _ = session.news(party) }
    session.step(cenicafe, [vouch("S2")])
    expect session.news(huila) == lifted(["S2"]) and session.news(port) == lifted(["S2"])

    session.step(huila, [blend([("A", 1000)], "S2", 1000)])
    expect session.news(huila) == held(["S2"], as_suspect) + ["refused -"]
      and session.news(port) == held(["S2"], as_suspect)
    session.step(cenicafe, [vouch("A")])
    expect session.news(huila) == lifted(["A", "M", "S2"]) and session.news(port) == lifted(["S2"])
  })
}

test "vouching frees nothing that another test covers" with scenarios {
  after_blending_and_sacking((edit session) => {
    session.step(cenicafe, [sack_recall, failed("t10", "B")])
    expect session.news(port)
      == held(["S2"], as_suspect) + held(["S2"], "{as_suspect}, cenicafe/t10 on B")
    _ = session.news(huila)
    session.step(cenicafe, [vouch("K")])
    expect session.news(huila) == held(["S2", "S3"], "cenicafe/t10 on B") + lifted(["A", "M"])
    expect ask(huila, "S1", 1) == "held by cenicafe/t9 on S1, cenicafe/t10 on B"
  })
}

test "if the bulk lot was vouched for before the recall, no relative is ever held" with scenarios {
  before_blending_and_sacking((edit session) => {
    session.step(cenicafe, [vouch("K"), sack_recall])
    session.step(huila, blending_and_sacking)
    expect session.news(huila) == ["cleared S3"] + held(["S1"], "cenicafe/t9 on S1")
    expect session.news(port) == []
  })
}
