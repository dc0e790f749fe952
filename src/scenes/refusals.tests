// A refused or mistyped report may really have mixed coffee, so it counts until it's put right.
import server/scenarios { run_command, wait }
import ../lines { blend, failed, passed, purchase, ship, split, transfer, withdraw }
import ../main { with_machine }
import ./journals { mistyped_blend }
import ./machine {
  ask, cauca, cenicafe, huila, lab, last_line, last_notice, notices, port, report, restart, send,
  start_worker, status_lines, unreported,
}
import ./stories { start_with_stock }

fn refused_purchases() -> List<Text> { status_lines("refused purchase: ") }

test "a lot that was topped up with untested coffee is denied until that passes" with scenarios {
  with_machine(() => {
    _ = start_worker()
    report(lab, [passed("C")])
    report(huila, [purchase("C", 70000), purchase("U", 30000)])
    report(huila, [blend([("U", 30000)], "C", 30000, id: "3"), ship("4", "C", 70000)])
    wait(2s)
    expect last_line(huila)
      == `{"type":"denied","notice":2,"id":"4","lot":"C","why":"no passed test yet for U"}`

    report(lab, [passed("U")])
    report(huila, [ship("5", "C", 70000)])
    wait(2s)
    expect notices(huila) == ["1 refused -", "2 denied C", "3 cleared C"]
  })
}

test "a mistyped top-up is refused once, and counts for requests and holds" with scenarios {
  with_machine(() => {
    _ = start_with_stock()
    untested = "no passed test yet for U"
    sound = mistyped_blend.replace("29999.5", "30000")
    (line, why) = each(
      (copy mistyped_blend, untested),
      (mistyped_blend.replace("29999.5", `"30000"`), untested),
      (mistyped_blend.replace("29999.5", "NaN"), untested),
      (sound.replace(`"id":"3"`, `"id":3`), untested),
      (sound.replace("}]", `},{"lot":"V","grams":0}]`), unreported),
    )
    send(huila, [line])
    expect last_notice(huila)?.line == line
    expect ask(huila, "C", 50000) == why

    send(cenicafe, [failed("t2", "U")])
    expect notices(huila) == ["1 refused -", "2 denied C", "3 hold U", "4 hold C"]
  })
}

test "a mistyped top-up is corrected under its id, and holds still follow it" with scenarios {
  with_machine(() => {
    _ = start_with_stock()
    send(huila, [mistyped_blend])
    send(huila, [blend([("U", 30000)], "D", 30000, id: "3")])
    expect ask(huila, "C", 50000) == "cleared"

    send(cenicafe, [failed("t2", "U")])
    expect notices(huila) == ["1 refused -", "2 cleared C", "3 hold D", "4 hold C"]
    expect run_command("departed d").stdout
      == "C: 50000 g left huila on request s1, and is held by cenicafe/t2 on U\n"
  })
}

test "a warehouse that a mistyped split was sent to gets its hold" with scenarios {
  with_machine(() => {
    _ = start_with_stock()
    send(huila, [transfer("U", "D", 30000, "port").replace("30000", `"30000"`)])
    send(cenicafe, [failed("t2", "U")])
    expect notices(port) == ["1 hold D"]
  })
}

test "blends with no id don't correct each other" with scenarios {
  with_machine(() => {
    _ = start_with_stock()
    send(huila, [`{"type":"blend","from":[{"lot":"U","grams":1}],"into":{"lot":"C","grams":1}}`])
    send(huila, [`{"type":"blend","from":[{"lot":"C","grams":1}],"into":{"lot":"E","grams":1}}`])
    expect ask(huila, "C", 1) == "no passed test yet for U"
    send(cenicafe, [passed("U")])
    expect ask(huila, "C", 1) == "cleared"
  })
}

test "a second purchase under a lot's name stops it from shipping, until the buyer withdraws it"
    with scenarios {
  with_machine(() => {
    var process = start_with_stock()
    send(huila, [split("3", "C", [("T", 10000)])])
    send(cauca, [purchase("C", 50000, id: "1")])
    for (party, line) in [
      (cenicafe, ""),
      (cenicafe, passed("C").replace(`"id":"C"`, `"id":"t2"`)),
      (huila, withdraw("4", "1")),
    ] {
      send(party, [line])
      if party == huila {
        expect last_line(huila)
          == `{"type":"refused","notice":5,"id":"4","why":"there is no refused purchase 1"}`
      }

      for asker in [huila, cauca] {
        expect ask(asker, "C", 1) == unreported and ask(asker, "T", 1) == unreported
      }
    }

    restarts = each(false, true)
    if restarts { process = restart(process) }
    expect refused_purchases() == ["cauca/1 of C"]
    send(cauca, [withdraw("3", "1")])
    if restarts { _ = restart(process) }
    expect refused_purchases() == []
    expect ask(huila, "C", 60000) == "cleared" and ask(huila, "T", 10000) == "cleared"
    expect notices(cauca).size == 7 and notices(huila).size == 9
  })
}

test "a withdrawal leaves the warehouse's other refused purchases standing" with scenarios {
  with_machine(() => {
    _ = start_with_stock()
    send(cauca, [purchase("C", 5, id: "1"), purchase("C", 5, id: "2"), withdraw("3", "1")])
    expect ask(huila, "C", 1) == unreported and refused_purchases() == ["cauca/2 of C"]
  })
}
