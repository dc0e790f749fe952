// Lines that can't be read or have run together, and feeds that are overwritten.
import server/scenarios { wait, write_file }
import ../lines { passed, purchase, send_back, ship }
import ../main { with_machine }
import ./journals { failure_with_no_id, nested_failure }
import ./machine {
  append, ask, cenicafe, expect_books, huila, lab, last_notice, notices, report, restart, send,
  start_worker,
}
import ./stories { after_shipping_two_sacks, as_suspect, held, start_with_stock }

test "a result that can't be read is refused and logged, and holds its lot" with scenarios {
  with_machine(() => {
    process = start_worker()
    report(lab, [passed("A"), `{"type":"FAILED","id":"1","lot":"A"}`])
    report(huila, [purchase("A", 10), "nonsense", ship("s1", "A", 1)])
    wait(2s)
    expect notices(lab) == ["1 refused -"]
    expect notices(huila) == ["1 hold A", "2 refused -", "3 denied A"]
    expect process.stderr().count("sent a line that can't be read") == 2
  })
}

test "a failure holds its lot though its line has a flaw" with scenarios {
  with_machine(() => {
    flawed = each(
      concat([`{"type":"failed","id":"7","lot":"A","note":"caf`, [0xe9], `"}`]),
      concat([`{"type":"failed","id":"7","lot":"A","ppb":NaN}`, "\n"]),
      concat([`{"type":"failed","id":7,"lot":"A"}`, "\n"]),
      concat([`{"type":"pas{"type":"failed","id":"7","lot":"A"}`, "\n"]),
    )
    write_file("d/{lab}/reports.jsonl", concat([passed("A"), "\n", flawed]))
    report(huila, [purchase("A", 10), ship("s1", "A", 1)])
    _ = start_worker()
    wait(2s)
    expect notices(huila) == ["1 hold A", "2 denied A"] and notices(lab) == ["1 refused -"]
  })
}

test "a failure with an object or braces inside it holds its coffee, though its line is refused"
    with scenarios {
  after_shipping_two_sacks((edit session) => {
    other = `{"type":"passed","id":"t2","lot":"B"}`
    plain = "cenicafe/t9 on A"
    (line, why) = each(
      (nested_failure + ",", plain),
      (nested_failure + other, plain),
      (`{"type":"passed","id":"t2","lo` + nested_failure, plain),
      (copy `{"type":"failed","id":"t9","lot":"A","n":"{x}"},`, plain),
      (copy `{"type":"recall","id":"t9","lot":"S1","result":{"ota":12}},`, as_suspect),
    )
    session.step(cenicafe, [line])
    expect session.news(huila) == held(["S1"], why.trim_suffix(" (suspect)")) + held(["S2"], why)
    expect ask(huila, "S2", 30000) == "held by {why}" and notices(cenicafe) == ["1 refused -"]
  })
}

test "a failure with no id holds its lot once, under a name that a retest can lift" with scenarios {
  with_machine(() => {
    process = start_with_stock()
    for _ in 0..2 { send(cenicafe, [failure_with_no_id]) }
    expect ask(huila, "C", 1) == "held by cenicafe/?1 on C"
    expect process.stderr().count("sent a line that can't be read") == 1

    send(cenicafe, [passed("C", ["cenicafe/?1"])])
    send(cenicafe, [`{"type":"failed","id":null,"lot":"C"}`])
    expect notices(huila) == ["1 hold C", "2 denied C", "3 lift C", "4 hold C"]

    _ = restart(process)
    expect ask(huila, "C", 1) == "held by cenicafe/?2 on C"
    expect notices(huila)[4..] == ["4 hold C", "5 denied C"]
    expect notices(cenicafe) == ["1 refused -", "2 refused -"]
  })
}

test "a failure that overwrites a feed holds its coffee, though it's as long as the old result"
    with scenarios {
  after_shipping_two_sacks((edit session) => {
    (path, ending) = ("d/labs/sgs/reports.jsonl", each("\n\n", "\n\n\n"))
    write_file(path, `{"type":"passed","id":"t2","lot":"B"}` + ending)
    wait(2s)
    if each(false, true) { write_file(path, "") }
    write_file(path, `{"type":"failed","id":"t9","lot":"A"}` + ending)
    wait(2s)
    expect session.news(huila) == held(["S1", "S2"], "sgs/t9 on A")
    expect ask(huila, "S2", 30000) == "held by sgs/t9 on A"
  })
}

test "a return with no line feed counts, and what's appended to it is read as the next line"
    with scenarios {
  after_shipping_two_sacks((edit session) => {
    is_sound = each(true, false)
    append(huila, send_back("8", "3", 20000))
    if each(true, false) {
      wait(2s)
      if session.restarts { session.process = restart(session.process) }
    }

    send(huila, [if is_sound { send_back("9", "3", 5000) } else { `{"type":"ret` }])
    for _ in 0..2 {
      if is_sound {
        expect_books(55000, 45000)
        expect notices(huila)[2..] == []
      } else {
        expect_books(50000, 50000)
        expect notices(huila)[2..] == ["3 refused -"]
        expect last_notice(huila)?.line == `{"type":"ret`
      }

      session.process = restart(session.process)
      wait(2s)
    }
  })
}
