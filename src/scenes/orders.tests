// Holds and lifts go out at once, and again until they're acknowledged.
import server/scenarios { read_file, set_disk_fault, wait }
import ../lines { ack, blend, failed, passed, purchase, ship, transfer }
import ../main { with_machine }
import ./machine { huila, lab, notices, port, report, start_worker }

test "a hold is repeated until it's acknowledged, and so is its lift" with scenarios {
  with_machine(() => {
    _ = start_worker()
    report(huila, [purchase("A", 10), purchase("B", 10), blend([("A", 10), ("B", 10)], "C", 20)])
    report(huila, [transfer("C", "D", 20, "port")])
    wait(1s)
    report(lab, [passed("B"), failed("1", "A")])
    wait(1s)
    expect notices(huila) == ["1 hold D"] and notices(port) == ["1 hold D"]

    report(huila, [ack(1)])
    wait(20s)
    expect notices(huila) == ["1 hold D"] and notices(port) == List.filled(3, "1 hold D")

    report(lab, [passed("A", ["lab/1"])])
    wait(1s)
    report(port, [ack(2), ship("s1", "D", 20)])
    wait(10s)
    expect notices(huila)[1..] == ["2 lift D", "2 lift D"]
    expect notices(port)[3..] == ["2 lift D", "3 cleared D"]
  })
}

test "a steady stream of answers doesn't put off a hold's repeats" with scenarios {
  with_machine(() => {
    report(lab, [failed("1", "A")])
    report(huila, [purchase("A", 10)])
    _ = start_worker()
    for n in 0..25 {
      report(huila, [ship("s{n}", "B", 1)])
      wait(1s)
    }

    expect notices(huila).count(notice => notice == "1 hold A") == 3
  })
}

test "a lift isn't repeated while its lot is held again, even if that's used up" with scenarios {
  with_machine(() => {
    _ = start_worker()
    report(huila, [purchase("A", 10)])
    for lines in [[failed("1", "A")], [passed("A", ["lab/1"])]] {
      wait(1s)
      report(lab, lines)
    }

    wait(1s)
    report(huila, [blend([("A", 10)], "B", 10)])
    wait(1s)
    report(lab, [failed("2", "A")])
    wait(10s)
    expect notices(huila) == ["1 hold A", "2 lift A", "3 hold B", "3 hold B"]

    report(lab, [passed("A", ["lab/2"])])
    wait(10s)
    expect notices(huila)[4..] == ["4 lift B", "2 lift A", "4 lift B"]
  })
}

test "a hold goes ahead of any flood from other warehouses" with scenarios {
  set_time_limit(120s)
  with_machine(() => {
    report(port, [purchase("A", 1)])
    line = each(ship("#", "B", 1), purchase("#", 1), blend([("B", 1)], "#", 1))
    senders = each(1, 10)
    for sender in 0..senders {
      lines = List.filled_by(40_000 / senders, n => line.replace("#", "{sender}-{n}"))
      report("warehouses/w{sender}", lines)
    }

    // The journal then takes 4 s over the flood.
    set_disk_fault(:slow(100ms))
    _ = start_worker()
    while not (read_file("d/journal") else "").contains(`"w0"`) { wait(100ms) }
    report(lab, [failed("1", "A")])
    wait(2s)
    expect notices(port) == ["1 hold A"]
  })
}
