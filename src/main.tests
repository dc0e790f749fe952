// These tests run the real worker on a simulated machine.
import server/scenarios { CommandResult, read_file, run_command, set_disk_fault, wait, write_file }
import ./lines { ack, blend, failed, passed, purchase, ship, transfer }
import ./scenes/journals { topped_up }
import ./scenes/machine {
  huila, lab, notices, port, report, run_through_faults, start_worker, stop,
}

pub fn with_machine(scene: fn()) { scenarios.run(main, autostart: false, scene) }

test "a hold is repeated until it's acknowledged, and so is its lift" with scenarios {
  with_machine(() => {
    _ = start_worker()
    report(huila, [purchase("A", 10), purchase("B", 10), blend([("A", 10), ("B", 10)], "C", 20)])
    report(huila, [transfer("C", "D", 20, "port")])
    wait(1s)
    report(lab, [passed("B"), failed("1", "A")])
    wait(1s)
    expect notices(huila) == ["1 hold D"] and notices(port) == ["1 hold D"]

    report(huila, [ack(1)])
    wait(20s)
    expect notices(huila) == ["1 hold D"] and notices(port) == List.filled(3, "1 hold D")

    report(lab, [passed("A", ["lab/1"])])
    wait(1s)
    report(port, [ack(2), ship("s1", "D", 20)])
    wait(10s)
    expect notices(huila)[1..] == ["2 lift D", "2 lift D"]
    expect notices(port)[3..] == ["2 lift D", "3 cleared D"]
  })
}

test "a steady stream of answers doesn't put off a hold's repeats" with scenarios {
  with_machine(() => {
    report(lab, [failed("1", "A")])
    report(huila, [purchase("A", 10)])
    _ = start_worker()
    for n in 0..25 {
      report(huila, [ship("s{n}", "B", 1)])
      wait(1s)
    }

    expect notices(huila).count(notice => notice == "1 hold A") == 3
  })
}

test "a lift isn't repeated while its lot is held again, even if that's used up" with scenarios {
  with_machine(() => {
    _ = start_worker()
    report(huila, [purchase("A", 10)])
    for lines in [[failed("1", "A")], [passed("A", ["lab/1"])]] {
      wait(1s)
      report(lab, lines)
    }

    wait(1s)
    report(huila, [blend([("A", 10)], "B", 10)])
    wait(1s)
    report(lab, [failed("2", "A")])
    wait(10s)
    expect notices(huila) == ["1 hold A", "2 lift A", "3 hold B", "3 hold B"]

    report(lab, [passed("A", ["lab/2"])])
    wait(10s)
    expect notices(huila)[4..] == ["4 lift B", "2 lift A", "4 lift B"]
  })
}

test "a restart repeats open holds, and neither answers nor books anything twice" with scenarios {
  with_machine(() => {
    first = start_worker()
    report(lab, [passed("A"), failed("1", "B")])
    report(huila, [purchase("A", 10), purchase("B", 10), ship("s1", "A", 5)])
    wait(2s)
    stop(first)

    report(huila, [ship("s2", "A", 5), ship("s3", "A", 1)])
    _ = start_worker()
    wait(2s)
    expect notices(huila) == ["1 hold B", "2 cleared A", "1 hold B", "3 cleared A", "4 denied A"]
  })
}

test "a second worker refuses to start, and so does one with a bad interval" with scenarios {
  with_machine(() => {
    _ = start_worker()
    wait(1s)
    second = run_command("run d")
    expect second.exit_code == 1 and second.stderr.contains("another worker")
    expect run_command("run e --repeat 0s").exit_code == 2
  })
}

test "a hold goes ahead of any flood from other warehouses" with scenarios {
  set_time_limit(120s)
  with_machine(() => {
    report(port, [purchase("A", 1)])
    line = each(ship("#", "B", 1), purchase("#", 1), blend([("B", 1)], "#", 1))
    senders = each(1, 10)
    for sender in 0..senders {
      lines = List.filled_by(40_000 / senders, n => line.replace("#", "{sender}-{n}"))
      report("warehouses/w{sender}", lines)
    }

    // The journal then takes 4 s over the flood.
    set_disk_fault(:slow(100ms))
    _ = start_worker()
    while not (read_file("d/journal") else "").contains(`"w0"`) { wait(100ms) }
    report(lab, [failed("1", "A")])
    wait(2s)
    expect notices(port) == ["1 hold A"]
  })
}

test "whatever fails, each request gets one answer and each hold arrives" with scenarios {
  set_time_limit(120s)
  with_machine(() => {
    report(lab, [passed("A"), passed("B"), failed("1", "B")])
    report(huila, [
      purchase("A", 10),
      purchase("B", 1),
      ship("s1", "A", 6),
      ship("s2", "A", 4),
      ship("s3", "B", 1),
    ])
    run_through_faults()
    _ = start_worker()
    wait(2s)

    // A notice may come twice, but its number never gets another meaning.
    expect Set.of(notices(huila))
      == Set.of(["1 hold B", "2 cleared A", "3 cleared A", "4 denied B"])
  })
}

test "a journal whose line ends were converted stops the worker, and isn't erased" with scenarios {
  with_machine(() => {
    converted = topped_up.join("\r\n") + "\r\n"
    write_file("d/journal", converted)
    expect run_command(each("run d", "departed d"))
      == CommandResult { exit_code: 1, stderr: "lotholds: line 1 of the journal is damaged\n" }
    expect read_file("d/journal") == converted
  })
}
