// These tests run the real worker on a simulated machine. Those of starts and crashes are here, and
// the rest are in scenes/, by subject.
import server/scenarios { CommandResult, read_file, run_command, wait, write_file }
import ./lines { failed, passed, purchase, ship }
import ./scenes/journals { topped_up }
import ./scenes/machine { huila, lab, notices, report, run_through_faults, start_worker, stop }

pub fn with_machine(scene: fn()) { scenarios.run(main, autostart: false, scene) }

test "a restart repeats open holds, and neither answers nor books anything twice" with scenarios {
  with_machine(() => {
    first = start_worker()
    report(lab, [passed("A"), failed("1", "B")])
    report(huila, [purchase("A", 10), purchase("B", 10), ship("s1", "A", 5)])
    wait(2s)
    stop(first)

    report(huila, [ship("s2", "A", 5), ship("s3", "A", 1)])
    _ = start_worker()
    wait(2s)
    expect notices(huila) == ["1 hold B", "2 cleared A", "1 hold B", "3 cleared A", "4 denied A"]
  })
}

test "a second worker refuses to start, and so does one with a bad interval" with scenarios {
  with_machine(() => {
    _ = start_worker()
    wait(1s)
    second = run_command("run d")
    expect second.exit_code == 1 and second.stderr.contains("another worker")
    expect run_command("run e --repeat 0s").exit_code == 2
  })
}

test "whatever fails, each request gets one answer and each hold arrives" with scenarios {
  set_time_limit(120s)
  with_machine(() => {
    report(lab, [passed("A"), passed("B"), failed("1", "B")])
    report(huila, [
      purchase("A", 10),
      purchase("B", 1),
      ship("s1", "A", 6),
      ship("s2", "A", 4),
      ship("s3", "B", 1),
    ])
    run_through_faults()
    _ = start_worker()
    wait(2s)

    // A notice may come twice, but its number never gets another meaning.
    expect Set.of(notices(huila))
      == Set.of(["1 hold B", "2 cleared A", "3 cleared A", "4 denied B"])
  })
}

test "a journal whose line ends were converted stops the worker, and isn't erased" with scenarios {
  with_machine(() => {
    converted = topped_up.join("\r\n") + "\r\n"
    write_file("d/journal", converted)
    expect run_command(each("run d", "departed d"))
      == CommandResult { exit_code: 1, stderr: "lotholds: line 1 of the journal is damaged\n" }
    expect read_file("d/journal") == converted
  })
}
