// These tests run the real worker on a simulated machine.
import json
import server/scenarios { HostProcess, read_file, run_command, start_command, wait, write_file }
import ./lines { ack, blend, failed, passed, purchase, ship, transfer }

const huila = "warehouses/huila"
const port = "warehouses/port"
const lab = "labs/lab"

fn with_machine(scene: fn()) { scenarios.run(main, autostart: false, scene) }

fn start_worker() -> HostProcess { start_command("run d --repeat 10s") }

fn report(party: Str, lines: [Text]) {
  path = "d/{party}/reports.jsonl"
  write_file(path, ((read_file(path) else "").bytes) + lines.join("\n") + "\n")
}

// Returns each whole notice in brief, as in "2 hold C".
fn notices(party: Str) -> List<Text> {
  (read_file("d/{party}/notices.jsonl") else "").lines().filter_map(line => {
    brief = try json.try_decode<Brief>(line)
    "{brief.notice} {brief.type} {brief.lot}"
  })
}

data Brief is json.Json { notice: Int, type: Text, lot: Text = "-" }

test "a hold is repeated until it's acknowledged, and so is its lift" with scenarios {
  with_machine(() => {
    _ = start_worker()
    report(huila, [purchase("A", 10), purchase("B", 10), blend([("A", 10), ("B", 10)], "C", 20)])
    report(huila, [transfer("C", "D", 20, "port")])
    wait(1s)
    report(lab, [passed("B"), failed("1", "A")])
    wait(1s)
    expect notices(huila) == ["1 hold D"] and notices(port) == ["1 hold D"]

    report(huila, [ack(1)])
    wait(20s)
    expect notices(huila) == ["1 hold D"] and notices(port) == List.filled(3, "1 hold D")

    report(lab, [passed("A", ["lab/1"])])
    wait(1s)
    report(port, [ack(2), ship("s1", "D", 20)])
    wait(10s)
    expect notices(huila)[1..] == ["2 lift D", "2 lift D"]
    expect notices(port)[3..] == ["2 lift D", "3 cleared D"]
  })
}

test "a restart repeats open holds, and neither answers nor books anything twice" with scenarios {
  with_machine(() => {
    first = start_worker()
    report(lab, [passed("A"), failed("1", "B")])
    report(huila, [purchase("A", 10), purchase("B", 10), ship("s1", "A", 5)])
    wait(2s)
    first.signal(:kill)
    wait(1s)

    report(huila, [ship("s2", "A", 5), ship("s3", "A", 1)])
    _ = start_worker()
    wait(2s)
    expect notices(huila) == ["1 hold B", "2 cleared A", "1 hold B", "3 cleared A", "4 denied A"]
  })
}

test "a second worker refuses to start, and so does one with a bad interval" with scenarios {
  with_machine(() => {
    _ = start_worker()
    wait(1s)
    second = run_command("run d")
    expect second.exit_code == 1 and second.stderr.contains("another worker")
    expect run_command("run e --repeat 0s").exit_code == 2
  })
}
