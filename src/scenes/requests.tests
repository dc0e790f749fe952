// A request is judged by all that was written before it, however slow the feeds are.
import server/scenarios { wait }
import ../lines { blend, failed, passed, purchase, ship, transfer }
import ../main { with_machine }
import ./machine {
  block_feed, block_notices, cauca, huila, lab, notices, port, report, stall, start_worker,
  unblock_feed, unblock_notices,
}

test "warehouses that ask at once, behind a written failure, get no more than is clean and in stock"
    with scenarios {
  with_machine(() => {
    report(lab, [passed("A"), passed("B")])
    report(huila, [purchase("A", 10), purchase("B", 10)])
    _ = start_worker()
    wait(1s)

    simulate(only: [], () => {
      report(lab, [failed("1", "B")])
      for party in [huila, port] { report(party, [ship("a", "A", 6), ship("b", "B", 1)]) }
      wait(2s)
    })

    wait(5s)
    all = notices(huila) + notices(port)
    expect all.count(notice => notice.ends_with("cleared A")) == 1
    expect all.count(notice => notice.ends_with("denied A")) == 1
    expect all.count(notice => notice.ends_with("denied B")) == 2
  })
}

test "a request waits for a failure at the end of a new laboratory's long feed" with scenarios {
  with_machine(() => {
    report(lab, [passed("A")])
    report(huila, [purchase("A", 10)])
    _ = start_worker()
    wait(1s)

    // The spaces make it several pieces long.
    padded = each("", passed("B")) + " ".repeat(100_000)
    report("labs/other", List.filled(8, padded) + [failed("1", "A")])
    report(huila, [ship("s1", "A", 1)])
    wait(2s)
    expect notices(huila) == ["1 hold A", "2 denied A"]
  })
}

test "a request waits for a top-up that another warehouse had already written" with scenarios {
  with_machine(() => {
    report(lab, [passed("C"), failed("1", "U")])
    report(huila, [purchase("C", 9), purchase("U", 5)])
    _ = start_worker()
    wait(1s)

    report(huila, [blend([("U", 5)], "C", 5)])
    stall("d/{huila}")
    report(port, [ship("s1", "C", 9)])
    wait(3s)
    stall(none)
    wait(2s)
    expect notices(port) == ["2 hold C", "1 denied C"]
  })
}

test "whichever feed is slow, a request is judged by all that was written before it"
    with scenarios {
  set_time_limit(120s)
  with_machine(() => {
    // The answer is wrong if the request overtakes the purchase, the pass or the last report.
    (last, answer) = each(
      ((port, purchase("B", 1)), "cleared C"),
      ((port, blend([("U", 5)], "C", 5)), "denied C"),
      (("labs/other", failed("1", "C")), "denied C"),
    )
    feeds = [(huila, purchase("C", 9)), (lab, passed("C")), last]

    // The slow party may be one that the worker knows, or one that it has yet to find.
    slow = feeds[each(0..feeds.size)].0
    is_running = each(false, true)
    if each(false, true) { report(slow, []) }
    if is_running { _ = start_worker() }
    wait(1s)

    for (party, line) in feeds { report(party, [line]) }
    stall("d/{slow}/reports.jsonl")
    report(cauca, [ship("s1", "C", 9)])
    if not is_running { _ = start_worker() }
    wait(3s)
    stall(none)
    wait(2s)
    expect notices(cauca).has("1 {answer}")
  })
}

test "a stuck feed holds up requests for 10 s if it's a warehouse's, and for good if it's a lab's"
    with scenarios {
  with_machine(() => {
    report(lab, [passed("A")])
    report(huila, [purchase("A", 2)])
    process = start_worker()
    wait(1s)

    stuck = each(port, lab)
    report(stuck, [])  // Only a feed that exists is opened.
    stall("d/{stuck}")
    report(huila, [ship("s1", "A", 1)])
    wait(9s)
    expect notices(huila) == []
    wait(2s)
    report(huila, [ship("s2", "A", 1)])
    wait(1s)
    expect notices(huila).size == if stuck == port { 2 } else { 0 }
    expect process.stderr().count("reports is stuck") == 1

    stall(none)
    wait(1s)
    expect notices(huila) == ["1 cleared A", "2 cleared A"]
  })
}

test "a feed that can't be read holds up no hold, and a laboratory's holds up requests"
    with scenarios {
  with_machine(() => {
    for party in ["labs/other", port] { block_feed(party) }
    block_notices(port)
    process = start_worker()
    report(lab, [passed("A"), failed("1", "B")])
    report(huila, [
      purchase("A", 1),
      purchase("B", 2),
      transfer("B", "C", 1, "port"),
      ship("s1", "A", 1),
    ])
    wait(5s)
    expect notices(huila) == ["1 hold B", "2 hold C"]
    expect process.stderr().count("reading other's reports failed") == 1

    unblock_feed("labs/other")
    unblock_notices(port)
    wait(2s)
    expect notices(huila)[2..] == ["3 cleared A"] and notices(port) == ["1 hold C"]
  })
}
