// A clearance that has been given may have to wait, and is never sent once it has been returned.
import server/scenarios { set_disk_fault, wait }
import ../lines { failed, passed, purchase, send_back, ship }
import ../main { with_machine }
import ./journals { topped_up }
import ./machine {
  ask, block_feed, block_notices, cenicafe, huila, lab, notices, report, restart,
  run_through_faults, send, stall, start_quiet_worker, start_worker, status_lines, stop, traced,
  unblock_feed, unblock_notices, write_journal,
}
import ./stories { after_shipping_two_sacks, held, start_with_stock }

type Delay = hold | restart | lock

test "a clearance that couldn't be sent is kept back by a failure that came while the worker was down"
    with scenarios {
  with_machine(() => {
    block_notices(huila)
    first = start_worker()
    report(lab, [passed("A")])
    report(huila, [purchase("A", 1), ship("s1", "A", 1)])
    wait(2s)
    first.signal(:kill)
    unblock_notices(huila)

    report(lab, [failed("1", "A")])
    _ = start_worker()
    wait(2s)
    expect notices(huila) == ["2 hold A"]
  })
}

test "after a restart, an unsent clearance waits until every laboratory has been read"
    with scenarios {
  with_machine(() => {
    write_journal(topped_up[..6])
    block_feed(lab)
    report(huila, ["nonsense"])
    _ = start_worker()
    wait(5s)
    expect notices(huila) == ["3 refused -"]

    unblock_feed(lab)
    wait(2s)
    expect notices(huila) == ["3 refused -", "2 cleared C"]
  })
}

test "a clearance that a hold kept back isn't sent once some of it has been returned"
    with scenarios {
  with_machine(() => {
    block_notices(huila)
    process = start_with_stock()
    send(huila, [ship("3", "C", 60000), ship("4", "C", 10000)])
    send(cenicafe, [failed("t9", "C")])
    unblock_notices(huila)
    grams = each(20000, 60000)
    send(huila, [send_back("5", "3", grams)])
    if each(false, true) { _ = restart(process) }

    send(cenicafe, [passed("C", ["cenicafe/t9"])])
    expect Set.of(notices(huila)) == Set.of(["3 hold C", "4 lift C", "2 cleared C"])
    expect ask(huila, "C", grams) == "cleared"
  })
}

test "a return that was written before the retest stops the clearance that a hold kept back"
    with scenarios {
  set_time_limit(120s)
  after_shipping_two_sacks((edit session) => {
    block_notices(huila)
    send(huila, [ship("5", "S2", 30000)])
    send(cenicafe, [failed("t9", "A")])
    unblock_notices(huila)
    wait(2s)
    expect session.news(huila) == held(["S1", "S2"], "cenicafe/t9 on A")
    if session.restarts {
      stop(session.process)
      report(huila, List.filled_by(5000, n => purchase("P{n}", 1)))
    }

    is_returned = each(true, false)
    if is_returned { report(huila, [send_back("8", "5", 30000)]) }
    report(cenicafe, [passed("A", ["cenicafe/t9"])])
    if session.restarts { _ = start_quiet_worker() }
    wait(3s)
    expect notices(huila).filter(notice => not notice.contains("hold")).join(", ")
      == "6 lift S2, 7 lift S1" + if is_returned { "" } else { ", 3 cleared S2" }

    (extra, back) = (if session.restarts { 5000 } else { 0 }, if is_returned { 30000 } else { 0 })
    expect status_lines("bought ")
      == ["{100000 + extra} g = {extra + back} g in stock + {100000 - back} g shipped + 0 g lost"]
  })
}

test "a return waits for the request that it names, and then stops its clearance" with scenarios {
  after_shipping_two_sacks((edit session) => {
    id = each("3", "5")
    send(huila, [ship(id, "S2", 30000), send_back("8", id, 30000)])
    if session.restarts { _ = restart(session.process) }
    wait(2s)
    expect notices(huila)[2..] == []
    expect traced("S1")[1..3]
      == ["lot S1: 0 g in stock, 60000 g shipped", "related S2: 30000 g in stock, 10000 g shipped"]
  })
}

test "a clearance isn't sent while its return is still on its way to the journal" with scenarios {
  set_time_limit(120s)
  with_machine(() => {
    _ = start_with_stock()
    set_disk_fault(:slow(100ms))

    // A batch has 1,000 entries, so one ends between the request and the return.
    others = List.filled_by(999, n => ship("u{n}", "U", 1))
    report(huila, others + [ship("3", "C", 60000), send_back("4", "3", 60000)])
    wait(9s)
    expect notices(huila) == List.filled_by(999, n => "{n + 1} denied U")
  })
}

test "whatever held a clearance up, and whatever slows its return, it's never sent after that"
    with scenarios {
  set_time_limit(120s)
  with_machine(() => {
    process = start_with_stock()
    delay: Delay = each(:hold, :restart, :lock)
    block_notices(huila)
    send(huila, [ship("3", "C", 60000), ship("4", "C", 10000)])
    if delay is :hold { send(cenicafe, [failed("t9", "C")]) }
    if delay is :restart { process.signal(:kill) }
    if delay is not :lock { unblock_notices(huila) }
    wait(2s)

    // The feed may be stuck for so long that requests pass it over.
    stuck_for = each(0s, 3s, 15s)
    set_disk_fault(:slow(each(0ms, 100ms)))
    report(huila, List.filled_by(1500, n => purchase("P{n}", 1)) + [send_back("5", "3", 1)])
    if stuck_for > 0s { stall("d/{huila}/reports.jsonl") }
    match delay {
      :hold => report(cenicafe, [passed("C", ["cenicafe/t9"])])
      :restart => { _ = start_worker() }
      :lock => unblock_notices(huila)
    }

    wait(stuck_for)
    stall(none)
    wait(9s)
    expect notices(huila).filter(notice => notice.contains("cleared")) == ["2 cleared C"]
  })
}

test "whatever fails, a return that's written with its request stops the clearance" with scenarios {
  set_time_limit(120s)
  with_machine(() => {
    report(lab, [passed("A")])
    report(huila, [purchase("A", 9), ship("1", "A", 5), send_back("2", "1", 5), ship("3", "A", 9)])
    run_through_faults()
    _ = start_worker()
    wait(2s)
    expect Set.of(notices(huila)) == Set.of(["2 cleared A"])
  })
}
