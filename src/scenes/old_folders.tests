// A folder that an earlier version wrote keeps its answers, and gets today's rules from then on.
import server/scenarios { CommandResult, run_command, wait }
import ../lines { blend, failed, passed, purchase, recall, send_back, ship, withdraw }
import ../main { with_machine }
import ./journals {
  bought_twice, early_return, failed_sack, failed_with_no_id, failure_with_no_id, joined_returns,
  missed_failure, mistyped, mistyped_and_failed, mistyped_blend, names_taken, nested_failure,
  overdrawn, overtaking_return, recalled_early, refilled, returned_early, topped_up,
  upgraded_three_times, withdrawn_early,
}
import ./machine {
  append, ask, cauca, cenicafe, expect_books, huila, last_line, notices, notices_text, port,
  printed, report, restart, run_through_faults, send, start_worker, status_lines, stop, traced,
  unreported, write_journal,
}
import ./stories { sack_recall }

test "each part of a journal is replayed by the rules that were in force" with scenarios {
  with_machine(() => {
    write_journal(upgraded_three_times)
    expect printed("status d") == [
      "bought 2010 g = 1556 g in stock + 454 g shipped + 0 g lost",
      "failed: cenicafe/t9 on R",
      "refused purchase: cauca/1 of S",
      "refused purchase: cauca/2 of R",
      "unacknowledged: huila's notice 5, hold T",
      "unacknowledged: huila's notice 7, hold R",
      "unacknowledged: cauca's notice 3, hold R",
    ]
  })
}

test "an old answer that may not have been sent is sent as it was given" with scenarios {
  with_machine(() => {
    write_journal(topped_up[..6])
    _ = start_worker()
    wait(2s)
    expect last_line(huila) == `{"type":"cleared","notice":2,"id":"4","lot":"C","grams":50000}`
  })
}

test "an old folder's clearance of a topped-up lot stands, with its number and its grams"
    with scenarios {
  with_machine(() => {
    books = "bought 100000 g = 50000 g in stock + 50000 g shipped + 0 g lost\n"
    write_journal(topped_up[..7])
    expect run_command("status d") == CommandResult { stdout: books }

    write_journal(topped_up[..8])
    expect run_command("departed d") == CommandResult {
      stdout: "C: 50000 g left huila on request 4, and is held by cenicafe/t2 on U\n",
    }

    write_journal(topped_up)
    expect run_command("status d") == CommandResult {
      stdout: "{books}failed: cenicafe/t2 on U\nunacknowledged: huila's notice 4, hold C\n",
    }

    write_journal(overdrawn)
    expect run_command("status d") == CommandResult {
      stdout: "bought 70000 g = 9500 g in stock + 60000 g shipped + 500 g lost\n",
    }
  })
}

test "new requests in an old folder heed its refused blends, and no crash changes an answer"
    with scenarios {
  set_time_limit(120s)
  with_machine(() => {
    write_journal(topped_up[..7])
    report(huila, [ship("4", "C", 50000), ship("5", "C", 10000)])
    run_through_faults()
    _ = start_worker()
    wait(2s)
    expect Set.of(notices(huila)) == Set.of(["3 denied C"])
    expect last_line(huila)
      == `{"type":"denied","notice":3,"id":"5","lot":"C","why":"no passed test yet for U"}`
    expect run_command("status d").stdout
      == "bought 100000 g = 50000 g in stock + 50000 g shipped + 0 g lost\n"
  })
}

test "an upgraded folder keeps the new rule, and its new denials, through later restarts"
    with scenarios {
  with_machine(() => {
    write_journal(topped_up[..7])
    for id in ["5", "6", "7"] {
      process = start_worker()
      report(huila, [ship(id, "C", 1)])
      wait(2s)
      stop(process)
    }

    expect notices(huila) == ["3 denied C", "4 denied C", "5 denied C"]
    expect run_command("status d").stdout
      == "bought 100000 g = 50000 g in stock + 50000 g shipped + 0 g lost\n"
  })
}

test "an old folder's refilled lot gets its holds, after the notices that were already sent"
    with scenarios {
  set_time_limit(120s)
  with_machine(() => {
    write_journal(refilled)
    run_through_faults()
    report(port, [ship("2", "X", 1)])
    _ = start_worker()
    wait(2s)
    expect Set.of(notices(huila)) == Set.of(["2 hold U", "3 hold T", "4 hold S"])
    expect Set.of(notices(port)) == Set.of(["2 hold S", "3 denied X"])
  })
}

test "an old folder's status is as it was until the first start" with scenarios {
  with_machine(() => {
    books = "bought 100000 g = 50000 g in stock + 50000 g shipped + 0 g lost\n"
    write_journal(mistyped_and_failed)
    expect run_command("status d") == CommandResult {
      stdout: "{books}failed: cenicafe/t2 on U\nunacknowledged: huila's notice 2, hold U\n",
    }
  })
}

test "an old folder's mistyped top-up counts from the first start, unless it was corrected"
    with scenarios {
  with_machine(() => {
    is_corrected = each(false, true)
    write_journal(if is_corrected { mistyped } else { mistyped[..7] })
    report(huila, [mistyped_blend, ship("4", "C", 10000)])

    // The correction is in the journal, so it needn't be in the feed.
    if is_corrected and each(false, true) {
      report(huila, [blend([("U", 30000)], "D", 30000, id: "3")])
    }

    _ = start_worker()
    expect ask(huila, "C", 1) == if is_corrected { "cleared" } else { "no passed test yet for U" }
    expect notices(huila) == [if is_corrected { "3 cleared C" } else { "3 denied C" }]

    send(cenicafe, [failed("t2", "U")])
    expect run_command("departed d").stdout.starts_with("C: 10000 g left huila on request 4,")
  })
}

test "an old folder's refused purchases are listed, and its clearances stand" with scenarios {
  with_machine(() => {
    write_journal(names_taken)
    expect run_command("status d").stdout.lines() == [
      "bought 100000 g = 100000 g in stock + 0 g shipped + 0 g lost",
      "failed: cenicafe/t2 on U",
      "parked: huila/3 waits for X",
      "refused purchase: huila/9 of C",
      "refused purchase: cauca/1 of D",
      "unacknowledged: huila's notice 2, hold U",
    ]

    write_journal(bought_twice)
    expect run_command("departed d") == CommandResult {
      stdout: "S: 50000 g left cauca on request 2, and is held by cenicafe/t2 on S\n",
    }

    write_journal(bought_twice[..7])
    status = CommandResult {
      stdout: "bought 70000 g = 20000 g in stock + 50000 g shipped + 0 g lost\n"
        + "refused purchase: cauca/1 of S\n",
    }

    expect run_command("status d") == status
    _ = start_worker()
    expect ask(cauca, "S", 1) == unreported and notices(cauca) == ["3 denied S"]
    expect run_command("status d") == status
  })
}

test "an old folder's failure with no id gets its hold at the first start, whatever fails"
    with scenarios {
  set_time_limit(120s)
  with_machine(() => {
    write_journal(failed_with_no_id)
    report(cenicafe, [failure_with_no_id])
    expect run_command("status d") == CommandResult {
      stdout: "bought 100000 g = 50000 g in stock + 50000 g shipped + 0 g lost\n",
    }

    expect run_command("departed d") == CommandResult {}

    run_through_faults()
    _ = start_worker()
    wait(2s)
    expect Set.of(notices(huila)) == Set.of(["2 hold C"]) and notices(cenicafe) == []
    expect run_command("departed d").stdout
      == "C: 50000 g left huila on request 4, and is held by cenicafe/?1 on C\n"
  })
}

test "a failure that an earlier version missed in a flawed line counts from the first start"
    with scenarios {
  with_machine(() => {
    write_journal(missed_failure)
    report(cenicafe, [nested_failure + ","])
    expect run_command("departed d") == CommandResult {}
    expect run_command("status d") == CommandResult {
      stdout: "bought 100000 g = 10000 g in stock + 90000 g shipped + 0 g lost\n",
    }

    _ = start_worker()
    wait(2s)
    expect notices(huila) == ["4 hold S2", "5 hold S1"] and notices(cenicafe) == []
    sent = notices_text(huila)
    expect sent.contains(`"lot":"S1","failed":[{"lot":"A","test":"cenicafe/t9"}],"shipped":60000}`)
    expect sent.contains(`"lot":"S2","failed":[{"lot":"A","test":"cenicafe/t9"}],"shipped":30000}`)
    expect_books(10000, 90000)
  })
}

test "a recall that an earlier version refused counts from the first start, and nothing is refused twice"
    with scenarios {
  with_machine(() => {
    write_journal(recalled_early)
    report(cenicafe, [
      recall("t9", "S1"),
      `{"type":"recall","lot":"Z"}`,
      `{"type":"pending","lot":"A"}`,
    ])
    expect status_lines("failed: ") == ["cenicafe/t9 on S1"] and status_lines("recalled: ") == []

    _ = start_worker()
    wait(2s)
    expect status_lines("recalled: ") == ["cenicafe/t9 on S1", "cenicafe/?1 on Z"]
    expect status_lines("failed: ") == [] and notices(cenicafe) == []
    expect notices(huila).filter(notice => notice.ends_with("S1")) == ["2 hold S1"]
    expect run_command("status d").stdout
      .starts_with("bought 110000 g = 80000 g in stock + 30000 g shipped + 0 g lost\n")
  })
}

test "a pass in an old folder vouches for its lot once the test that it names is a recall"
    with scenarios {
  with_machine(() => {
    write_journal(failed_sack)
    report(cenicafe, [sack_recall])
    _ = start_worker()
    expect ask(huila, "S2", 1) == "cleared" and status_lines("recalled: ") == ["cenicafe/t9 on S1"]
    expect notices(huila) == ["2 hold S1", "3 cleared S2"]
  })
}

test "a line that an earlier version refused stays refused, and gets no second answer"
    with scenarios {
  with_machine(() => {
    write_journal(withdrawn_early)
    lines = [purchase("C", 50000, id: "1"), withdraw("2", "1"), `{"type":"roast","id":"3"}`]
    report(cauca, lines)
    _ = start_worker()
    expect ask(cauca, "C", 1) == unreported
    send(cauca, [withdraw("4", "1")])
    expect ask(cauca, "C", 1) == "cleared" and notices(cauca) == ["4 denied C", "5 cleared C"]
  })
}

test "a return that an earlier version refused stays refused, until it's sent under a new id"
    with scenarios {
  with_machine(() => {
    write_journal(returned_early[..7])
    report(huila, [ship("3", "S1", 60000), ship("4", "S2", 10000), early_return])
    process = start_worker()
    wait(2s)
    expect run_command("status d") == CommandResult {
      stdout: "bought 100000 g = 30000 g in stock + 70000 g shipped + 0 g lost\n",
    }

    expect traced("S1") == [
      "source A (purchase huila/1): 0 g in stock, 0 g shipped",
      "lot S1: 0 g in stock, 60000 g shipped",
      "related S2: 30000 g in stock, 10000 g shipped",
      "total: 30000 g in stock, 70000 g shipped",
    ]

    send(huila, [send_back("6", "3", 20000)])
    expect_books(50000, 50000)
    _ = restart(process)
    wait(2s)
    expect_books(50000, 50000)
    expect notices(huila) == []
  })
}

test "an old folder's refused return changes nothing in departed or trace" with scenarios {
  with_machine(() => {
    write_journal(returned_early)
    report(huila, [early_return])
    expect run_command("departed d").stdout
      == "S1: 60000 g left huila on request 3, and is held by cenicafe/t9 on A\n"
        + "S2: 10000 g left huila on request 4, and is held by cenicafe/t9 on A\n"
    expect traced("A") == [
      "lot A (purchase huila/1): 0 g in stock, 0 g shipped, held by cenicafe/t9 on A",
      "made S1: 0 g in stock, 60000 g shipped, held by cenicafe/t9 on A",
      "made S2: 30000 g in stock, 10000 g shipped, held by cenicafe/t9 on A",
      "total: 30000 g in stock, 70000 g shipped",
    ]
  })
}

test "a return that overtook its request in an earlier version stays where it went" with scenarios {
  with_machine(() => {
    write_journal(overtaking_return)
    report(huila, [ship("3", "S2", 30000), send_back("8", "3", 30000)])
    if each(false, true) { _ = start_worker() }
    wait(2s)
    expect notices(huila) == []
      and traced("S1") == [
        "source A (purchase huila/1): 0 g in stock, 0 g shipped",
        "lot S1: 30000 g in stock, 30000 g shipped",
        "related S2: 0 g in stock, 40000 g shipped",
        "total: 30000 g in stock, 70000 g shipped",
      ]
  })
}

test "reports that ran together stay refused if an earlier version refused their line"
    with scenarios {
  with_machine(() => {
    write_journal(joined_returns)
    expect_books(55000, 45000)
    append(huila, send_back("8", "3", 20000) + send_back("9", "3", 5000))
    if each(true, false) { report(huila, ["", send_back("11", "3", 5000)]) }
    _ = start_worker()
    wait(2s)
    expect_books(55000, 45000)
    expect notices(huila) == []
  })
}
