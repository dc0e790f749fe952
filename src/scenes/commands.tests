// What `departed`, `status` and `trace` print.
import server/scenarios { CommandResult, read_file, run_command, wait, write_file }
import ../lines { blend, failed, passed, purchase, ship }
import ../main { with_machine }
import ./journals { failed_sack, recalled_and_failed, slips, tangled_sacks, two_purchases }
import ./machine {
  cenicafe, huila, lab, printed, report, send, start_worker, traced, write_journal,
}
import ./stories { held }

test "departed lists just the shipments that a hold covers now" with scenarios {
  with_machine(() => {
    expect run_command("departed d").exit_code == 1
    _ = start_worker()
    report(lab, [passed("A"), passed("B")])
    report(huila, [purchase("A", 9), purchase("B", 9), blend([("A", 4), ("B", 4)], "C", 8)])
    report(huila, [ship("s1", "B", 5), ship("s2", "C", 3)])
    wait(2s)
    expect run_command("departed d") == CommandResult {}

    report(lab, [failed("1", "A")])
    wait(1s)
    expect run_command("departed d")
      == CommandResult { stdout: "C: 3 g left huila on request s2, and is held by lab/1 on A\n" }

    report(lab, [passed("A", ["lab/1"])])
    wait(1s)
    expect run_command("departed d") == CommandResult {}
  })
}

test "status shows the books and all that's waiting" with scenarios {
  with_machine(() => {
    _ = start_worker()
    report(huila, [
      purchase("A", 9),
      blend([("A", 4)], "B", 3, loss: 1),
      blend([("B", 3), ("X", 1)], "C", 4),
    ])
    wait(1s)
    report(lab, [failed("1", "C"), failed("2", "A\n"), failed("3", "B"), passed("B", ["lab/3"])])
    wait(1s)
    expect run_command("status d").stdout.lines() == [
      "bought 9 g = 8 g in stock + 0 g shipped + 1 g lost",
      "failed: lab/1 on C, which isn't on the books",
      "failed: lab/2 on A\u{fffd}, which isn't on the books",
      "parked: huila/C waits for X",
      "unacknowledged: huila's notice 4, lift B",
      "unacknowledged: huila's notice 5, hold C",
    ]
  })
}

test "status shows a recall with no id, and leaves out what was withdrawn or retested"
    with scenarios {
  with_machine(() => {
    write_journal(slips)
    expect printed("status d") == [
      "bought 70000 g = 70000 g in stock + 0 g shipped + 0 g lost",
      "recalled: cenicafe/?2 on X, which isn't on the books",
      "refused purchase: cauca/2 of C",
      "unacknowledged: cauca's notice 4, lift C",
    ]
  })
}

test "trace lists a lot's sources, what was made from it and their other relatives" with scenarios {
  with_machine(() => {
    write_journal(failed_sack)
    expect traced("S1") == [
      "source A (purchase huila/1): 5000 g in stock, 0 g shipped",
      "source B (purchase huila/2): 0 g in stock, 0 g shipped",
      "source K: 0 g in stock, 0 g shipped",
      "lot S1: 30000 g in stock, 0 g shipped, held by cenicafe/t9 on S1",
      "related M: 10000 g in stock, 0 g shipped",
      "related S2: 30000 g in stock, 0 g shipped",
      "related S3: 0 g in stock, 30000 g shipped",
      "total: 75000 g in stock, 30000 g shipped",
    ]

    expect traced("A") == [
      "lot A (purchase huila/1): 5000 g in stock, 0 g shipped",
      "made K: 0 g in stock, 0 g shipped",
      "made M: 10000 g in stock, 0 g shipped",
      "made S1: 30000 g in stock, 0 g shipped, held by cenicafe/t9 on S1",
      "made S2: 30000 g in stock, 0 g shipped",
      "made S3: 0 g in stock, 30000 g shipped",
      "total: 75000 g in stock, 30000 g shipped",
    ]

    expect traced("M") == [
      "source A (purchase huila/1): 5000 g in stock, 0 g shipped",
      "source Z (purchase huila/3): 5000 g in stock, 0 g shipped",
      "lot M: 10000 g in stock, 0 g shipped",
      "related K: 0 g in stock, 0 g shipped",
      "related S1: 30000 g in stock, 0 g shipped, held by cenicafe/t9 on S1",
      "related S2: 30000 g in stock, 0 g shipped",
      "related S3: 0 g in stock, 30000 g shipped",
      "total: 80000 g in stock, 30000 g shipped",
    ]

    expect run_command("status d") == CommandResult {
      stdout: "bought 110000 g = 80000 g in stock + 30000 g shipped + 0 g lost\n"
        + "failed: cenicafe/t9 on S1\nunacknowledged: huila's notice 2, hold S1\n",
    }

    expect read_file("d/journal") == failed_sack.join("\n") + "\n"
  })
}

test "trace follows parked, refused and mistyped movements, even round a cycle" with scenarios {
  with_machine(() => {
    write_journal(tangled_sacks)
    expect traced("S2") == [
      "source A (purchase huila/1): 5000 g in stock, 0 g shipped",
      "source B (purchase huila/2): 0 g in stock, 0 g shipped",
      "source K: 0 g in stock, 0 g shipped, held by cenicafe/t9 on U",
      "source S1: 30000 g in stock, 0 g shipped, held by cenicafe/t9 on U",
      "source U: not on the books, held by cenicafe/t9 on U",
      "lot S2: 30000 g in stock, 0 g shipped, held by cenicafe/t9 on U",
      "made W: not on the books, held by cenicafe/t9 on U",
      "related M: 10000 g in stock, 0 g shipped",
      "related S10: not on the books, held by cenicafe/t9 on U",
      "related S3: 0 g in stock, 30000 g shipped, held by cenicafe/t9 on U",
      "related a: not on the books, held by cenicafe/t9 on U",
      "total: 75000 g in stock, 30000 g shipped",
    ]

    expect traced("S1") == [
      "source A (purchase huila/1): 5000 g in stock, 0 g shipped",
      "source B (purchase huila/2): 0 g in stock, 0 g shipped",
      "source U: not on the books, held by cenicafe/t9 on U",
      "lot S1: 30000 g in stock, 0 g shipped, held by cenicafe/t9 on U",
      "made K: 0 g in stock, 0 g shipped, held by cenicafe/t9 on U",
      "made S2: 30000 g in stock, 0 g shipped, held by cenicafe/t9 on U",
      "made S3: 0 g in stock, 30000 g shipped, held by cenicafe/t9 on U",
      "made W: not on the books, held by cenicafe/t9 on U",
      "related M: 10000 g in stock, 0 g shipped",
      "related S10: not on the books, held by cenicafe/t9 on U",
      "related a: not on the books, held by cenicafe/t9 on U",
      "total: 75000 g in stock, 30000 g shipped",
    ]

    expect traced("V") == [
      "lot V: not on the books",
      "made W: not on the books, held by cenicafe/t9 on U",
      "total: 0 g in stock, 0 g shipped",
    ]
  })
}

test "trace works beside the worker, and only knows the lots of purchases and movements"
    with scenarios {
  with_machine(() => {
    write_journal(failed_sack)
    _ = start_worker()
    send(cenicafe, [failed("1", "tested")])
    send(huila, [ship("8", "asked", 1)])
    for lot in ["s1", "tested", "asked"] {
      expect run_command("trace d {lot}") == CommandResult {
        exit_code: 1,
        stderr: "lotholds: no purchase, split or blend names the lot {lot}\n",
      }
    }

    // The first purchase is refused, since a parked blend has its name until that's replaced.
    send(huila, [blend([("X", 1)], "P", 1, id: "9"), purchase("P", 2, id: "10")])
    send(huila, [blend([("X", 1)], "Q", 1, id: "9"), purchase("P", 3, id: "11")])
    expect traced("P")[1] == "lot P (purchase huila/11): 3 g in stock, 0 g shipped"
  })
}

test "departed, trace and status show a recall and a failure that overlap" with scenarios {
  with_machine(() => {
    write_journal(recalled_and_failed)
    expect printed("departed d") == [
      "S3: 20000 g left huila on request 5, and is held by cenicafe/t10 on B, cenicafe/t9 on S1",
      "A: 4000 g left huila on request 6, and is held by cenicafe/t9 on S1 (suspect)",
      "S2: 30000 g left port on request 1, and is held by cenicafe/t10 on B",
    ]

    expect traced("S1") == [
      "source A (purchase huila/1): 6000 g in stock, 4000 g shipped, held by cenicafe/t9 on S1 (suspect)",
      "source B (purchase huila/2): 0 g in stock, 0 g shipped, held by cenicafe/t9 on S1 (suspect), cenicafe/t10 on B",
      "source K: 0 g in stock, 0 g shipped, held by cenicafe/t9 on S1 (suspect), cenicafe/t10 on B",
      "lot S1: 30000 g in stock, 0 g shipped, held by cenicafe/t9 on S1, cenicafe/t10 on B",
      "made S3: 10000 g in stock, 20000 g shipped, held by cenicafe/t10 on B, cenicafe/t9 on S1",
      "related S2: 0 g in stock, 30000 g shipped, held by cenicafe/t10 on B",
      "total: 46000 g in stock, 54000 g shipped",
    ]

    expect printed("status d") == [
      "bought 100000 g = 46000 g in stock + 54000 g shipped + 0 g lost",
      "recalled: cenicafe/t9 on S1",
      "failed: cenicafe/t10 on B",
      "unacknowledged: huila's notice 5, hold A",
      "unacknowledged: huila's notice 7, hold S1",
      "unacknowledged: huila's notice 9, hold S3",
      "unacknowledged: port's notice 4, hold S2",
    ]
  })
}

test "a command skips the journal's torn last line, and stops at an earlier one that's damaged"
    with scenarios {
  with_machine(() => {
    write_file("d/journal", two_purchases.join("\n").cut_text(`","grams":200`).0)
    expect printed("status d") == ["bought 1000 g = 1000 g in stock + 0 g shipped + 0 g lost"]

    write_journal(two_purchases.map(batch => batch.replace(`"grams":1000`, `"grams":1001`)))
    expect run_command("departed d")
      == CommandResult { exit_code: 1, stderr: "lotholds: line 2 of the journal is damaged\n" }
  })
}
