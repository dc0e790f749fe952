// A return puts cleared grams back in stock, in its turn among the requests.
import json
import server/scenarios { run_command, wait }
import ../lines { blend, failed, passed, send_back, ship }
import ../main { with_machine }
import ./machine {
  ask, block_feed, cauca, cenicafe, expect_books, huila, last_line, last_notice, notices,
  notices_text, port, report, run_through_faults, send, start_worker, stop, traced, unblock_feed,
}
import ./stories { after_shipping_two_sacks, held, lifted, start_with_stock }

test "returned coffee is back in stock though its lot was used up, and can ship again"
    with scenarios {
  after_shipping_two_sacks((edit session) => {
    session.step(huila, [send_back("5", "3", 60000)])
    expect session.news(huila) == []
    expect_books(90000, 10000)

    session.step(huila, [ship("6", "S1", 60000)])
    expect session.news(huila) == ["cleared S1"]
    expect_books(30000, 70000)
  })
}

test "sacks come back a few at a time, and can be blended" with scenarios {
  after_shipping_two_sacks((edit session) => {
    session.step(huila, [send_back("5", "3", 20000), send_back("6", "3", 15000)])
    expect traced("S1").has("lot S1: 35000 g in stock, 25000 g shipped")
    expect traced("S1").last() == "total: 65000 g in stock, 35000 g shipped"
    expect ask(huila, "S1", 35001) == "only 35000 g are left"

    session.step(huila, [blend([("S1", 35000), ("S2", 5000)], "M", 40000), ship("7", "M", 40000)])
    expect session.news(huila) == ["cleared M", "denied S1"]
  })
}

test "a later hold and departed leave returned grams out" with scenarios {
  after_shipping_two_sacks((edit session) => {
    session.step(huila, [send_back("5", "3", 20000), send_back("6", "4", 10000)])
    session.step(cenicafe, [failed("t9", "A")])
    expect session.news(huila) == held(["S1", "S2"], "cenicafe/t9 on A")
    sent = notices_text(huila)
    expect sent.contains(`"lot":"S1","failed":[{"lot":"A","test":"cenicafe/t9"}],"shipped":40000}`)
    expect sent.contains(`"lot":"S2","failed":[{"lot":"A","test":"cenicafe/t9"}],"shipped":0}`)
    expect run_command("departed d").stdout
      == "S1: 40000 g left huila on request 3, and is held by cenicafe/t9 on A\n"
  })
}

test "coffee that's returned under a hold stays held until the retest" with scenarios {
  after_shipping_two_sacks((edit session) => {
    session.step(cenicafe, [failed("t9", "A")])
    expect session.news(huila) == held(["S1", "S2"], "cenicafe/t9 on A")
    session.step(huila, [send_back("5", "3", 60000)])
    expect session.news(huila) == []
    expect run_command("departed d").stdout
      == "S2: 10000 g left huila on request 4, and is held by cenicafe/t9 on A\n"
    expect ask(huila, "S1", 60000) == "held by cenicafe/t9 on A"

    session.step(cenicafe, [passed("A", ["cenicafe/t9"])])
    session.step(huila, [ship("6", "S1", 60000)])
    expect session.news(huila) == ["cleared S1", "denied S1"] + lifted(["S1", "S2"])
  })
}

test "a return is refused unless it names a cleared request of its own warehouse" with scenarios {
  after_shipping_two_sacks((edit session) => {
    session.step(huila, [ship("5", "S1", 1)])
    expect session.news(huila) == ["denied S1"]
    for (party, request) in [(huila, "5"), (huila, "1"), (huila, "99"), (cauca, "3")] {
      session.step(party, [send_back("r{request}", request, 1)])
      expect last_notice(party) is some(answer)
        and answer.type == "refused"
        and answer.id == "r{request}"
        and answer.why == "there is no cleared request {request}"
    }

    line = send_back("6", "3", 0)
    session.step(huila, [line])
    expect last_line(huila).starts_with(`{"type":"refused","notice":7,"line":` + json.quote(line))
    expect_books(30000, 70000)
  })
}

test "a return waits for a laboratory's feed only if the request that it names does"
    with scenarios {
  with_machine(() => {
    _ = start_with_stock()
    send(huila, [ship("3", "C", 60000)])
    block_feed("labs/other")
    send(huila, [ship("4", "C", 10000), send_back("5", "3", 20000), send_back("6", "4", 1)])
    expect notices(huila) == ["1 cleared C"]
    expect_books(60000, 40000)

    unblock_feed("labs/other")
    wait(2s)
    expect notices(huila) == ["1 cleared C"]
    expect_books(50001, 49999)
  })
}

test "a return that waited is refused if its request is denied" with scenarios {
  after_shipping_two_sacks((edit _session) => {
    send(huila, [ship("5", "S2", 40000), send_back("8", "5", 30000)])
    expect notices_text(huila).lines()[2..] == [
      `{"type":"denied","notice":3,"id":"5","lot":"S2","why":"only 30000 g are left"}`,
      `{"type":"refused","notice":4,"id":"8","why":"there is no cleared request 5"}`,
    ]
  })
}

test "whatever fails, warehouses that return and ask at once use each gram once" with scenarios {
  set_time_limit(120s)
  with_machine(() => {
    first = start_with_stock()
    for party in [huila, port] { send(party, [ship("3", "C", 35000)]) }
    stop(first)

    for party in [huila, port] {
      report(party, [send_back("4", "3", 20000), send_back("5", "3", 20000), ship("6", "C", 30000)])
    }

    run_through_faults()
    _ = start_worker()
    wait(2s)
    all = [huila, port].flat_map(party => Set.of(notices(party)).keys()).sorted()
    expect all
      == ["1 cleared C", "1 cleared C", "2 refused -", "2 refused -", "3 cleared C", "3 denied C"]
    expect_books(40000, 60000)
  })
}
