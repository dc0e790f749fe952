#!/usr/bin/env python3
# A silo is topped up and shipped from again and again, across many warehouses, and then the first
# purchase fails. The movements are written newest first, so they all have to be parked.
import sys
from harness import Folder

ROUNDS = int(sys.argv[1]) if len(sys.argv) > 1 else 25_000
WAREHOUSES = [f"w{n}" for n in range(100)]
folder = Folder(seconds=120)


def report_rounds(make):
    for first, warehouse in enumerate(WAREHOUSES):
        rounds = reversed(range(first, ROUNDS, len(WAREHOUSES)))
        folder.report(f"warehouses/{warehouse}", (each for n in rounds for each in make(n)))


def count_notices(kind):
    return sum(folder.count(warehouse, kind) for warehouse in WAREHOUSES)


def top_up(n):
    sources = [{"lot": f"P{n}", "grams": 1000}] + ([{"lot": f"S{n - 1}", "grams": 500}] if n else [])
    silo = {"lot": f"S{n}", "grams": 1490 if n else 990}
    yield {"type": "purchase", "id": f"p{n}", "lot": f"P{n}", "grams": 1000}
    yield {"type": "blend", "id": f"b{n}", "from": sources, "into": silo, "loss": 10}


def tip_in(n):
    yield {"type": "purchase", "id": f"u{n}", "lot": f"U{n}", "grams": 10}
    delivery, silo = {"lot": f"U{n}", "grams": 10}, {"lot": f"S{n}", "grams": 10}
    yield {"type": "blend", "id": f"r{n}", "from": [delivery], "into": silo}


def doubt(n):
    yield {"type": "blend", "id": f"m{n}", "from": {"lot": f"X{n}"}, "into": {"lot": f"S{n}"}}
    yield {"type": "purchase", "id": f"d{n}", "lot": f"S{n}", "grams": 10}


def cure(n):
    source, made = {"lot": f"U{n}", "grams": 10}, {"lot": f"M{n}", "grams": 10}
    yield {"type": "blend", "id": f"m{n}", "from": [source], "into": made}
    yield {"type": "withdraw", "id": f"w{n}", "purchase": f"d{n}"}


report_rounds(top_up)
folder.report("labs/lab", ({"type": "passed", "id": f"t{n}", "lot": f"P{n}"} for n in range(ROUNDS)))
with folder:
    books = f"bought {1000 * ROUNDS} g = {990 * ROUNDS} g in stock + 0 g shipped + {10 * ROUNDS} g lost\n"
    folder.wait_for("booked", lambda: folder.has("journal") and folder.run("status") == books)

    report_rounds(lambda n: [{"type": "ship", "id": f"s{n}", "lot": f"S{n}", "grams": 400}])
    folder.wait_for("cleared", lambda: count_notices("cleared") == ROUNDS)

    # Each silo but the last is known to two warehouses, the one that filled it and the next.
    folder.report("labs/lab", [{"type": "failed", "id": "late", "lot": "P0"}])
    folder.wait_for("held", lambda: count_notices("hold") == 2 * ROUNDS - 1)
    assert len(folder.run("departed").splitlines()) == ROUNDS

    folder.report("labs/lab", [{"type": "passed", "id": "again", "lot": "P0", "retest_of": ["lab/late"]}])
    folder.wait_for("lifted", lambda: count_notices("lift") == 2 * ROUNDS - 1)
    assert folder.run("departed") == ""

    # An untested delivery is tipped into every silo, so the last waits for them all to pass.
    report_rounds(tip_in)
    folder.wait_for("refused", lambda: count_notices("refused") == ROUNDS)
    folder.report("warehouses/w0", [{"type": "ship", "id": "early", "lot": f"S{ROUNDS - 1}", "grams": 1}])
    folder.wait_for("denied", lambda: count_notices("denied") == 1)

    folder.report("labs/lab", ({"type": "passed", "id": f"u{n}", "lot": f"U{n}"} for n in range(ROUNDS)))
    report_rounds(lambda n: [{"type": "ship", "id": f"z{n}", "lot": f"S{n}", "grams": 1}])
    folder.wait_for("cleared again", lambda: count_notices("cleared") == 2 * ROUNDS)

    # Every silo gets a mistyped top-up and a second purchase, which are then corrected and withdrawn.
    report_rounds(doubt)
    folder.wait_for("refused again", lambda: count_notices("refused") == 3 * ROUNDS)
    assert folder.run("status").count("refused purchase") == ROUNDS
    folder.report("warehouses/w0", [{"type": "ship", "id": "doubted", "lot": f"S{ROUNDS - 1}", "grams": 1}])
    folder.wait_for("denied again", lambda: count_notices("denied") == 2)

    report_rounds(cure)
    folder.wait_for("withdrawn", lambda: "refused purchase" not in folder.run("status"))
    report_rounds(lambda n: [{"type": "ship", "id": f"y{n}", "lot": f"S{n}", "grams": 1}])
    folder.wait_for("cured", lambda: count_notices("cleared") == 3 * ROUNDS)

    # The first warehouse has asked for the last silo, so now two know of that one as well.
    folder.report("labs/lab", [{"type": "failed", "lot": "P0"}])
    folder.wait_for("held again", lambda: count_notices("hold") == 4 * ROUNDS - 1)
