#!/usr/bin/env python3
# However hundreds of failed tests come to cover a bulk lot's 2,000 sacks, and in whatever order
# they're lifted, another warehouse's hold takes seconds at most, and so does a replay.
import random
from harness import Folder

SACKS, TESTS, SECONDS = 2000, 400, 9


def fail_elsewhere(folder, what, after):
    folder.report("labs/lab", [*after, {"type": "failed", "id": what, "lot": "Z"}])
    folder.wait_for(what, lambda: f"lab/{what}" in folder.notices("cauca"))


bought = [{"lot": f"P{n}", "grams": SACKS} for n in range(TESTS)]
bulk = {"lot": "K", "grams": SACKS * TESTS}
movements = [
    *({"type": "purchase", "id": part["lot"], **part} for part in bought),
    {"type": "blend", "id": "bulk", "from": bought, "into": bulk},
    {"type": "split", "id": "sacks", "from": bulk, "into": [{"lot": f"S{n}", "grams": TESTS} for n in range(SACKS)]},
]

SHAPES = {
    "one-lot": [("failed", "K")] * TESTS,
    "no-two-sacks-alike": [("failed", f"S{n}") for n in range(SACKS)] + [("failed", f"P{n}") for n in range(TESTS)],
    "failed-first": [("failed", f"P{n}") for n in range(TESTS)],
    "recalled-purchases": [("recall", f"P{n}") for n in range(TESTS)],
    "recalled-sacks": [("recall", f"S{n}") for n in range(TESTS)],
}

for top, tests in SHAPES.items():
    failures = [{"type": kind, "id": f"f{n}", "lot": lot} for n, (kind, lot) in enumerate(tests)]
    retests = [{**each, "type": "passed", "retest_of": [f"lab/{each['id']}"]} for each in failures]
    random.Random(1).shuffle(retests)
    folder = Folder(SECONDS, top)
    folder.report("warehouses/cauca", [{"type": "purchase", "id": "z", "lot": "Z", "grams": 1}])
    with folder:
        if top == "failed-first":
            fail_elsewhere(folder, "early", after=failures)
        folder.report("warehouses/huila", movements)
        folder.wait_for("booked", lambda: '"sacks"' in folder.read("journal"))
        fail_elsewhere(folder, "failed", after=failures)
        fail_elsewhere(folder, "lifted", after=retests)
        folder.run("departed", timeout=2 * SECONDS)
