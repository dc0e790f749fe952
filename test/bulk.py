#!/usr/bin/env python3
# 1,000 purchases are blended and split into 2,000 sacks, and 500 of them fail and are retested.
# Another warehouse's holds and lifts, a restart and `departed` may each take 3 s.
import json
from harness import Folder

PURCHASES, SACKS, FAILURES = 1000, 2000, 500
folder = Folder(seconds=3)


def departed():
    return folder.run("departed", timeout=3)


def fail(test, lot):
    return {"type": "failed", "id": test, "lot": lot}


def retest(test, lot):
    return {"type": "passed", "id": f"r{test}", "lot": lot, "retest_of": [f"lab/{test}"]}


bought = [{"lot": f"P{n}", "grams": 2 * SACKS} for n in range(PURCHASES)]
bulk = {"lot": "K", "grams": 2 * SACKS * PURCHASES}
sacks = [{"lot": f"S{n}", "grams": 2 * PURCHASES} for n in range(SACKS)]
tests = [(f"f{n}", f"P{n}") for n in range(FAILURES)]
folder.report("labs/lab", ({"type": "passed", "id": part["lot"], "lot": part["lot"]} for part in bought))
folder.report("warehouses/cauca", [{"type": "purchase", "id": "z", "lot": "Z", "grams": 1}])
folder.report("warehouses/huila", [
    *({"type": "purchase", "id": part["lot"], **part} for part in bought),
    {"type": "blend", "id": "bulk", "from": bought, "into": bulk},
    {"type": "split", "id": "sacks", "from": bulk, "into": sacks},
    {"type": "ship", "id": "3", "lot": "S7", "grams": 600},
])
with folder:
    folder.wait_for("cleared", lambda: '"cleared"' in folder.notices("huila"), 60)
    folder.report("labs/lab", [*(fail(*test) for test in tests), fail("z1", "Z")])
    folder.wait_for("held", lambda: "lab/z1" in folder.notices("cauca"))

    # Each failure has made a notice for each sack, though only the latest need be sent.
    last = f'"notice":{1 + FAILURES * SACKS},'
    folder.wait_for("sacks held", lambda: last in (sent := folder.notices("huila")) and sent.endswith("\n"), 60)
    latest = {notice["lot"]: notice for notice in map(json.loads, folder.notices("huila").splitlines())}
    listed = [{"lot": lot, "test": f"lab/{test}"} for test, lot in tests]
    assert all(latest[sack["lot"]]["failed"] == listed for sack in sacks)

    folder.report("labs/lab", [*(retest(*test) for test in tests if test[0] != "f250"), retest("z1", "Z")])
    folder.wait_for("lifted", lambda: '"lift"' in folder.notices("cauca"))
    assert departed() == "S7: 600 g left huila on request 3, and is held by lab/f250 on P250\n"
    folder.report("labs/lab", [retest("f250", "P250")])
    folder.wait_for("sacks lifted", lambda: '"rf250"' in folder.read("journal"))

    folder.stop()
    folder.report("labs/lab", [fail("z2", "Z")])
    folder.start()
    folder.wait_for("held after a restart", lambda: "lab/z2" in folder.notices("cauca"))
    assert departed() == ""
