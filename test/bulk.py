#!/usr/bin/env python3
# 1,000 purchases are blended and split into 2,000 sacks, and 500 of them fail and are retested.
# Another warehouse's holds and lifts, a restart and `departed` may each take 3 s.
import json, os, subprocess, time

PURCHASES, SACKS, FAILURES = 1000, 2000, 500
PROGRAM = os.environ["PROGRAM"]


def report(party, reports):
    os.makedirs(f"d/{party}", exist_ok=True)
    with open(f"d/{party}/reports.jsonl", "a") as feed:
        feed.write("".join(json.dumps(each) + "\n" for each in reports))


def read(path):
    return open(path).read() if os.path.exists(path) else ""


def notices(warehouse):
    return read(f"d/warehouses/{warehouse}/notices.jsonl")


def wait_for(what, test, seconds=3):
    began = time.time()
    while not test():
        assert worker.poll() is None and time.time() < began + seconds, what
        time.sleep(0.05)
    print(f"{what}: {time.time() - began:.1f} s", flush=True)


def start():
    return subprocess.Popen([PROGRAM, "run", "d", "--repeat", "1h"], stderr=subprocess.DEVNULL)


def departed():
    return subprocess.run([PROGRAM, "departed", "d"], capture_output=True, text=True, check=True, timeout=3).stdout


def fail(test, lot):
    return {"type": "failed", "id": test, "lot": lot}


def retest(test, lot):
    return {"type": "passed", "id": f"r{test}", "lot": lot, "retest_of": [f"lab/{test}"]}


bought = [{"lot": f"P{n}", "grams": 2 * SACKS} for n in range(PURCHASES)]
bulk = {"lot": "K", "grams": 2 * SACKS * PURCHASES}
sacks = [{"lot": f"S{n}", "grams": 2 * PURCHASES} for n in range(SACKS)]
tests = [(f"f{n}", f"P{n}") for n in range(FAILURES)]
report("labs/lab", ({"type": "passed", "id": part["lot"], "lot": part["lot"]} for part in bought))
report("warehouses/cauca", [{"type": "purchase", "id": "z", "lot": "Z", "grams": 1}])
report("warehouses/huila", [
    *({"type": "purchase", "id": part["lot"], **part} for part in bought),
    {"type": "blend", "id": "bulk", "from": bought, "into": bulk},
    {"type": "split", "id": "sacks", "from": bulk, "into": sacks},
    {"type": "ship", "id": "3", "lot": "S7", "grams": 600},
])
worker = start()
try:
    wait_for("cleared", lambda: '"cleared"' in notices("huila"), 60)
    report("labs/lab", [*(fail(*test) for test in tests), fail("z1", "Z")])
    wait_for("held", lambda: "lab/z1" in notices("cauca"))

    # Each failure has made a notice for each sack, though only the latest need be sent.
    last = f'"notice":{1 + FAILURES * SACKS},'
    wait_for("sacks held", lambda: last in (sent := notices("huila")) and sent.endswith("\n"), 60)
    latest = {notice["lot"]: notice for notice in map(json.loads, notices("huila").splitlines())}
    listed = [{"lot": lot, "test": f"lab/{test}"} for test, lot in tests]
    assert all(latest[sack["lot"]]["failed"] == listed for sack in sacks)

    report("labs/lab", [*(retest(*test) for test in tests if test[0] != "f250"), retest("z1", "Z")])
    wait_for("lifted", lambda: '"lift"' in notices("cauca"))
    assert departed() == "S7: 600 g left huila on request 3, and is held by lab/f250 on P250\n"
    report("labs/lab", [retest("f250", "P250")])
    wait_for("sacks lifted", lambda: '"rf250"' in read("d/journal"))

    worker.kill()
    worker.wait()
    report("labs/lab", [fail("z2", "Z")])
    worker = start()
    wait_for("held after a restart", lambda: "lab/z2" in notices("cauca"))
    assert departed() == ""
finally:
    worker.kill()
    worker.wait()
