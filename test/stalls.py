#!/usr/bin/env python3
# However hundreds of failed tests come to cover a bulk lot's 2,000 sacks, and in whatever order
# they're lifted, another warehouse's hold takes seconds at most, and so does a replay.
import json, os, random, subprocess, time

SACKS, TESTS, SECONDS = 2000, 400, 9
PROGRAM = os.environ["PROGRAM"]


def report(party, reports):
    os.makedirs(f"{top}/{party}", exist_ok=True)
    with open(f"{top}/{party}/reports.jsonl", "a") as feed:
        feed.write("".join(json.dumps(each) + "\n" for each in reports))


def wait_for(what, path, text):
    began = time.time()
    while not (os.path.exists(f"{top}/{path}") and text in open(f"{top}/{path}").read()):
        assert worker.poll() is None and time.time() < began + SECONDS, f"{top}: {what}"
        time.sleep(0.05)
    print(f"{top}, {what}: {time.time() - began:.1f} s", flush=True)


def fail_elsewhere(what, after):
    report("labs/lab", [*after, {"type": "failed", "id": what, "lot": "Z"}])
    wait_for(what, "warehouses/cauca/notices.jsonl", f"lab/{what}")


bought = [{"lot": f"P{n}", "grams": SACKS} for n in range(TESTS)]
bulk = {"lot": "K", "grams": SACKS * TESTS}
movements = [
    *({"type": "purchase", "id": part["lot"], **part} for part in bought),
    {"type": "blend", "id": "bulk", "from": bought, "into": bulk},
    {"type": "split", "id": "sacks", "from": bulk, "into": [{"lot": f"S{n}", "grams": TESTS} for n in range(SACKS)]},
]

SHAPES = {
    "one-lot": [("failed", "K")] * TESTS,
    "no-two-sacks-alike": [("failed", f"S{n}") for n in range(SACKS)] + [("failed", f"P{n}") for n in range(TESTS)],
    "failed-first": [("failed", f"P{n}") for n in range(TESTS)],
    "recalled-purchases": [("recall", f"P{n}") for n in range(TESTS)],
    "recalled-sacks": [("recall", f"S{n}") for n in range(TESTS)],
}

for top, tests in SHAPES.items():
    failures = [{"type": kind, "id": f"f{n}", "lot": lot} for n, (kind, lot) in enumerate(tests)]
    retests = [{**each, "type": "passed", "retest_of": [f"lab/{each['id']}"]} for each in failures]
    random.Random(1).shuffle(retests)
    report("warehouses/cauca", [{"type": "purchase", "id": "z", "lot": "Z", "grams": 1}])
    worker = subprocess.Popen([PROGRAM, "run", top, "--repeat", "1h"], stderr=subprocess.DEVNULL)
    try:
        if top == "failed-first":
            fail_elsewhere("early", after=failures)
        report("warehouses/huila", movements)
        wait_for("booked", "journal", '"sacks"')
        fail_elsewhere("failed", after=failures)
        fail_elsewhere("lifted", after=retests)
        subprocess.run([PROGRAM, "departed", top], check=True, timeout=2 * SECONDS)
    finally:
        worker.kill()
        worker.wait()
