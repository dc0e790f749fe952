#!/usr/bin/env python3
# Purchases at the head of a chain of silos fail and are retested, again and again. A failure that
# comes after them all still has to be held within seconds.
import json, os, subprocess, time

SILOS, FAILURES = 200, 4000


def report(party, reports):
    os.makedirs(f"d/{party}", exist_ok=True)
    with open(f"d/{party}/reports.jsonl", "a") as feed:
        feed.writelines(json.dumps(each) + "\n" for each in reports)


def wait_for(path, text):
    deadline = time.time() + 40
    while not (os.path.exists(path) and text in open(path).read()):
        assert worker.poll() is None and time.time() < deadline, f"{path} never had {text}"
        time.sleep(0.2)


def top_ups():
    for n in range(SILOS):
        sources = [{"lot": f"P{n}", "grams": 10}] + ([{"lot": f"S{n - 1}", "grams": 5}] if n else [])
        silo = {"lot": f"S{n}", "grams": 15 if n else 10}
        yield {"type": "purchase", "id": f"p{n}", "lot": f"P{n}", "grams": 10}
        yield {"type": "blend", "id": f"b{n}", "from": sources, "into": silo}


def retests():
    for n in range(FAILURES):
        yield {"type": "failed", "id": f"f{n}", "lot": f"P{n % 10}"}
        yield {"type": "passed", "id": f"r{n}", "lot": f"P{n % 10}", "retest_of": [f"lab/f{n}"]}


report("warehouses/huila", top_ups())
worker = subprocess.Popen([os.environ["PROGRAM"], "run", "d"], stderr=subprocess.DEVNULL)
try:
    wait_for("d/journal", f'"b{SILOS - 1}"')
    report("labs/lab", [*retests(), {"type": "failed", "id": "last", "lot": "P0"}])
    wait_for("d/warehouses/huila/notices.jsonl", '"failed":[{"lot":"P0","test":"lab/last"}]')
finally:
    worker.kill()
    worker.wait()
