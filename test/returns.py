#!/usr/bin/env python3
# 50,000 sacks are shipped and held, and each then comes back in two returns. They've all been sent
# to the port too, which only hears of a sack's hold once some of it is back in stock.
import json, os, subprocess, sys, time

SACKS = int(sys.argv[1]) if len(sys.argv) > 1 else 50_000
PROGRAM = os.environ["PROGRAM"]


def report(party, reports):
    os.makedirs(f"d/{party}", exist_ok=True)
    with open(f"d/{party}/reports.jsonl", "a") as feed:
        feed.writelines(json.dumps(each) + "\n" for each in reports)


def count(warehouse, kind):
    path = f"d/warehouses/{warehouse}/notices.jsonl"
    return open(path).read().count(f'"type":"{kind}"') if os.path.exists(path) else 0


def run(*args):
    return subprocess.run([PROGRAM, *args], capture_output=True, text=True, check=True).stdout


def wait_for(what, test):
    began = time.time()
    while not test():
        assert worker.poll() is None and time.time() < began + 60, what
        time.sleep(0.2)
    print(f"{what}: {time.time() - began:.1f} s", flush=True)


def ship_all(prefix):
    requests = ({"type": "ship", "id": f"{prefix}{n}", "lot": f"S{n}", "grams": 10} for n in range(SACKS))
    report("warehouses/huila", requests)


def send_back(grams):
    returns = ({"type": "return", "id": f"r{grams}-{n}", "request": f"s{n}", "grams": grams} for n in range(SACKS))
    report("warehouses/huila", returns)


bulk = {"lot": "K", "grams": 10 * SACKS}
sacks = [{"lot": f"S{n}", "grams": 10, "to": "port"} for n in range(SACKS)]
report("labs/lab", [{"type": "passed", "id": "t1", "lot": "K"}])
report("warehouses/huila", [
    {"type": "purchase", "id": "bulk", **bulk},
    {"type": "split", "id": "sacks", "from": bulk, "into": sacks},
])
ship_all("s")
worker = subprocess.Popen([PROGRAM, "run", "d", "--repeat", "1h"], stderr=subprocess.DEVNULL)
try:
    wait_for("cleared", lambda: count("huila", "cleared") == SACKS)
    report("labs/lab", [{"type": "failed", "id": "t9", "lot": "K"}])
    wait_for("held", lambda: count("huila", "hold") == SACKS)
    assert count("port", "hold") == 0

    send_back(3)
    wait_for("partly returned", lambda: count("port", "hold") == SACKS)
    assert run("departed", "d").count(": 7 g left huila") == SACKS
    assert run("trace", "d", "K").endswith(f"total: {3 * SACKS} g in stock, {7 * SACKS} g shipped\n")

    send_back(7)
    wait_for("all returned", lambda: run("departed", "d") == "")
    assert run("status", "d").startswith(f"bought {10 * SACKS} g = {10 * SACKS} g in stock + 0 g shipped")

    report("labs/lab", [{"type": "passed", "id": "t10", "lot": "K", "retest_of": ["lab/t9"]}])
    ship_all("again")
    wait_for("cleared again", lambda: count("huila", "cleared") == 2 * SACKS)
    assert count("huila", "hold") == SACKS and count("huila", "refused") == 0
finally:
    worker.kill()
    worker.wait()
