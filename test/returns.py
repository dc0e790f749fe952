#!/usr/bin/env python3
# 50,000 sacks are shipped and held, and each then comes back in two returns. They've all been sent
# to the port too, which only hears of a sack's hold once some of it is back in stock.
import sys
from harness import Folder

SACKS = int(sys.argv[1]) if len(sys.argv) > 1 else 50_000
folder = Folder(seconds=60)


def ship_all(prefix):
    requests = ({"type": "ship", "id": f"{prefix}{n}", "lot": f"S{n}", "grams": 10} for n in range(SACKS))
    folder.report("warehouses/huila", requests)


def send_back(grams):
    returns = ({"type": "return", "id": f"r{grams}-{n}", "request": f"s{n}", "grams": grams} for n in range(SACKS))
    folder.report("warehouses/huila", returns)


bulk = {"lot": "K", "grams": 10 * SACKS}
sacks = [{"lot": f"S{n}", "grams": 10, "to": "port"} for n in range(SACKS)]
folder.report("labs/lab", [{"type": "passed", "id": "t1", "lot": "K"}])
folder.report("warehouses/huila", [
    {"type": "purchase", "id": "bulk", **bulk},
    {"type": "split", "id": "sacks", "from": bulk, "into": sacks},
])
ship_all("s")
with folder:
    folder.wait_for("cleared", lambda: folder.count("huila", "cleared") == SACKS)
    folder.report("labs/lab", [{"type": "failed", "id": "t9", "lot": "K"}])
    folder.wait_for("held", lambda: folder.count("huila", "hold") == SACKS)
    assert folder.count("port", "hold") == 0

    send_back(3)
    folder.wait_for("partly returned", lambda: folder.count("port", "hold") == SACKS)
    assert folder.run("departed").count(": 7 g left huila") == SACKS
    assert folder.run("trace", "K").endswith(f"total: {3 * SACKS} g in stock, {7 * SACKS} g shipped\n")

    send_back(7)
    folder.wait_for("all returned", lambda: folder.run("departed") == "")
    assert folder.run("status").startswith(f"bought {10 * SACKS} g = {10 * SACKS} g in stock + 0 g shipped")

    folder.report("labs/lab", [{"type": "passed", "id": "t10", "lot": "K", "retest_of": ["lab/t9"]}])
    ship_all("again")
    folder.wait_for("cleared again", lambda: folder.count("huila", "cleared") == 2 * SACKS)
    assert folder.count("huila", "hold") == SACKS and folder.count("huila", "refused") == 0
