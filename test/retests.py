#!/usr/bin/env python3
# Purchases at the head of a chain of silos fail and are retested, again and again. A failure that
# comes after them all still has to be held within seconds.
from harness import Folder

SILOS, FAILURES = 200, 4000
folder = Folder(seconds=40)


def top_ups():
    for n in range(SILOS):
        sources = [{"lot": f"P{n}", "grams": 10}] + ([{"lot": f"S{n - 1}", "grams": 5}] if n else [])
        silo = {"lot": f"S{n}", "grams": 15 if n else 10}
        yield {"type": "purchase", "id": f"p{n}", "lot": f"P{n}", "grams": 10}
        yield {"type": "blend", "id": f"b{n}", "from": sources, "into": silo}


def retests():
    for n in range(FAILURES):
        yield {"type": "failed", "id": f"f{n}", "lot": f"P{n % 10}"}
        yield {"type": "passed", "id": f"r{n}", "lot": f"P{n % 10}", "retest_of": [f"lab/f{n}"]}


folder.report("warehouses/huila", top_ups())
with folder:
    folder.wait_for("booked", lambda: f'"b{SILOS - 1}"' in folder.read("journal"))
    folder.report("labs/lab", [*retests(), {"type": "failed", "id": "last", "lot": "P0"}])
    folder.wait_for("held", lambda: '"failed":[{"lot":"P0","test":"lab/last"}]' in folder.notices("huila"))
