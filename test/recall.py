#!/usr/bin/env python3
# A bulk lot is split into 20,000 sacks, and one is recalled. Whatever is then vouched for, split or
# blended, a failure in another warehouse has to be held within 5 s.
from harness import Folder

SACKS, PURCHASES = 20_000, 1000
folder = Folder(seconds=5)


def parts(prefix, numbers, grams):
    return [{"lot": f"{prefix}{n}", "grams": grams} for n in numbers]


def vouch(prefix, numbers):
    passes = ({"type": "passed", "id": f"v{prefix}{n}", "lot": f"{prefix}{n}"} for n in numbers)
    folder.report("labs/lab", ({**each, "retest_of": ["lab/t9"]} for each in passes))


def fail_elsewhere(what):
    held = folder.count("cauca", "hold")
    folder.report("labs/lab", [{"type": "failed", "id": what, "lot": "C"}])
    folder.wait_for(what, lambda: folder.count("cauca", "hold") > held)


def wait_for_orders(what, holds, lifts):
    folder.wait_for(what, lambda: (folder.count("huila", "hold"), folder.count("huila", "lift")) == (holds, lifts))


bulk = {"lot": "K0", "grams": 10 * SACKS}
bought = parts("P", range(PURCHASES), 10 * SACKS // PURCHASES)
folder.report("warehouses/cauca", [{"type": "purchase", "id": "c", "lot": "C", "grams": 1}])
folder.report("warehouses/huila", [
    *({"type": "purchase", "id": part["lot"], **part} for part in bought),
    {"type": "blend", "id": "bulk", "from": bought, "into": bulk},
    {"type": "split", "id": "sacks", "from": bulk, "into": parts("S", range(SACKS), 10)},
])
with folder:
    folder.wait_for("booked", lambda: '"sacks"' in folder.read("journal"), 60)
    folder.report("labs/lab", [{"type": "recall", "id": "t9", "lot": f"S{SACKS - 1}"}])
    wait_for_orders("recalled", SACKS, 0)
    assert len(folder.run("trace", "S0").splitlines()) == PURCHASES + 1 + SACKS + 1

    vouch("S", range(1000))
    folder.report("warehouses/huila", (
        {"type": "split", "id": f"s{n}", "from": {"lot": f"S{n}", "grams": 2}, "into": parts(f"T{n}-", range(2), 1)}
        for n in range(1000, 2000)
    ))
    fail_elsewhere("after the sacks")
    wait_for_orders("vouched for and split", SACKS + 2000, 1000)

    # The sacks are all below these, and stay suspects.
    vouch("P", range(PURCHASES))
    fail_elsewhere("after the purchases")

    # This blend stays a suspect too, as its sources are freed one by one.
    rest = parts("S", range(2000, SACKS - 1), 1)
    folder.report("warehouses/huila", [{"type": "blend", "id": "silo", "from": rest, "into": {"lot": "silo", "grams": len(rest)}}])
    wait_for_orders("blended", SACKS + 2001, 1000)
    vouch("S", range(2000, 3000))
    fail_elsewhere("after the blend's sources")

    vouch("K", [0])
    wait_for_orders("all but one lifted", SACKS + 2001, SACKS + 2000)
