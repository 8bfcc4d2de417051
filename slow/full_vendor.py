#!/usr/bin/env python3
"""Stores all that one vendor's quotas allow on the built server, and prints the memory it takes.

Start it in an empty folder, with the server's path in PROGRAM and a free port in PORT.
"""
import os
import sys

sys.path.insert(0, os.path.join(os.path.dirname(__file__), "../test"))
from shop import Shop, long, manifest, package


def longest(label, claim_count):
    """A manifest's packages and systems. It has the most packages, and the longest names."""
    claims = [long(f"{label}_{n}") for n in range(claim_count)]
    packages = [package(f"p{n}".ljust(64, "_"), claims[n::8]) for n in range(8)]
    # A preview ranks every live claim for each system, which would make publishing slow.
    systems = [f"os-{n}".ljust(64, "_") for n in range(1 if claim_count else 16)]
    return {"packages": packages, "systems": systems}


def report(stage):
    status = dict(line.split(":", 1) for line in open(f"/proc/{shop.server.pid}/status"))
    now, peak = (int(status[field].split()[0]) * 1024 // 10**6 for field in ("VmRSS", "VmHWM"))
    print(f"{stage}: {now} MB, and at most {peak} MB so far", flush=True)


with Shop("data", keep_alive=True) as shop:
    ann, bob = shop.add_vendor("ann"), shop.add_vendor("bob")
    report("empty")

    # A reply is kept only up to 1 MiB, and that of a release with 5,000 claims is just under it.
    large = [shop.draft(ann, **longest(f"R{n}", 5_000)) for n in range(100)]
    shop.call("POST", "/releases", manifest(**longest("MORE", 1)), ann, 409)
    report("500,000 claims")

    small = [shop.draft(ann, **longest("", 0)) for _ in range(4_900)]
    report("5,000 releases with their files")

    same = manifest(**longest("R0", 5_000))
    for key in range(500):
        shop.call("PUT", large[0], same, ann | {"idempotency-key": str(key)})
    shop.call("PUT", large[0], same, ann | {"idempotency-key": "0"})
    shop.call("PUT", large[0], same, ann | {"idempotency-key": "500"}, 429)
    report("500 replies")

    # A live claim is in an index too.
    for path in large:
        shop.approve(path)
    report("every claim live")

    replacing = manifest(**longest("", 0), replaces=large)
    for path in small:
        shop.call("PUT", path, replacing, ann)
    report("100 ids to replace in each draft")

    # These releases take more than one change may write.
    shop.approve(small[0])
    assert shop.call("GET", large[-1], by=ann)["status"] == "replaced"
    report("every claim replaced")

    shop.restart()
    shop.call("POST", "/releases", manifest(**longest("BOB", 8_000)), bob, 201)
    report("after a restart")

    shop.withdraw(small[0])
    assert all(shop.call("GET", path, by=ann)["status"] == "live" for path in large)
