#!/usr/bin/env python3
"""Crowds the built server with several vendors' full quotas of live claims.

Start it in an empty folder, with the server's path in PROGRAM and a free port in PORT.
"""
import os
import sys

sys.path.insert(0, os.path.join(os.path.dirname(__file__), "../test"))
from shop import Shop, long, package

claimed = [long(f"I{n}") for n in range(1000)]
for system in "os-10", "os-11":
    with Shop(system) as shop:
        shop.register("aero", [claimed[n : n + 4] for n in range(0, 1000, 4)], ["os-11"])
        shop.publish(shop.eve, [package("one", claimed[:1])], systems=["os-11"])
        ann, bo = shop.add_vendor("ann"), shop.add_vendor("bo")
        first = None
        for vendor in [ann] * 62 + [bo] * 44:
            shop.publish(vendor, [package(f"p{n}", claimed) for n in range(8)], systems=[system])
            first = first or shop.downloads("aero", "os-11")

        rest, members = ("p0", 8) if system == "os-11" else (None, 0)
        chosen = [device["choice"] and device["choice"]["package"] for device in first["devices"]]
        assert chosen == ["one"] + [rest] * 249
        assert [each["outranked_on"] for each in first["packages"]] == [[]] + [["d0"]] * members
        for _ in "before", "after a restart":
            assert shop.downloads("aero", "os-11") == first
            assert shop.downloads("aero", "os-11", "?devices=d0") == {key: first[key][:1] for key in first}
            shop.restart()

with Shop("unmatched") as shop:
    shop.register("aero", [["A1", "A"]])
    shop.register("bolt", [["B1", "A"]])
    ann = shop.add_vendor("ann")
    single = shop.draft(ann, [package("one", ["A1"])], intended=["aero"])
    pair = shop.draft(ann, [package("gfx", ["A"]), package("panel", [])], intended=["aero"])
    before = [shop.preview(single), shop.preview(pair)]
    assert [change["model"] for change in before[0]["changes"]] == ["aero"]
    assert before[1]["unintended_models"] == ["bolt"]
    assert before[1]["suggestion"]["manifest"]["packages"][0]["claims"] == ["A1"]
    for v in range(7):
        vendor = shop.add_vendor(f"v{v}")
        for r in range(62):
            claims = [[long(f"V{v}R{r}P{p}C{n}") for n in range(1000)] for p in range(8)]
            last = shop.publish(vendor, [package(f"p{p}", claims[p]) for p in range(8)])

    assert [shop.preview(single), shop.preview(pair)] == before
    shop.call("POST", f"{single}/publish", {"fingerprint": before[0]["fingerprint"]})
    shop.register("cove", [[claims[3][0], "A"]])
    choice = shop.downloads("cove")["devices"][0]["choice"]
    assert ("/releases/" + choice["release"], choice["package"]) == (last, "p3")
    assert all(change["model"] != "cove" for change in shop.preview(pair)["changes"])
