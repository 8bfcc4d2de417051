#!/usr/bin/env python3
"""Checks that live claims cost a request no memory if they make no difference to its answer.

The server has room to store a crowd of 400,000 claims, but not to copy them.
"""
from shop import Shop, long, package

CLAIMED = [long(f"I{n}") for n in range(1000)]
DEVICES = [CLAIMED[n : n + 4] for n in range(0, 1000, 4)]


def served(shop, devices, system):
    """Returns the paths of the releases that such a laptop gets."""
    shop.register("aero", devices, [system])
    packages = shop.downloads("aero", system)["packages"]
    assert shop.downloads("aero", system, "?devices=d0")["packages"] == packages
    return {"/releases/" + each["release"] for each in packages}


with Shop("data") as shop:
    ann, bo = shop.add_vendor("ann"), shop.add_vendor("bo")
    one = shop.publish(ann, [package("one", ["A"])], systems=["os-10", "os-11"])
    crowd = [
        shop.publish(bo, [package(f"p{n}", CLAIMED, at // 10) for n in range(8)], systems=["os-10"])
        for at in range(50)
    ]
    shop.settings["STET_MEMORY"] = "256M"
    shop.restart()

    # The crowd is for a system that the laptop doesn't run.
    assert served(shop, [own + ["A"] for own in DEVICES], "os-11") == {one}

    # It loses by being more general, and then by being older or later in a tie.
    assert served(shop, [["A"] + own for own in DEVICES], "os-10") == {one}
    assert served(shop, DEVICES, "os-10") == {crowd[40]}

    # No model has the crowd's identifiers.
    shop.register("aero", [["A1", "A"]], ["os-11"])
    shop.register("bolt", [["B1", "A"]], ["os-10"])
    specific = shop.publish(ann, [package("gfx", ["A1"])], systems=["os-10", "os-11"])

    # A set needs a suggestion, with or without replacing. The crowd's identifiers are on no model,
    # and then only on one that runs another system.
    for devices in [], DEVICES:
        shop.register("aero", [["A1", "A"]] + devices, ["os-11"])
        for replaces in [], [specific]:
            packages = [package("gfx", ["A1", "A"], 2), package("panel", [])]
            path = shop.draft(ann, packages, systems=["os-10", "os-11"], intended=["aero"], replaces=replaces)
            preview = shop.approve(path, "unintended")
            assert preview["unintended_models"] == ["bolt"]
            assert preview["suggestion"]["manifest"]["packages"][0]["claims"] == ["A1"]
            shop.withdraw(path)
