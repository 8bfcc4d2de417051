#!/usr/bin/env python3
"""Withdraws releases from the built server while other vendors' drafts fill its memory."""
import itertools

from shop import Shop, long, manifest, package

serials = itertools.count()


def unique(count):
    return [long(f"X{next(serials)}") for _ in range(count)]


def fill(shop, vendors):
    """Saves large drafts until one is refused, and then smaller ones."""
    for packages, claims in (8, 1000), (1, 100):
        for vendor in itertools.cycle(vendors):
            draft = manifest([package(f"p{n}", unique(claims)) for n in range(packages)])
            status, reply = shop.send("POST", "/releases", draft, vendor)
            if status == 507:
                break
            assert status == 201, (status, reply)


with Shop("data", STET_MEMORY="512M") as shop:
    shop.register("aero", [["A"]])
    bad = shop.publish(shop.add_vendor("ann"), [package(f"p{n}", ["A"] + unique(999)) for n in range(8)])
    fill(shop, [shop.add_vendor(f"v{n}") for n in range(3)])
    assert shop.call("POST", f"{bad}/withdraw")["status"] == "draft"
    assert shop.downloads("aero")["packages"] == []

    shop.restart()
    assert shop.call("GET", bad)["status"] == "draft"
    assert shop.downloads("aero")["packages"] == []
