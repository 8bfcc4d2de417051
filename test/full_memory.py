#!/usr/bin/env python3
"""Withdraws releases from the built server while other vendors' drafts fill its memory."""
import itertools

from shop import Shop, long, manifest, package

serials = itertools.count()


def unique(count):
    return [long(f"X{next(serials)}") for _ in range(count)]


def largest_set(version, padding="_"):
    claims = [["A"] + [each.replace("_", padding) for each in unique(999)] for _ in range(8)]
    return [package(f"p{n}", claims[n], version) for n in range(8)]


def fill(shop, vendors):
    """Saves large drafts until one is refused, and then smaller ones."""
    for packages, claims in (8, 1000), (1, 100):
        for vendor in itertools.cycle(vendors):
            draft = manifest([package(f"p{n}", unique(claims)) for n in range(packages)])
            status, reply = shop.send("POST", "/releases", draft, vendor)
            if status == 507:
                break
            assert status == 201, (status, reply)


def all_releases(shop):
    ids, cursor = [], ""
    while True:
        page = shop.call("GET", f"/releases?from={cursor}")
        ids += [release["id"] for release in page["items"]]
        if not (cursor := page.get("next")):
            return ids


with Shop("data", STET_MEMORY="512M") as shop:
    shop.register("aero", [["A"]])
    ann, *others = [shop.add_vendor(name) for name in ("ann", "v1", "v2", "v3")]

    # Each replaces the one before. A quote is escaped, so the last has the longest possible reply.
    models = [f"m{n}".ljust(64, "_") for n in range(2000)]
    first = shop.publish(ann, largest_set(1))
    second = shop.publish(ann, largest_set(2), replaces=[first])
    third = shop.publish(ann, largest_set(3, '"'), replaces=[second], intended=models)

    # A replaced release, one that brings another back, and one that leaves nothing.
    for path, left in (second, ["3.0.0.0"] * 8), (third, ["1.0.0.0"] * 8), (first, []):
        as_draft = shop.call("GET", path) | {"status": "draft", "replaced_by": None}
        fill(shop, others)
        stored = all_releases(shop)
        eve = shop.sign_in("/login", "eve") | {"idempotency-key": path}
        assert shop.withdraw(path, eve) == as_draft
        for _ in "before", "after a restart":
            assert [each["version"] for each in shop.downloads("aero")["packages"]] == left
            assert shop.call("GET", path) == as_draft and all_releases(shop) == stored
            shop.restart()
