#!/usr/bin/env python3
"""Runs the built server on a fleet at the quota of 250,000 choices, with real sockets and files.

With --largest, every name, identifier, list and file is as long as the limits allow too.
"""
import hashlib
import os
import sys

from shop import Shop, long, package

LARGEST = "--largest" in sys.argv
MODELS, DEVICES, SYSTEMS = (976, 256, 1) if LARGEST else (625, 100, 4)
IDENTIFIERS = 32 if LARGEST else 6
LIVE_SETS = 50 if LARGEST else 10
FILE_MIB = 2048 if LARGEST else 16


def name(text):
    return text.ljust(64, "_") if LARGEST else text


def identifier(text):
    return long(text) if LARGEST else text


def device_name(device):
    return name(f"d{device}")


def register_fleet():
    for model in range(MODELS):
        devices = []
        for device in range(DEVICES):
            own = [f"DEV_{device}&MODEL_{model}&REV_{n}" for n in range(IDENTIFIERS - 2)]
            words = own + [f"DEV_{device}&MODEL_{model}", f"DEV_{device}"]
            devices.append(list(map(identifier, words)))
        shop.register(name(f"m{model}"), devices, systems, device_name)


def draft_set(version, intended, replaces=()):
    """Drafts eight packages of 1,000 claims each, which between them match every device."""
    packages = []
    for member in range(8):
        claims = [f"DEV_{device}" for device in range(member, DEVICES, 8)]
        claims += [f"SPARE_{version}_{member}_{n}" for n in range(1000 - len(claims) - 100)]
        claims += [f"SHARED_{n}" for n in range(100)]
        packages.append(package(name(f"p{member}"), list(map(identifier, claims)), version))
    return shop.draft(shop.eve, packages, systems=systems, intended=intended, replaces=replaces)


def upload_large_file(path):
    """Returns the file's hash."""
    chunk, digest = os.urandom(1 << 20), hashlib.sha256()
    for _ in range(FILE_MIB):
        digest.update(chunk)
    chunks = (chunk for _ in range(FILE_MIB))
    shop.upload(path, chunks, headers={"content-length": str(FILE_MIB << 20)})
    return digest.hexdigest()


def downloads(model, devices=()):
    query = "?devices=" + ",".join(map(device_name, devices)) if devices else ""
    return shop.downloads(name(model), systems[0], query)["packages"]


systems = [name(f"os-{n}") for n in range(SYSTEMS)]
with Shop("data") as shop:
    old_sets = [draft_set(version, []) for version in range(1, LIVE_SETS + 1)]
    for path in old_sets:
        shop.approve(path)
    register_fleet()

    path = draft_set(1000, [name("m0")])
    file_hash = upload_large_file(f"{path}/files/{name('p0')}")
    preview = shop.preview(path)
    assert len(preview["changes"]) == MODELS * DEVICES * SYSTEMS
    assert len(preview["unintended_models"]) == MODELS - 1
    assert preview["suggestion"]["gives_up"] == []

    shop.call("PUT", path, preview["suggestion"]["manifest"])
    assert len(shop.approve(path)["changes"]) == DEVICES * SYSTEMS

    shop.restart()
    assert [each["version"] for each in downloads("m0")] == ["1000.0.0.0"] * 8
    assert [each["version"] for each in downloads("m1")] == [f"{LIVE_SETS}.0.0.0"] * 8
    file = downloads("m0")[0]["file"]
    reply, digest = shop.request("GET", file["url"]), hashlib.sha256()
    assert reply.status == 200
    while chunk := reply.read(1 << 20):
        digest.update(chunk)
    assert digest.hexdigest() == file["sha256"] == file_hash

    shop.withdraw(path)
    assert downloads("m0") == downloads("m1")

    # The largest publication: one that is meant for every model.
    every_model = [name(f"m{model}") for model in range(MODELS)]
    everywhere = draft_set(1001, every_model)
    assert len(shop.approve(everywhere)["changes"]) == MODELS * DEVICES * SYSTEMS

    # A rival splits that set on every device but the first, which p0 keeps.
    claims = [identifier(f"DEV_{device}") for device in range(1, DEVICES)]
    rival = shop.draft(shop.eve, [package(name("rival"), claims, 1002)], systems=systems, intended=every_model)
    splits = shop.approve(rival, "split_sets")["split_sets"]
    assert len(splits) == MODELS * (DEVICES - 1) * SYSTEMS
    assert downloads("m0")[0]["outranked_on"] == [device_name(n) for n in range(8, DEVICES, 8)]

    # The longest list of devices. Only the first device needs the set, which then comes whole.
    *whole_set, rival_package = downloads("m0")
    assert downloads("m0", range(DEVICES - 32, DEVICES)) == [rival_package]
    assert downloads("m0", range(32)) == whole_set + [rival_package]
    assert downloads("m0", [0]) == whole_set

    # The largest searches for a set: one that is split nearly everywhere, and one that wins it all.
    # Each member has room for just one model's claims.
    for version, won in (1002, 1), (1003, DEVICES):
        preview = shop.preview(draft_set(version, every_model[:-1]))
        assert len(preview["split_sets"]) == MODELS * (DEVICES - won) * SYSTEMS
        assert len(preview["suggestion"]["gives_up"]) == (MODELS - 2) * won * SYSTEMS
        assert len(preview["outranked_by"]) == (version == 1002)

    # The same search for a replacement, whose suggestion is also measured against today.
    preview = shop.preview(draft_set(1004, every_model[:-1], old_sets))
    assert len(preview["suggestion"]["gives_up"]) == (MODELS - 2) * DEVICES * SYSTEMS

    # The largest replacement: an older set takes every device from all that is live.
    before = downloads("m0")
    update = draft_set(0, every_model, old_sets + [everywhere, rival])
    preview = shop.approve(update)
    assert len(preview["changes"]) == MODELS * DEVICES * SYSTEMS
    assert preview["split_sets"] == preview["outranked_by"] == []
    assert [each["version"] for each in downloads("m0")] == ["0.0.0.0"] * 8
    shop.withdraw(update)
    assert downloads("m0") == before

    shop.stop()
