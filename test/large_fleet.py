#!/usr/bin/env python3
"""Runs the built server on a fleet at the quota of 250,000 choices, with real sockets and files.

With --largest, every name, identifier, list and file is as long as the limits allow too.
"""
import hashlib
import http.client
import json
import os
import subprocess
import sys
import time

LARGEST = "--largest" in sys.argv
MODELS, DEVICES, SYSTEMS = (976, 256, 1) if LARGEST else (625, 100, 4)
IDENTIFIERS = 32 if LARGEST else 6
LIVE_SETS = 50 if LARGEST else 10
FILE_MIB = 2048 if LARGEST else 16
PORT = int(os.environ["PORT"])


def name(text):
    return text.ljust(64, "_") if LARGEST else text


def identifier(text):
    return text.ljust(200, "_") if LARGEST else text


def start():
    settings = {"ENGINEER_NAME": "eve", "ENGINEER_PASSWORD": "a long password"}
    server = subprocess.Popen(
        [os.environ["PROGRAM"]], env=os.environ | settings, stdout=subprocess.PIPE, stderr=log
    )
    assert server.stdout.readline(), "the server didn't start"
    return server


def send(method, path, body=None, headers={}):
    connection = http.client.HTTPConnection("127.0.0.1", PORT, timeout=300)
    connection.request(method, path, body, headers | credentials)
    reply = connection.getresponse()
    assert reply.status < 300, (method, path, reply.status, reply.read())
    return reply


def call(method, path, body=None):
    began = time.monotonic()
    sent = None if body is None else json.dumps(body)
    text = send(method, path, sent, {"content-type": "application/json"}).read()
    if time.monotonic() - began > 0.25:
        print(f"{method} {path}: {len(text):,} bytes in {time.monotonic() - began:.1f} s", flush=True)
    return json.loads(text) if text else None


def register_fleet():
    for model in range(MODELS):
        devices = []
        for device in range(DEVICES):
            own = [f"DEV_{device}&MODEL_{model}&REV_{n}" for n in range(IDENTIFIERS - 2)]
            words = own + [f"DEV_{device}&MODEL_{model}", f"DEV_{device}"]
            devices.append({"name": name(f"d{device}"), "identifiers": list(map(identifier, words))})
        call("PUT", f"/models/{name(f'm{model}')}", {"systems": systems, "devices": devices})


def draft_set(version, intended, replaces=()):
    """Drafts eight packages of 1,000 claims each, which between them match every device."""
    packages = []
    for member in range(8):
        claims = [f"DEV_{device}" for device in range(member, DEVICES, 8)]
        claims += [f"SPARE_{version}_{member}_{n}" for n in range(1000 - len(claims) - 100)]
        claims += [f"SHARED_{n}" for n in range(100)]
        packages.append(
            {"name": name(f"p{member}"), "version": str(version), "claims": list(map(identifier, claims))}
        )
    return draft(packages, intended, replaces)


def draft(packages, intended, replaces=()):
    manifest = {"systems": systems, "intended_models": intended, "packages": packages}
    manifest["replaces"] = [path.removeprefix("/releases/") for path in replaces]
    path = "/releases/" + call("POST", "/releases", manifest)["id"]
    for package in packages:
        send("PUT", f"{path}/files/{package['name']}", b"driver").read()
    return path


def publish(path, **accepted):
    preview = call("GET", f"{path}/preview")
    call("POST", f"{path}/publish", {"fingerprint": preview["fingerprint"]} | accepted)
    return preview


def upload_large_file(path):
    """Returns the file's hash."""
    chunk, digest = os.urandom(1 << 20), hashlib.sha256()
    for _ in range(FILE_MIB):
        digest.update(chunk)
    chunks = (chunk for _ in range(FILE_MIB))
    send("PUT", path, chunks, {"content-length": str(FILE_MIB << 20)}).read()
    return digest.hexdigest()


def downloads(model, devices=()):
    query = "?devices=" + ",".join(name(f"d{n}") for n in devices) if devices else ""
    return call("GET", f"/models/{name(model)}/downloads/{systems[0]}{query}")["packages"]


log = open("server.log", "w")
systems = [name(f"os-{n}") for n in range(SYSTEMS)]
credentials = {}
server = start()
try:
    token = call("POST", "/login", {"name": "eve", "password": "a long password"})["token"]
    credentials = {"authorization": f"Bearer {token}"}
    old_sets = [draft_set(version, []) for version in range(1, LIVE_SETS + 1)]
    for path in old_sets:
        publish(path)
    register_fleet()

    path = draft_set(1000, [name("m0")])
    file_hash = upload_large_file(f"{path}/files/{name('p0')}")
    preview = call("GET", f"{path}/preview")
    assert len(preview["changes"]) == MODELS * DEVICES * SYSTEMS
    assert len(preview["unintended_models"]) == MODELS - 1
    assert preview["suggestion"]["gives_up"] == []

    call("PUT", path, preview["suggestion"]["manifest"])
    assert len(publish(path)["changes"]) == DEVICES * SYSTEMS

    server.kill()
    server.wait()
    server = start()
    assert [package["version"] for package in downloads("m0")] == ["1000.0.0.0"] * 8
    assert [package["version"] for package in downloads("m1")] == [f"{LIVE_SETS}.0.0.0"] * 8
    file = downloads("m0")[0]["file"]
    reply, digest = send("GET", file["url"]), hashlib.sha256()
    while chunk := reply.read(1 << 20):
        digest.update(chunk)
    assert digest.hexdigest() == file["sha256"] == file_hash

    call("POST", f"{path}/withdraw")
    assert downloads("m0") == downloads("m1")

    # The largest publication: one that is meant for every model.
    every_model = [name(f"m{model}") for model in range(MODELS)]
    everywhere = draft_set(1001, every_model)
    assert len(publish(everywhere)["changes"]) == MODELS * DEVICES * SYSTEMS

    # A rival splits that set on every device but the first, which p0 keeps.
    claims = [identifier(f"DEV_{device}") for device in range(1, DEVICES)]
    rival = draft([{"name": name("rival"), "version": "1002", "claims": claims}], every_model)
    splits = publish(rival, accept_split_sets=True)["split_sets"]
    assert len(splits) == MODELS * (DEVICES - 1) * SYSTEMS
    assert downloads("m0")[0]["outranked_on"] == [name(f"d{n}") for n in range(8, DEVICES, 8)]

    # The longest list of devices. Only the first device needs the set, which then comes whole.
    *whole_set, rival_package = downloads("m0")
    assert downloads("m0", range(DEVICES - 32, DEVICES)) == [rival_package]
    assert downloads("m0", range(32)) == whole_set + [rival_package]
    assert downloads("m0", [0]) == whole_set

    # The largest searches for a set: one that is split nearly everywhere, and one that wins it all.
    # Each member has room for just one model's claims.
    for version, won in (1002, 1), (1003, DEVICES):
        preview = call("GET", f"{draft_set(version, every_model[:-1])}/preview")
        assert len(preview["split_sets"]) == MODELS * (DEVICES - won) * SYSTEMS
        assert len(preview["suggestion"]["gives_up"]) == (MODELS - 2) * won * SYSTEMS
        assert len(preview["outranked_by"]) == (version == 1002)

    # The same search for a replacement, whose suggestion is also measured against today.
    preview = call("GET", f"{draft_set(1004, every_model[:-1], old_sets)}/preview")
    assert len(preview["suggestion"]["gives_up"]) == (MODELS - 2) * DEVICES * SYSTEMS

    # The largest replacement: an older set takes every device from all that is live.
    before = downloads("m0")
    update = draft_set(0, every_model, old_sets + [everywhere, rival])
    preview = publish(update)
    assert len(preview["changes"]) == MODELS * DEVICES * SYSTEMS
    assert preview["split_sets"] == preview["outranked_by"] == []
    assert [package["version"] for package in downloads("m0")] == ["0.0.0.0"] * 8
    call("POST", f"{update}/withdraw")
    assert downloads("m0") == before

    server.terminate()
    assert server.wait(60) == 0
except BaseException:
    print(open("server.log").read()[-1500:], file=sys.stderr)
    raise
finally:
    server.kill()
    server.wait()
