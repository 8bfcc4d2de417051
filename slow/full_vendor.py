#!/usr/bin/env python3
"""Stores all that one vendor's quotas allow on the built server, and prints the memory it takes.

Start it in an empty folder, with the server's path in PROGRAM and a free port in PORT.
"""
import http.client
import json
import os
import subprocess

PORT = int(os.environ["PORT"])
PASSWORD = "a long password"


def start():
    settings = {"ENGINEER_NAME": "eve", "ENGINEER_PASSWORD": PASSWORD}
    server = subprocess.Popen(
        [os.environ["PROGRAM"]], env=os.environ | settings, stdout=subprocess.PIPE, stderr=log
    )
    assert server.stdout.readline(), "the server didn't start"
    return server, http.client.HTTPConnection("127.0.0.1", PORT, timeout=300)


def call(headers, method, path, body=None, status=200):
    sent = None if body is None else json.dumps(body)
    connection.request(method, path, sent, headers | {"content-type": "application/json"})
    reply = connection.getresponse()
    text = reply.read()
    assert reply.status == status, (method, path, reply.status, text[:200])
    return json.loads(text) if text else None


def sign_in(path, name):
    token = call({}, "POST", path, {"name": name, "password": PASSWORD})["token"]
    return {"authorization": f"Bearer {token}"}


def add_vendor(name):
    vendor = sign_in("/join", name)
    call(eve, "PUT", f"/members/{name}/role", {"role": "vendor"}, 204)
    return vendor


def manifest(label, claim_count):
    """Has the most packages, and every name and identifier is at its longest."""
    claims = [f"{label}_{n}".ljust(200, "_") for n in range(claim_count)]
    packages = [
        {"name": f"p{n}".ljust(64, "_"), "version": "1", "claims": claims[n::8]} for n in range(8)
    ]
    # A preview ranks every live claim for each system, which would make publishing slow.
    systems = [f"os-{n}".ljust(64, "_") for n in range(1 if claim_count else 16)]
    return {"systems": systems, "intended_models": [], "packages": packages}


def draft(label, claim_count):
    release = call(ann, "POST", "/releases", manifest(label, claim_count), 201)
    path = f"/releases/{release['id']}"
    for package in release["manifest"]["packages"]:
        call(ann, "PUT", f"{path}/files/{package['name']}", "driver", 204)
    return path


def publish(path):
    fingerprint = call(eve, "GET", f"{path}/preview")["fingerprint"]
    call(eve, "POST", f"{path}/publish", {"fingerprint": fingerprint})


def report(stage):
    status = dict(line.split(":", 1) for line in open(f"/proc/{server.pid}/status"))
    now, peak = (int(status[field].split()[0]) * 1024 // 10**6 for field in ("VmRSS", "VmHWM"))
    print(f"{stage}: {now} MB, and at most {peak} MB so far", flush=True)


log = open("server.log", "w")
server, connection = start()
try:
    eve = sign_in("/login", "eve")
    ann, bob = add_vendor("ann"), add_vendor("bob")
    report("empty")

    # A reply is kept only up to 1 MiB, and that of a release with 5,000 claims is just under it.
    large = [draft(f"R{n}", 5_000) for n in range(100)]
    call(ann, "POST", "/releases", manifest("MORE", 1), 409)
    report("500,000 claims")

    small = [draft("", 0) for _ in range(4_900)]
    report("5,000 releases with their files")

    for key in range(500):
        call(ann | {"idempotency-key": str(key)}, "PUT", large[0], manifest("R0", 5_000))
    call(ann | {"idempotency-key": "0"}, "PUT", large[0], manifest("R0", 5_000))
    call(ann | {"idempotency-key": "500"}, "PUT", large[0], manifest("R0", 5_000), 429)
    report("500 replies")

    # A live claim is in an index too.
    for path in large:
        publish(path)
    report("every claim live")

    replacing = manifest("", 0) | {"replaces": [path.removeprefix("/releases/") for path in large]}
    for path in small:
        call(ann, "PUT", path, replacing)
    report("100 ids to replace in each draft")

    # These releases take more than one change may write.
    publish(small[0])
    assert call(ann, "GET", large[-1])["status"] == "replaced"
    report("every claim replaced")

    server.kill()
    server.wait()
    server, connection = start()
    call(bob, "POST", "/releases", manifest("BOB", 8_000), 201)
    report("after a restart")

    call(eve, "POST", f"{small[0]}/withdraw")
    assert all(call(ann, "GET", path)["status"] == "live" for path in large)
finally:
    server.kill()
    server.wait()
