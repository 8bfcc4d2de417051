"""Drives the built server, for the scripts in test/ and slow/."""
import http.client
import json
import os
import subprocess
import sys
import time

PASSWORD = "a long password"


def long(identifier):
    return identifier.ljust(200, "_")


def package(name, claims, version=1):
    return {"name": name, "version": str(version), "claims": claims}


def manifest(packages, systems=("os",), intended=(), replaces=()):
    ids = [path.removeprefix("/releases/") for path in replaces]
    return {"systems": systems, "intended_models": intended, "packages": packages, "replaces": ids}


class Shop:
    """A server with an empty store in the folder `data`. A call is Eve's unless it says `by` whom.

    Each call has a new connection, unless `keep_alive` is set. A slow call is printed.
    """

    def __init__(self, data, keep_alive=False, **settings):
        self.settings = settings | {"DATA": data, "ENGINEER_NAME": "eve", "ENGINEER_PASSWORD": PASSWORD}
        self.keep_alive = keep_alive
        self.log = open(f"{data}.log", "w")
        self.eve = None

    def __enter__(self):
        self.start()
        return self

    def __exit__(self, failure, *_):
        self.kill()
        if failure:
            print(open(self.log.name).read()[-1500:], file=sys.stderr)

    def start(self):
        """Eve has to be able to sign in after every start, and her first session has to last."""
        self.connection = None
        self.server = subprocess.Popen(
            [os.environ["PROGRAM"]], env=os.environ | self.settings, stdout=subprocess.PIPE, stderr=self.log
        )
        try:
            assert self.server.stdout.readline(), "the server didn't start"
            session = self.sign_in("/login", "eve")
            self.eve = self.eve or session
        except BaseException:
            self.kill()
            raise

    def stop(self):
        self.server.terminate()
        assert self.server.wait(60) == 0

    def kill(self):
        self.server.kill()
        self.server.wait()

    def restart(self):
        self.kill()
        self.start()

    def request(self, method, path, body=None, by=None, headers={}):
        """Sends the body as it is, and returns the reply unread."""
        if not (self.keep_alive and self.connection):
            self.connection = http.client.HTTPConnection("127.0.0.1", int(os.environ["PORT"]), timeout=300)
        self.connection.request(method, path, body, (self.eve if by is None else by) | headers)
        return self.connection.getresponse()

    def send(self, method, path, body=None, by=None):
        """Sends JSON, and returns the reply's status and its JSON."""
        began = time.monotonic()
        sent = None if body is None else json.dumps(body)
        reply = self.request(method, path, sent, by, {"content-type": "application/json"})
        text = reply.read()
        if (seconds := time.monotonic() - began) > 0.25:
            print(f"{method} {path}: {len(text):,} bytes in {seconds:.1f} s", flush=True)
        return reply.status, json.loads(text or "null")

    def call(self, method, path, body=None, by=None, status=200):
        actual, reply = self.send(method, path, body, by)
        assert actual == status, (method, path, actual, str(reply)[:200])
        return reply

    def sign_in(self, path, name):
        token = self.call("POST", path, {"name": name, "password": PASSWORD}, by={})["token"]
        return {"authorization": f"Bearer {token}"}

    def add_vendor(self, name):
        vendor = self.sign_in("/join", name)
        self.call("PUT", f"/members/{name}/role", {"role": "vendor"}, status=204)
        return vendor

    def register(self, model, devices, systems=("os",), device_name="d{}".format):
        """`devices` has each one's identifiers. `device_name` is given each one's position."""
        named = [{"name": device_name(n), "identifiers": own} for n, own in enumerate(devices)]
        status, reply = self.send("PUT", f"/models/{model}", {"systems": systems, "devices": named})
        assert status in (200, 201), (model, status, reply)

    def upload(self, path, body, by=None, headers={}):
        reply = self.request("PUT", path, body, by, headers)
        text = reply.read()
        assert reply.status == 204, (path, reply.status, text)

    def draft(self, vendor, packages, **rest):
        """Saves a draft and its files, and returns its path."""
        path = "/releases/" + self.call("POST", "/releases", manifest(packages, **rest), vendor, 201)["id"]
        for each in packages:
            self.upload(f"{path}/files/{each['name']}", b"driver", vendor)
        return path

    def preview(self, path):
        return self.call("GET", f"{path}/preview")

    def approve(self, path, *harms):
        """Puts a draft live, accepting only these harms, and returns the preview that it quoted."""
        preview = self.preview(path)
        accepted = {f"accept_{harm}": True for harm in harms}
        self.call("POST", f"{path}/publish", {"fingerprint": preview["fingerprint"]} | accepted)
        return preview

    def publish(self, vendor, packages, **rest):
        """Puts a new release live, whatever its preview warns of, and returns its path."""
        path = self.draft(vendor, packages, **rest)
        self.approve(path, "unintended", "split_sets", "no_driver")
        return path

    def withdraw(self, path, by=None):
        return self.call("POST", f"{path}/withdraw", by=by)

    def downloads(self, model, system="os", query=""):
        return self.call("GET", f"/models/{model}/downloads/{system}{query}", by={})
